#!/usr/bin/env node
// A busy page gets to a press long after it's made, and a week that goes out can't be taken back.
import assert from "node:assert/strict"
import { describe, test } from "node:test"
import { openTab } from "./chromium.mjs"
import { desktop, keeping, phone, saves } from "./scenes.mjs"

test("a double tap on Publish spends one week, though its second half is 1.5 s late", async t => {
  const tab = await openTab(t, phone)
  const weekAndCount = () => tab.texts(".desk header p, .remaining b")

  // Once the premise has been scrolled away, the button stays put when that goes.
  await tab.run(() => document.querySelector(".desk").scrollIntoView())
  const point = await tab.middleOf("Publish week 1")
  await tab.doublePress(point, 1700)
  await tab.settle()
  assert.deepEqual(await weekAndCount(), ["Week 2 of 8", "1,368"])

  await tab.press(point)
  await tab.settle()
  assert.deepEqual(await weekAndCount(), ["Week 3 of 8", "60"])
})

// Each has a saved game, any button that sets the scene, and two that each put out a week or more.
const pairs = [
  [saves.afterWeeks(0), "Publish week 1", "Publish week 2"],
  [saves.afterWeeks(6), "Publish week 7", "Publish week 8"],
  [keeping, "Release week 1", "Release week 2"],
  [keeping, "Release week 1", "Release the single"],
  [saves.climbing([0, 8, 6, 6, 7]), "Release week 1", "Release it", "Release week 2"],
]

const pressAnywhere = async (tab, name, madeAt) => tab.press(await tab.middleOf(name), madeAt)

async function pressEnter(tab, name, madeAt) {
  await tab.run(name => control(name).focus(), name)
  for (const type of ["keyDown", "keyUp"]) {
    const key = { type, key: "Enter", text: "\r", timestamp: madeAt / 1000 }
    await tab.send("Input.dispatchKeyEvent", key)
  }
}

const ways = [
  ["a finger", phone, pressAnywhere],
  ["a mouse", desktop, pressAnywhere],
  ["Enter", desktop, pressEnter],
]

describe("two presses within half a second put out one week", { concurrency: 4 }, () => {
  for (const [way, device, press] of ways) {
    for (const [save, ...buttons] of pairs) {
      test(`${buttons.join(", ")}, by ${way}`, async t => {
        const tab = await openTab(t, { ...device, save })
        const [first, second] = buttons.slice(-2)
        for (const button of buttons.slice(0, -2)) await tab.use(button)
        const saveAfter = async (name, madeAt) => {
          await press(tab, name, madeAt)
          await tab.settle()
          return tab.savedText()
        }

        const madeAt = Date.now()
        const oneWeek = await saveAfter(first, madeAt)
        assert.equal(await saveAfter(second, madeAt + 480), oneWeek)
        assert.notEqual(await saveAfter(second, Date.now()), oneWeek)
      })
    }
  }
})
