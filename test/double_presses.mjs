#!/usr/bin/env node
// A double press on anything that changes the screen has to end just as a single press does.
import assert from "node:assert/strict"
import { describe, test } from "node:test"
import { openTab, saves } from "./chromium.mjs"

const keeping = saves.climbing([3, 5, 5, 6, 7])
const breaking = saves.climbing([0, 5, 5, 6, 7])

// Each has a saved game, the buttons that set the scene, and last the one to press.
const scenes = [
  [saves.afterWeeks(0), "Publish week 1"],
  [saves.afterWeeks(1), "Publish week 2"],
  [saves.afterWeeks(7), "Publish week 8"],
  [saves.afterWeeks(1), "File this formula"],
  [saves.cracked, "File this formula"],
  [saves.afterWeeks(1), "File this formula", "File it"],
  [keeping, "Notebook and charts", "Plan with this formula"],
  [keeping, "Release week 1"],
  [breaking, "Release week 1"],
  [breaking, "Release week 1", "Cancel"],
  [breaking, "Release week 1", "Release it"],
  [keeping, "Release the single"],
  [keeping, "Puzzle 1", "Start"],
  [keeping, "How to play", "Got it"],
]

const phone = { name: "a phone", width: 390, height: 844, isTouch: true }
const slowPhone = { ...phone, name: "a slow phone", delay: 1700 }
const tablet = { name: "a tablet", width: 820, height: 1180, isTouch: true }
const desktop = { name: "a desktop", width: 1366, height: 768 }

async function outcome(t, device, [save, ...buttons], press) {
  const tab = await openTab(t, { ...device, save })
  for (const button of buttons.slice(0, -1)) await tab.use(button)
  await press(tab, await tab.middleOf(buttons.at(-1)))
  await tab.settle()
  return tab.run(() => ({
    save: localStorage["weekly-chart"],
    screen: document.body.innerText,
    selected: getSelection().toString(),
    focus: document.activeElement.cloneNode().outerHTML,
  }))
}

describe("a double press does what a single press does", { concurrency: 6 }, () => {
  for (const device of [phone, slowPhone, tablet, desktop]) {
    for (const scene of scenes) {
      test(`${scene.slice(1).join(", ")}, on ${device.name}`, async t => {
        const [once, twice] = await Promise.all([
          outcome(t, device, scene, (tab, point) => tab.press(point)),
          outcome(t, device, scene, (tab, point) => tab.doublePress(point, device.delay)),
        ])
        assert.deepEqual(twice, once)
      })
    }
  }
})

// What lies under a button depends on the window, so here a fader is put there.
async function pressOntoFader(tab, point) {
  const madeAt = Date.now()
  await tab.press(point, madeAt)
  await tab.settle()
  const save = await tab.run(() => {
    const fader = document.querySelector(".fader input")
    if (fader) fader.style = "position: fixed; inset: 0; height: 100vh; z-index: 9"
    return localStorage["weekly-chart"]
  })

  // A second press is seldom just where the first was.
  await tab.press({ x: point.x + 15, y: point.y - 10 }, madeAt + 450, 2)
  await tab.settle()
  assert.equal(await tab.run(() => localStorage["weekly-chart"]), save)
}

describe("its second half never moves a fader", { concurrency: 8 }, () => {
  for (const device of [phone, desktop]) {
    for (const [save, ...buttons] of scenes) {
      test(`${buttons.join(", ")}, on ${device.name}`, async t => {
        const tab = await openTab(t, { ...device, save })
        for (const button of buttons.slice(0, -1)) await tab.use(button)
        await pressOntoFader(tab, await tab.middleOf(buttons.at(-1)))
      })
    }

    test(`outside a dialog, on ${device.name}`, async t => {
      const tab = await openTab(t, { ...device, save: keeping })
      await tab.use("Puzzle 1")
      await pressOntoFader(tab, { x: 200, y: 100 })
      assert.deepEqual(await tab.texts("dialog"), [])
    })
  }
})
