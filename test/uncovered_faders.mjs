#!/usr/bin/env node
// What lies under a button depends on the window, so these tests put a fader there.
import assert from "node:assert/strict"
import { describe, test } from "node:test"
import { openTab } from "./chromium.mjs"
import { desktop, keeping, phone, scenes } from "./scenes.mjs"

async function pressOntoFader(tab, point) {
  const madeAt = Date.now()
  await tab.press(point, madeAt)
  await tab.settle()
  const save = await tab.savedText()
  await tab.run(() => {
    const fader = document.querySelector(".fader input")
    if (fader) fader.style = "position: fixed; inset: 0; height: 100vh; z-index: 9"
  })

  // A second press is seldom just where the first was.
  await tab.press({ x: point.x + 15, y: point.y - 10 }, madeAt + 450, 2)
  await tab.settle()
  assert.equal(await tab.savedText(), save)
}

describe("a double press's second half never moves a fader", { concurrency: 8 }, () => {
  for (const device of [phone, desktop]) {
    for (const [save, ...buttons] of scenes) {
      test(`${buttons.join(", ")}, on ${device.name}`, async t => {
        const tab = await openTab(t, { ...device, save })
        for (const button of buttons.slice(0, -1)) await tab.use(button)
        await pressOntoFader(tab, await tab.middleOf(buttons.at(-1)))
      })
    }

    test(`outside a dialog, on ${device.name}`, async t => {
      const tab = await openTab(t, { ...device, save: keeping })
      await tab.use("Puzzle 1")
      await pressOntoFader(tab, { x: 200, y: 100 })
      assert.deepEqual(await tab.texts("dialog"), [])
    })
  }
})
