#!/usr/bin/env node
// Telling a scroll from a booking, where a page test would need a pen or a flick.
import assert from "node:assert/strict"
import test from "node:test"
import { setTimeout as sleep } from "node:timers/promises"
import { openTab } from "./chromium.mjs"
import { desktop, phone, saves } from "./scenes.mjs"

test("a finger that stops the page from gliding books nothing, and the next tap does", async t => {
  const save = saves.climbing([0, 0, 0, 0, 0])
  const tab = await openTab(t, { ...phone, save })

  // There's no telling where the page will have got to, so one fader is spread over the window.
  await tab.run(() => {
    control("Shop sales in week 3").style = "position: fixed; inset: 0; height: 300px; z-index: 9"
  })

  const began = Date.now()
  const touch = (type, after, ...touchPoints) =>
    tab.send("Input.dispatchTouchEvent", { type, touchPoints, timestamp: (began + after) / 1000 })
  await touch("touchStart", 0, { x: 100, y: 700 })
  for (const step of [1, 2, 3, 4, 5]) {
    await touch("touchMove", step * 16, { x: 100, y: 700 - step * 50 })
  }
  await touch("touchEnd", 85)
  await sleep(50)
  await tab.press({ x: 385, y: 150 })
  await tab.settle()
  assert.deepEqual(await tab.texts(".spent"), ["£0 of £350"])

  await tab.press({ x: 385, y: 150 })
  await tab.settle()
  assert.deepEqual(await tab.texts(".spent"), ["£120 of £350"])
})

test("a pen that can't scroll books as it lands, like a mouse", async t => {
  const tab = await openTab(t, { ...desktop, save: saves.climbing([0, 0, 0, 0, 0]) })
  const point = await tab.middleOf("Shop sales in week 3")
  const pen = { ...point, pointerType: "pen", button: "left", clickCount: 1 }
  await tab.send("Input.dispatchMouseEvent", { type: "mousePressed", ...pen })
  await tab.settle()
  assert.deepEqual(await tab.texts(".spent"), ["£60 of £350"])
})
