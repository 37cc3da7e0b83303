#!/usr/bin/env node
// A busy page gets to a press long after it's made, and a week that goes out can't be taken back.
import assert from "node:assert/strict"
import { test } from "node:test"
import { openTab, saves } from "./chromium.mjs"

const phone = { width: 390, height: 844, isTouch: true }

test("a double tap on Publish spends one week, though its second half is 1.5 s late", async t => {
  const tab = await openTab(t, phone)
  const weekAndCount = () => tab.texts(".desk header p, .remaining b")

  // Once the premise has been scrolled away, the button stays put when that goes.
  await tab.run(() => document.querySelector(".desk").scrollIntoView())
  const point = await tab.middleOf("Publish week 1")
  await tab.doublePress(point, 1700)
  await tab.settle()
  assert.deepEqual(await weekAndCount(), ["Week 2 of 8", "1,368"])

  await tab.press(point)
  await tab.settle()
  assert.deepEqual(await weekAndCount(), ["Week 3 of 8", "60"])
})
