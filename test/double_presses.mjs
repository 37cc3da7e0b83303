#!/usr/bin/env node
// A double press on anything that changes the screen has to end just as a single press does.
import assert from "node:assert/strict"
import { describe, test } from "node:test"
import { openTab } from "./chromium.mjs"
import { desktop, phone, scenes, slowPhone, tablet } from "./scenes.mjs"

async function outcome(t, device, [save, ...buttons], press) {
  const tab = await openTab(t, { ...device, save })
  for (const button of buttons.slice(0, -1)) await tab.use(button)
  await press(tab, await tab.middleOf(buttons.at(-1)))
  await tab.settle()
  const shown = await tab.run(() => ({
    screen: document.body.innerText,
    selected: getSelection().toString(),
    focus: document.activeElement.cloneNode().outerHTML,
  }))
  return { save: await tab.savedText(), ...shown }
}

describe("a double press does what a single press does", { concurrency: 6 }, () => {
  for (const device of [phone, slowPhone, tablet, desktop]) {
    for (const scene of scenes) {
      test(`${scene.slice(1).join(", ")}, on ${device.name}`, async t => {
        const [once, twice] = await Promise.all([
          outcome(t, device, scene, (tab, point) => tab.press(point)),
          outcome(t, device, scene, (tab, point) => tab.doublePress(point, device.delay)),
        ])
        assert.deepEqual(twice, once)
      })
    }
  }
})
