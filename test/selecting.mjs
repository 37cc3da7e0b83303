#!/usr/bin/env node
// What a double click selects. A page test can only see that by way of a clipboard that all share.
import assert from "node:assert/strict"
import test from "node:test"
import { openTab } from "./chromium.mjs"
import { desktop, saves } from "./scenes.mjs"

async function gamble(t) {
  const tab = await openTab(t, { ...desktop, height: 900, save: saves.afterWeeks(1) })
  for (const button of ["File this formula", "File it"]) await tab.use(button)
  await tab.settle()
  return tab
}

// Double clicks the word that begins an element's text, and gives what's then selected.
async function selectedBy(tab, selector, word) {
  const point = await tab.run((selector, word) => {
    const text = document.createTreeWalker(document.querySelector(selector), NodeFilter.SHOW_TEXT)
    while (text.nextNode() && !text.currentNode.data.startsWith(word));
    const range = new Range()
    range.setStart(text.currentNode, 0)
    range.setEnd(text.currentNode, word.length)
    const box = range.getBoundingClientRect()
    return { x: box.x + box.width / 2, y: box.y + box.height / 2 }
  }, selector, word)
  await tab.doublePress(point)
  await tab.settle()
  return tab.run(() => getSelection().toString())
}

test("a double click selects no text on the plan's cards, but a word in the briefing", async t => {
  const tab = await gamble(t)
  assert.equal(await selectedBy(tab, `[aria-label="Week 1"] header p`, "Be"), "")
  assert.equal(await selectedBy(tab, ".briefing .single b", "Told"), "Told")
})

test("a fader on the plan's cards takes both halves of a double click", async t => {
  const tab = await gamble(t)
  const box = await tab.boxOf("Shop sales in week 3")
  const y = box.y + box.height / 2
  await tab.press({ x: box.x + box.width / 2, y })
  await tab.press({ x: box.right - 2, y }, Date.now(), 2)
  await tab.settle()
  assert.deepEqual(await tab.texts(".spent"), ["£120 of £350"])
})
