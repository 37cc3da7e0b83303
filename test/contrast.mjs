#!/usr/bin/env node
// A contrast theme takes away the page's own colors, gradients and shadows. These tests look at the
// pixels that are left.
import assert from "node:assert/strict"
import test from "node:test"
import { openTab } from "./chromium.mjs"
import { saves } from "./scenes.mjs"

// The window is tall enough to show the whole page.
function openInTheme(t, theme, save) {
  const media = {
    "forced-colors": "active",
    "prefers-color-scheme": theme,
    "prefers-reduced-motion": "reduce",
  }
  return openTab(t, { width: 1366, height: 1300, media, save })
}

const standsOut = (one, other) => Math.max(one / other, other / one) >= 3
const upTo = length => Array.from({ length }, (_, at) => at)

function boxesOf(tab, selector) {
  return tab.run(
    all => [...document.querySelectorAll(all)].map(it => it.getBoundingClientRect().toJSON()),
    selector,
  )
}

// How many of a box's pixels are plainly different from those of another box of its size.
function difference(picture, box, otherPicture, other) {
  const points = upTo(box.width).flatMap(x => upTo(box.height).map(y => [x, y]))
  return points.filter(([x, y]) =>
    standsOut(picture(box.x + x, box.y + y), otherPicture(other.x + x, other.y + y)),
  ).length
}

// How many twelfths of the way along each fader's thumb is seen to be. Its track has to show too.
async function thumbs(tab) {
  const picture = await tab.picture()
  return (await boxesOf(tab, ".fader input")).map(box => {
    const inked = y =>
      upTo(box.width).filter(x => standsOut(picture(box.x + x, y), picture(box.x - 4, y)))
    const [track, thumb] = [0, 8].map(above => inked(box.y + box.height / 2 - above))
    assert.ok(track.length > box.width - 16, "the track shows")
    assert.ok(thumb.length >= 4, "the thumb shows")
    return Math.abs(Math.round((((thumb[0] + thumb.at(-1)) / 2 - 8) / (box.width - 16)) * 12))
  })
}

for (const theme of ["light", "dark"]) {
  test(`the desk's faders and the pencil marks show in a ${theme} theme`, async t => {
    const tab = await openInTheme(t, theme, { published: saves.afterWeeks(3).published })
    for (const mark of ["Keep ¼ of last week", "Cap sales at 6"]) await tab.use(mark)
    assert.deepEqual(await thumbs(tab), [4, 4, 4])

    // With the words hidden, only the boxes can tell the choices apart.
    await tab.run(() => {
      for (const it of document.querySelectorAll(".choice > :not(input)")) it.style.opacity = 0
    })
    const picture = await tab.picture()
    const [four, six, eight, all] = await boxesOf(tab, ".term.channel-sales .choice")
    const [quarter] = await boxesOf(tab, `[aria-label="Lingering"] .choice`)
    const pairs = [[six, eight], [six, all], [quarter, all]]
    pairs.push([four, six], [four, eight], [four, all])
    for (const [one, other] of pairs) assert.ok(difference(picture, one, picture, other) >= 100)
  })

  test(`the climb's faders show in a ${theme} theme`, async t => {
    const amounts = [0, 3, 5, 7, 12]
    const tab = await openInTheme(t, theme, saves.climbing(amounts))
    assert.deepEqual(await thumbs(tab), amounts.flatMap(sales => [0, sales, 0]))
  })
}

// Each has the things that can be in a state, and code that puts one in it or out of it.
const states = {
  // The page would put its own radio button back as it was, so a copy takes its place.
  "being chosen": [
    "label:has([type=radio])",
    ({ control }, checked) =>
      control.replaceWith(Object.assign(control.cloneNode(), { name: "", checked })),
  ],
  "being ruled out": [".choice, .record", (it, isOn) => it.classList.toggle("dropped", isOn)],
  "being full": [
    `[style*="--filled"]`,
    (it, isOn) => it.style.setProperty("--filled", isOn ? "100%" : "0%"),
  ],
}

// The state is set by hand, so that nothing else changes with it.
async function assertShows(tab, [selector, set]) {
  const pictures = []
  for (const isOn of [false, true]) {
    await tab.run(`(all, isOn) => {
      for (const it of document.querySelectorAll(all)) (${set})(it, isOn)
    }`, selector, isOn)
    pictures.push(await tab.picture())
  }

  const boxes = await boxesOf(tab, selector)
  const unchanged = boxes.filter(box => difference(pictures[0], box, pictures[1], box) < 50)
  assert.ok(boxes.length > 0)
  assert.equal(unchanged.length, 0, `${unchanged.length} of ${boxes.length} look the same`)
}

const screens = [
  ["the desk", { published: saves.afterWeeks(4).published }, Object.keys(states)],
  ["the climb", saves.climbing([3, 5, 5, 6, 7]), ["being full"]],
]

for (const theme of ["light", "dark"]) {
  for (const [screen, save, names] of screens) {
    for (const name of names) {
      test(`${name} shows on everything at ${screen}, in a ${theme} theme`, async t => {
        await assertShows(await openInTheme(t, theme, save), states[name])
      })
    }
  }
}
