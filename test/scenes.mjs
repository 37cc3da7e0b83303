// The games, presses and devices that the scripts share.

// Saved games of puzzle 1. The gamble is its secret, but for the cap on sales.
const evenWeeks = count => Array(count).fill({ plays: 4, sales: 4, concerts: 4 })
const sales = amounts => amounts.map(sales => ({ plays: 0, sales, concerts: 0 }))
const weights = { plays: 2, sales: 6, concerts: 2 }
const caps = { plays: "uncapped", sales: "uncapped", concerts: "four" }
const gamble = { weights, caps, linger: "quarter" }
const secret = { ...gamble, caps: { ...caps, sales: "six" } }

export const saves = {
  afterWeeks: count => ({ published: evenWeeks(count), guess: gamble }),
  cracked: {
    published: [...evenWeeks(4), ...sales([8]), { plays: 0, sales: 6, concerts: 4 }],
    guess: secret,
  },
  climbing: amounts => ({
    published: evenWeeks(1),
    filed: gamble,
    guess: secret,
    campaign: sales(amounts),
  }),
}

export const keeping = saves.climbing([3, 5, 5, 6, 7])
const breaking = saves.climbing([0, 5, 5, 6, 7])

// The presses that change the screen. Each has a saved game, the buttons that set the scene, and
// last the one to press.
export const scenes = [
  [saves.afterWeeks(0), "Publish week 1"],
  [saves.afterWeeks(1), "Publish week 2"],
  [saves.afterWeeks(7), "Publish week 8"],
  [saves.afterWeeks(1), "File this formula"],
  [saves.cracked, "File this formula"],
  [saves.afterWeeks(1), "File this formula", "File it"],
  [keeping, "Notebook and charts", "Plan with this formula"],
  [keeping, "Release week 1"],
  [breaking, "Release week 1"],
  [breaking, "Release week 1", "Cancel"],
  [breaking, "Release week 1", "Release it"],
  [keeping, "Release the single"],
  [keeping, "Puzzle 1", "Start"],
  [keeping, "How to play", "Got it"],
]

export const phone = { name: "a phone", width: 390, height: 844, isTouch: true }
export const slowPhone = { ...phone, name: "a slow phone", delay: 1700 }
export const tablet = { name: "a tablet", width: 820, height: 1180, isTouch: true }
export const desktop = { name: "a desktop", width: 1366, height: 768 }
