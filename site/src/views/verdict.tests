import test_tabs { css, open_tab }
import ../playing { book, pencil_in, publish, secret }

with test_tabs

test "the notebook says how many formulas match the marks" {
  tab = open_tab("/")
  for week in 1..=2 { publish(tab, week) }
  tab.click("Plays 2, sales 6, concerts 2")
  tab.click("Cap plays at 8")
  expect tab.is_visible("So far, so good. Your marks match 12 formulas.")

  pencil_in(tab, secret)
  expect tab.is_visible("Nothing rules this out, but that goes for 59 others too.")

  tab.click("Erase")
  expect tab.texts(css(".weight")) == ["?", "?", "?"] and not tab.is_checked("Count all plays")
}

test "a dropped formula is answered with two songs, their sums and their chart" {
  tab = open_tab("/")
  for week in 1..=3 { publish(tab, week) }
  pencil_in(tab, secret)
  tab.click("Keep ½ of last week")

  // In week 1 our single scored 40, and Launderette Waltz 46.
  expect tab.texts(css(".rank")) == ["#1", "#2"]
  expect tab.texts(css(".named")) == ["Test Pressing", "Launderette Waltz"]
  expect tab.texts(css(".sum"))
    == ["2×4 + 6×4 + 2×4 + 20 lingering", "2×4 + 6×4 + 2×3 + 23 lingering"]
  expect tab.texts(css(".total")) == ["60", "61"]
  expect tab.count(css(".tie")) == 0 and tab.count(css(".disputed")) == 0

  expect tab.has_text(css(".verdict"), "It would swap these two in the first single's week 2:")
  tab.click("week 2")
  expect tab.texts(css(".disputed .title")) == ["Test Pressing", "Launderette Waltz"]
}

test "a formula that makes a tie is dropped if the newer song was on top" {
  tab = open_tab("/")
  book(tab, 7, 5, 0)
  publish(tab, 1)
  pencil_in(tab, secret)
  tab.click("Cap plays at 6")

  // With only six of its plays counted, Launderette Waltz falls behind Glitter Tax.
  expect tab.texts(css(".sum")) == ["2×6 + 6×5 + 2×1", "2×5 + 6×6 + 2×0"]

  tab.click("Count all plays")
  tab.click("Plays 3, sales 6, concerts 1")
  expect tab.texts(css(".total")) == ["51", "51"]
  expect tab.is_visible("That's a tie, which Test Pressing would win as the older release.")
}

test "one crossed-out choice is explained with a whole formula" {
  tab = open_tab("/")
  for week in 1..=2 { publish(tab, week) }
  tab.click("Keep ¾ of last week")
  expect tab.has_text(css(".verdict"), "However you finish it, it fails.")
  expect tab.texts(css(".verdict .formula b")).last() == "¾ of last week"
  expect tab.count(css(".named")) == 2 and tab.is_visible("week 2")
}
