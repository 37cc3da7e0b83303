import test_tabs { css, open_tab }
import ../playing { book, publish }
import ../saves { Save, store }

with test_tabs

// The counts in these tests were worked out by a separate program.
test "the outlook counts the formulas for each position, and follows the faders" {
  tab = open_tab("/")
  expect tab.texts(css(".votes")) == ["3,456", "1,332", "2,124", "0"]
  expect tab.has_text(css(".advice"), "At most 3,456 will be left.")

  book(tab, 12, 0, 0)
  expect tab.texts(css(".votes")) == ["756", "756", "1,500", "3,900"]
  heights = ["12", "12", "24", "60"]
  for at, height in heights {
    expect tab.attribute(css(".bar:nth-of-type({at + 1})"), "height") == height
  }
}

test "the outlook uses only the formulas that are left, and counts what lingers" {
  tab = open_tab("/")
  publish(tab, 1)
  book(tab, 6, 6, 0)
  expect tab.texts(css(".votes")) == ["820", "420", "128", "0", "0"]
}

test "a plan that most formulas agree on is called weak" {
  tab = open_tab("/")
  publish(tab, 1)
  book(tab, 9, 1, 2)
  publish(tab, 2)
  expect tab.texts(css(".votes"))[..4] == ["0", "12", "430", "6"]
  expect tab.has_text(css(".advice"), "this is a weak test")
  expect tab.count(css(".advice button")) == 0
}

test "a plan that teaches nothing can be swapped for one that does" {
  tab = open_tab("/")
  for week in 1..=4 { publish(tab, week) }
  expect tab.texts(css(".votes"))[..3] == ["0", "6", "0"]

  tab.click("Find a better test")
  expect tab.value("Shop sales this week") == "8" and tab.is_visible("£80 of £120")
  expect tab.texts(css(".votes"))[..3] == ["2", "2", "2"]
  publish(tab, 5)
  expect tab.value("Shop sales this week") == "8"
  book(tab, 0, 6, 4)
  publish(tab, 6)
  expect tab.has_text(css(".advice"), "One formula is left")
}

test "the desk says so when no plan would help" {
  tab = open_tab("/")
  store(tab, Save { puzzle: 18 })
  for week in 1..=7 { publish(tab, week) }
  tab.click("Find a better test")
  expect tab.has_text(css(".advice"), "No plan splits them this week")
}
