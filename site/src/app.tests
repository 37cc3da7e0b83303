// Tests that go through the whole page, from one screen to the next.
import test_tabs { BrowserTab, css, open_tab, wait }
import ./playing { desk, gamble, gamble_badly, last_six, open_notebook, publish, release_anyway }

with test_tabs

test "every stage fits a phone, with no column of a chart cut off" {
  tab = open_tab("/")
  tab.resize(360, 740)
  expect fits_the_width(tab)
  gamble(tab)
  expect fits_the_width(tab) and tab.texts(css(".running-total")) == ["£0 of £350"]
  for week in 1..=2 { release_anyway(tab, "Release week {week}") }
  expect fits_the_width(tab)
  open_notebook(tab)
  expect fits_the_width(tab)
  release_anyway(tab, "Release the single")
  wait(3s)
  expect fits_the_width(tab)
}

fn fits_the_width(tab: BrowserTab) -> Bool {
  (column, frame) = (tab.bounding_box(css("th:last-child")), tab.bounding_box(css(".chart-table")))
  not tab.overflows_horizontally(css("html"))
    and column.x + column.width <= frame.x + frame.width + 1.0
}

test "at every stage, each tooltip is on something that the keyboard can reach" {
  out_of_reach = css(`[data-tip]:not(input, button, a[href], [tabindex="0"])`)
  tab = open_tab("/")
  expect tab.count(css("[data-tip]")) > 0 and tab.count(out_of_reach) == 0
  gamble(tab)
  expect tab.count(out_of_reach) == 0
  release_anyway(tab, "Release the single")
  expect tab.is_visible("The bargain bin") and tab.count(out_of_reach) == 0
}

// Whichever screen the steps lead to, the browser's tab keeps the game's name.
fn wander(tab: BrowserTab) {
  always(() => tab.title() == "Cracking the Weekly Chart", () => tab.run_random_steps(60))
}

test "random clicks and reloads break neither the notebook nor the planner" {
  set_time_limit(120s)
  tab = open_tab("/")
  wander(tab)

  planner = open_tab("/", browser: "another")
  gamble(planner)
  wander(planner)
}

test "random clicks and reloads don't break a climb whose formula has been dropped" {
  set_time_limit(120s)
  tab = open_tab("/")
  gamble_badly(tab)
  release_anyway(tab, "Release week 1")
  if each(false, true) { open_notebook(tab) }
  wander(tab)
}

test "the README's example plays as it's written" {
  tab = open_tab("/")
  expect tab.texts(css(".remaining")) == ["6,912 formulas fit"]
  publish(tab, 1)
  expect tab.has_text(css(".news"), "enters at No. 3.")
  expect tab.texts(css(".remaining")) == ["1,368 formulas fit"]
  for week in 2..=4 { publish(tab, week) }
  expect tab.is_visible("6,912 › 1,368 › 60 › 18 › 6")

  tab.click("Find a better test")
  expect desk(tab) == "0, 8, 0"
  publish(tab, 5)
  expect tab.texts(css(".remaining")) == ["2 formulas fit"]

  tab.type("Shop sales this week", "6")
  tab.type("Concerts this week", "4")
  publish(tab, 6)
  expect tab.texts(css(".remaining")) == ["1 formula fits"]
  for label in [last_six[3], "File this formula"] { tab.click(label) }
  expect tab.is_visible("£0 of £320")
}
