import test_tabs { BrowserTab, css, open_tab, role, wait }
import ../playing {
  book_sales, desk, gamble, last_six, messages, open_notebook, open_plan, publish, release_anyway,
}
import ../saves { open_on }

with test_tabs

const sales = "Shop sales this week"

// Moves a fader through each amount on the way, as a drag does.
fn slide(tab: BrowserTab, fader: Str, to: Int) {
  var amount = tab.value(fader).to_int() else panic("a fader holds a number")
  while amount != to {
    amount += if amount < to { 1 } else { -1 }
    tab.type(fader, "{amount}")
  }
}

fn marks(tab: BrowserTab) -> Int { tab.count(css(":is(.triangle, .blanks) input:checked")) }

fn last_text(tab: BrowserTab, selector: Str) -> Text? { tab.texts(css(selector)).last() }

test "each press takes back one drag, with the faders that it pulled down" {
  tab = open_tab("/")
  expect tab.is_disabled("Undo")
  slide(tab, sales, 10)
  expect desk(tab) == "1, 10, 1"
  slide(tab, "Concerts this week", 3)
  expect desk(tab) == "1, 8, 3"
  tab.click("Undo")
  expect desk(tab) == "1, 10, 1" and messages(tab) == ["Undid concerts at the desk"]
  tab.click("Undo")
  expect desk(tab) == "4, 4, 4" and tab.is_disabled("Undo")
  expect messages(tab) == ["Undid shop sales at the desk"]
}

test "a drag that comes back counts only if it pulled another fader down" {
  tab = open_tab("/")
  for amount in [2, 4] { slide(tab, sales, amount) }
  expect tab.is_disabled("Undo")
  for amount in [10, 4] { slide(tab, sales, amount) }
  expect desk(tab) == "1, 4, 1"
  tab.click("Undo")
  expect desk(tab) == "4, 4, 4" and tab.is_disabled("Undo")
}

test "Erase, a pick and the better test are each one change" {
  tab = open_tab("/")
  for week in 1..=4 { publish(tab, week) }
  tab.click("Find a better test")
  expect desk(tab) == "0, 8, 0"
  for label in [last_six[3], "Erase", "Undo"] { tab.click(label) }
  expect marks(tab) == 5 and tab.is_checked(last_six[3]) and tab.is_enabled("File this formula")
  expect messages(tab) == ["Undid erasing the pencil marks"]
  tab.click("Undo")
  expect marks(tab) == 0 and not tab.is_checked(last_six[3]) and desk(tab) == "0, 8, 0"
  expect messages(tab) == ["Undid a pick from the list"]
  tab.click("Undo")
  expect desk(tab) == "4, 4, 4" and tab.is_visible("Week 5 of 8")
  expect messages(tab) == ["Undid the desk's better test"]
  expect tab.attribute(css(".outlook svg"), "aria-label")?.contains(" 6 say number 2") == true
}

test "the climb's total, odds and forecast follow each press" {
  tab = open_tab("/")
  gamble(tab)
  book_sales(tab, [3, 5, 5, 6, 7])
  slide(tab, "Radio plays in week 5", 3)
  slide(tab, "Shop sales in week 5", 6)
  expect tab.texts(css(".spent")) == ["£280 of £350"] and last_text(tab, ".odds") == "24 of 1,368"
  presses = [("shop sales", 290, 56), ("radio plays", 260, 16), ("shop sales", 190, 0)]
  for (name, spent, odds) in presses {
    tab.click("Undo")
    expect messages(tab) == ["Undid {name} in week 5"]
    expect tab.texts(css(".spent")) == ["£{spent} of £350"]
    expect last_text(tab, ".odds") == "{odds} of 1,368"
  }

  expect tab.value("Shop sales in week 5") == "0" and last_text(tab, ".expected") == "#8"
}

test "a switch of formula outlasts the mark that it was made with, and Undo is saved" {
  tab = open_tab("/")
  gamble(tab)
  book_sales(tab, [3, 5, 5, 6, 7])
  open_notebook(tab)
  for label in ["Cap sales at 6", "Plan with this formula", "Undo"] { tab.click(label) }
  expect tab.texts(css(".filed .formula")) == [last_six[3]] and last_text(tab, ".expected") == "#2"
  expect messages(tab) == ["Undid a pencil mark for the cap on sales"]
  open_notebook(tab)
  expect tab.is_checked("Count all sales") and not tab.is_checked("Cap sales at 6")

  open_plan(tab)
  slide(tab, "Radio plays in week 5", 12)
  expect tab.texts(css(".spent")) == ["£380 of £350"]
  tab.click("Undo")
  expect tab.texts(css(".spent")) == ["£260 of £350"] and tab.is_enabled("Undo")
  tab.reload()
  expect tab.texts(css(".spent")) == ["£260 of £350"] and tab.is_disabled("Undo")
}

test "a tab undoes only its own changes, and forgets them when another changes the game" {
  (tab, other) = (open_tab("/"), open_tab("/"))
  slide(tab, sales, 10)
  expect desk(other) == "1, 10, 1" and other.is_disabled("Undo")
  tab.click("Undo")
  expect desk(tab) == "4, 4, 4" and desk(other) == "4, 4, 4"

  slide(tab, sales, 10)
  other.click("Keep ¼ of last week")
  expect tab.is_disabled("Undo") and marks(tab) == 1
  other.click("Undo")
  for either in [tab, other] {
    expect marks(either) == 0 and desk(either) == "1, 10, 1" and either.is_disabled("Undo")
  }
}

test "fifty changes can be undone, and starting a puzzle forgets them" {
  set_time_limit(120s)
  tab = open_tab("/")
  for _ in 0..25 {
    for linger in ["¼", "½"] { tab.click("Keep {linger} of last week") }
  }

  for _ in 0..49 { tab.click("Undo") }
  expect tab.is_checked("Keep ¼ of last week")
  tab.click("Undo")
  expect marks(tab) == 0 and tab.is_disabled("Undo")

  for label in ["Keep ¾ of last week", "Puzzle 1", "Start"] { tab.click(label) }
  expect tab.is_visible("Puzzle 2") and tab.is_disabled("Undo")
}

test "Undo leaves a published week, the filed formula and a week that's out as they are" {
  tab = open_tab("/")
  slide(tab, sales, 10)
  publish(tab, 1)
  tab.click("Undo")
  expect desk(tab) == "4, 4, 4" and tab.is_visible("Week 2 of 8")
  tab.click(role(:tab, "Wk 1"))
  expect tab.texts(css("tr:has(.ours) .figure")) == ["1", "10", "1"]

  climbing = open_tab("/", browser: "another")
  gamble(climbing)
  book_sales(climbing, [3, 5])
  climbing.click("Release week 1")

  // That's week 2's sales, and the five marks.
  for _ in 0..6 { climbing.click("Undo") }
  expect climbing.is_disabled("Undo") and climbing.texts(css(".spent")) == ["£30 of £350"]
  expect climbing.texts(css(".booked")) == ["Booked: 3 sales"]
  expect climbing.texts(css(".filed .formula")) == [last_six[5]]

  release_anyway(climbing, "Release the single")
  expect climbing.is_visible("The bargain bin") and not climbing.is_visible("Undo")
}

test "what went back stays named until the next move, in this tab or another" {
  (tab, other) = (open_tab("/"), open_tab("/"))
  for label in ["Plays 2, sales 6, concerts 2", "Keep ½ of last week", "Undo"] { tab.click(label) }
  tab.click("How to play")
  expect messages(tab).is_empty()
  tab.click("Got it")
  wait(1m)
  expect messages(tab) == ["Undid a pencil mark for last week's score"]
  tab.click("Undo")
  expect messages(tab) == ["Undid a pencil mark for the weights"] and messages(other).is_empty()
  slide(if each(false, true) { tab } else { other }, sales, 3)
  expect messages(tab).is_empty()
}

test "a real drag is one change, and quick presses each count" {
  tab = open_tab("/")
  for label in ["Keep ¼ of last week", "Keep ½ of last week"] { tab.click(label) }
  length = tab.bounding_box(sales).width
  tab.point_at(sales, length / 3.0, 15.0)
  tab.pointer_down()
  for twelfths in [6.0, 8.0, 12.0] { tab.point_at(sales, length * twelfths / 12.0 - 1.0, 15.0) }
  tab.pointer_up()
  expect desk(tab) == "0, 12, 0"
  tab.double_click("Undo")
  expect desk(tab) == "4, 4, 4" and tab.is_checked("Keep ¼ of last week")
}

// Undo is in the window, big enough for a finger and clear of the control. Pressing it moves
// neither of them, and its message doesn't cover it.
fn is_in_reach(tab: BrowserTab, width: Int, height: Int, control: Str) -> Bool {
  tab.focus(control)
  (button, beside) = (tab.bounding_box("Undo"), tab.bounding_box(control))
  tab.click("Undo")
  wait(1s)
  0.0 <= button.x <= F64(width) - button.width
    and 0.0 <= button.y <= F64(height) - button.height
    and button.height >= 44.0
    and not button.overlaps(beside)
    and (tab.bounding_box("Undo"), tab.bounding_box(control)) == (button, beside)
    and not button.overlaps(tab.bounding_box(css(".toast")))
}

test "Undo is within reach of the desk, the notebook and the plan, on any screen" {
  set_time_limit(120s)
  (width, height) = each((320, 568), (640, 360), (1366, 768))
  tab = open_tab("/")
  tab.resize(width, height)
  slide(tab, sales, 5)
  expect is_in_reach(tab, width, height, sales)
  for label in ["Keep ½ of last week", "Keep ¼ of last week"] { tab.click(label) }
  expect is_in_reach(tab, width, height, "Erase")

  gamble(tab)
  book_sales(tab, [3, 5, 5, 6, 7])
  for week in [1, 5] {
    expect is_in_reach(tab, width, height, "Concerts in week {week}")
  }

  if width < 1366 {
    (total, button) = (tab.bounding_box(css(".running-total")), tab.bounding_box("Undo"))
    expect total.x + total.width < button.x and button.y < total.y < button.y + total.height
  }
}

test "Undo works in a tab whose saves fail, and after a save that couldn't be read" {
  tab = open_on(each(`{"puzzle":1}`, "damaged"))
  tab.set_storage_full(each(false, true))
  for label in ["Cap sales at 4", "Cap sales at 6", "Undo"] { tab.click(label) }
  expect tab.is_checked("Cap sales at 4")
  tab.click("Undo")
  expect not tab.is_checked("Cap sales at 4") and tab.is_disabled("Undo")
  expect messages(tab) == ["Undid a pencil mark for the cap on sales"]
}
