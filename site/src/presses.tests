// A double press does just what a single press does.
import test_tabs { BrowserTab, css, open_tab, wait }
import ./playing { ask_to_gamble, book_sales, climb_week, find_the_secret, gamble, open_touch_tab }

with test_tabs

fn spent(tab: BrowserTab) -> Text { tab.texts(css(".spent")).join(", ") }

// The second tap is where the first was, whatever is there by then.
fn double_tap(tab: BrowserTab, button: Str) {
  box = tab.bounding_box(button)
  tab.tap(button)
  wait(200ms)
  page = tab.bounding_box(css("html"))
  tab.finger_down(css("html"), box.x + box.width / 2.0, box.y + box.height / 2.0 - page.y)
  tab.finger_up()
}

test "a double click on File it books nothing, and a click a second later does" {
  set_time_limit(120s)
  (width, height) = each((1366, 768), (1440, 900), (1920, 1080))
  tab = open_tab("/")
  tab.resize(width, height)
  ask_to_gamble(tab)
  tab.double_click("File it")
  expect spent(tab) == "£0 of £350" and every week in 1..=5 { climb_week(tab, week) == "0, 0, 0" }

  wait(1s)
  fader = "Shop sales in week 3"
  tab.point_at(fader, tab.bounding_box(fader).width - 2.0, 15.0)
  tab.pointer_down()
  tab.pointer_up()
  expect climb_week(tab, 3) == "0, 12, 0" and spent(tab) == "£120 of £350"
}

test "a double click on either answer to a release leaves the bookings as they were" {
  tab = open_tab("/")
  tab.resize(1920, 1000)
  gamble(tab)
  book_sales(tab, [0, 5, 5, 6, 7])
  for (answer, weeks_out) in [("Cancel", 0), ("Release it", 1)] {
    tab.click("Release week 1")
    wait(1s)

    // Week 3's sales are under the lower half of both buttons.
    tab.point_at(answer, 34.0, 26.0)
    tab.double_click(answer)
    wait(1s)
    expect tab.count(css(".week-out")) == weeks_out and spent(tab) == "£230 of £350"
    expect List.filled_by(4, at => climb_week(tab, at + 2))
      == ["0, 5, 0", "0, 5, 0", "0, 6, 0", "0, 7, 0"]
  }
}

test "a double tap that files the last formula books nothing" {
  tab = open_touch_tab(820, 1180)
  find_the_secret(tab)
  tab.scroll_by("File this formula", 0.0, 2000.0)
  wait(1s)
  double_tap(tab, "File this formula")
  expect spent(tab) == "£0 of £320"
}

test "a fader can be grabbed twice at once, or straight after a button that's elsewhere" {
  tab = open_touch_tab(1366, 900)
  gamble(tab)
  wait(1s)
  fader = "Shop sales in week 3"
  step = tab.bounding_box(fader).width / 12.0
  is_by_finger = each(false, true)
  tab.click("Undo")
  for amount in [6, 7, 6] {
    if is_by_finger {
      tab.finger_down(fader, step * F64(amount), 15.0)
      tab.finger_up()
    } else {
      tab.point_at(fader, step * F64(amount), 15.0)
      tab.pointer_down()
      tab.pointer_up()
    }

    expect tab.value(fader) == "{amount}"
  }
}

test "a double click on the release doesn't start the next puzzle" {
  tab = open_tab("/")
  tab.resize(1366, 800)
  gamble(tab)
  book_sales(tab, [3, 5, 5, 6, 7])

  // The button for the next puzzle appears under this point.
  tab.point_at("Release the single", 100.0, 40.0)
  tab.double_click("Release the single")
  expect tab.is_visible("A silver disc")
}

// A test can only see what's selected by copying it into a field. With nothing selected, the
// clipboard keeps what it had, even from another run, so that's set first.
fn selected_by(tab: BrowserTab, act: fn()) -> Text {
  tab.click("Puzzle 1")
  tab.type("Puzzle number", "nothing")
  for key in ["ctrl+a", "ctrl+c", "escape"] { tab.press(key) }
  act()
  tab.press("ctrl+c")
  tab.click("Puzzle 1")
  tab.focus("Puzzle number")
  for key in ["ctrl+a", "ctrl+v"] { tab.press(key) }
  pasted = tab.value("Puzzle number")
  tab.press("escape")
  pasted
}

test "the second half of a double click selects no text, and moves no fader" {
  set_time_limit(120s)

  // The screens take turns, since they share the clipboard.
  for (width, height) in [(360, 740), (844, 390), (1366, 768)] {
    tab = open_tab("/", browser: "{width} wide")
    tab.resize(width, height)
    gamble(tab)
    book_sales(tab, [3, 5, 5, 6, 7])
    by_releasing = selected_by(tab, () => {
      tab.double_click("Release week 1")
      wait(1s)
      tab.click("Release week 2")
    })

    expect by_releasing == "nothing" and tab.texts(css(".spent")) == ["£260 of £350"]

    // A card's text can still be selected on purpose.
    by_dragging = selected_by(tab, () => {
      tab.point_at(css("#news-2 .charted"), 1.0, 25.0)
      tab.pointer_down()
      tab.point_at(css("#news-2 .charted"), 100.0, 25.0)
      tab.pointer_up()
    })

    expect by_dragging == "#4"
    tab.close()
  }
}
