import test_tabs { BrowserTab, css, open_tab, role, wait }
import ../playing { book_sales, gamble, gamble_badly, release_anyway, release_week, secret }

with test_tabs

fn positions_out(tab: BrowserTab) -> List<Text> { tab.texts(css(".charted")) }

test "a week that's out shows its real chart with no scores, and can't be rebooked" {
  tab = open_tab("/")
  gamble(tab)
  book_sales(tab, [3, 5, 5, 6, 7])
  tab.double_click("Release week 1")
  expect positions_out(tab) == ["#5"] and tab.texts(css(".promise")) == ["✓ Promise kept"]
  expect tab.texts(css(".booked")) == ["Booked: 3 sales"]
  expect tab.count(css(`[aria-label="Week 1"] input`)) == 0 and tab.count(css(".fader")) == 12
  expect tab.texts(css(".spent")) == ["£260 of £350"]

  expect tab.is_visible("The real chart") and tab.count(css(".score")) == 0
  expect tab.texts(css(".title")) == tab.texts(css(".listed"))
  expect tab.texts(css(".figure.channel-sales")) == ["6", "6", "2", "1", "3", "1"]
  expect tab.count(css(".run.ours circle")) == 5 and tab.count(css(".run.ours circle.ahead")) == 4

  before = tab.screen()
  tab.reload()
  expect tab.screen() == before.replace("[Undo]", "[Undo, disabled]")

  tab.type("Shop sales in week 2", "6")
  tab.click(role(:tab, "Wk 2"))
  expect tab.is_visible("Your forecast") and tab.texts(css("tr:has(.ours) .score")) == ["40"]
}

test "a week that's out stays in its real order, whatever the formula says" {
  tab = open_tab("/")
  gamble_badly(tab)
  book_sales(tab, [2, 6, 6, 6, 6])
  expect tab.texts(css(".expected")) == ["#5", "#4", "#3", "#2", "#1"]
  release_week(tab, 1)
  expect positions_out(tab) == ["#6"] and tab.texts(css(".promise")) == ["✗ Promise broken"]
  expect tab.texts(css(".listed"))[4..] == ["Polite Thunder", "Told You So"]
  expect tab.texts(css(".title")) == tab.texts(css(".listed"))
  expect tab.texts(css(".run.ours text")) == ["6", "4", "3", "2", "1"]
  expect tab.is_visible("You expect to keep 4 of 5 promises.")

  // The promise that's already broken isn't asked about, and the results have the same chart.
  week_1 = tab.texts(css(".listed"))
  tab.click("Release the single")
  expect tab.is_visible("The bargain bin") and tab.texts(css(".title")) == week_1
}

test "the results are the same, however the weeks are released" {
  tab = open_tab("/")
  gamble(tab, secret)
  book_sales(tab, [3, 5, 5, 6, 6])
  tab.type("Radio plays in week 5", "3")

  one_by_one = each(0, 2, 4, 5)
  for week in 1..=one_by_one { release_week(tab, week) }
  if one_by_one < 5 { tab.click("Release the single") }
  expect tab.is_focused(css("h2", text: "Platinum!"))
  expect tab.texts(css(".reached")) == ["#5", "#4", "#3", "#1", "#1"]
  expect tab.texts(css(".surprise")) == List.filled(5, "As forecast")
  expect tab.texts(css(".prize dd")) == ["1", "5 of 5", "£280", "£280"]
}

test "a week is asked about just if its own forecast breaks its promise" {
  tab = open_tab("/")
  gamble(tab)

  // In week 2 the single scores 28, behind 57, 48, 38, 32 and 30.
  book_sales(tab, [3, 4])
  tab.click("Release week 1")
  tab.click("Release week 2")
  expect tab.has_text(css("dialog"), "Your forecast is No. 6, which breaks this week's promise.")
  tab.press("escape")
  expect positions_out(tab) == ["#5"]

  tab.click("Release the single")
  expect tab.has_text(css("dialog"), "This releases weeks 2 to 5 at once")
  tab.press("escape")
  release_anyway(tab, "Release week 2")
  expect positions_out(tab) == ["#5", "#6"]
}

test "nothing is released while a later week takes the total over the budget" {
  tab = open_tab("/")
  gamble(tab)
  book_sales(tab, [3, 5, 5, 10, 12])
  tab.click("Release week 1")
  tab.type("Concerts in week 5", "1")
  expect tab.is_disabled("Release week 2") and tab.is_disabled("Release the single")
}

test "a double click, or Enter twice, releases one week on any screen" {
  set_time_limit(120s)
  tab = open_tab("/")
  tab.resize(each(360, 1366), 740)
  gamble(tab)
  book_sales(tab, [3, 5, 5, 6, 7])
  is_by_keyboard = each(false, true)
  for week in 1..=5 {
    expect positions_out(tab).size == week - 1
    if is_by_keyboard {
      tab.focus("Release week {week}")
      for _ in 0..2 { tab.press("enter") }
    } else {
      tab.double_click("Release week {week}")
    }

    wait(1s)
    expect tab.count(css("dialog")) == 0 and not tab.overflows_horizontally(css("html"))
  }

  expect tab.is_visible("A silver disc")
}

test "so does answering the question twice" {
  tab = open_tab("/")
  gamble(tab)
  book_sales(tab, [0, 12])
  tab.click("Release week 1")
  if each(false, true) {
    tab.focus("Release it")
    for _ in 0..2 { tab.press("enter") }
    expect tab.is_focused(css("#news-1"))
  } else {
    tab.double_click("Release it")
  }

  expect positions_out(tab) == ["#6"]
}

test "a release is ignored for half a second after another, and no longer" {
  tab = open_tab("/")
  gamble(tab)
  book_sales(tab, [3, 5, 5, 6, 7])
  tab.click("Release week 1")
  wait(490ms)
  tab.click("Release week 2")
  expect positions_out(tab) == ["#5"]
  wait(20ms)
  tab.click("Release week 2")
  expect positions_out(tab) == ["#5", "#4"]
}

// A test can only see what's selected by copying it into a field. With nothing selected, the
// clipboard keeps what it had, even from another run, so that's set first.
fn selected_by(tab: BrowserTab, act: fn()) -> Text {
  tab.click("Puzzle 1")
  tab.type("Puzzle number", "nothing")
  for key in ["ctrl+a", "ctrl+c", "escape"] { tab.press(key) }
  act()
  tab.press("ctrl+c")
  tab.click("Puzzle 1")
  tab.focus("Puzzle number")
  for key in ["ctrl+a", "ctrl+v"] { tab.press(key) }
  pasted = tab.value("Puzzle number")
  tab.press("escape")
  pasted
}

test "the second half of a double click selects no text, and moves no fader" {
  set_time_limit(120s)

  // The screens take turns, since they share the clipboard.
  for (width, height) in [(360, 740), (844, 390), (1366, 768)] {
    tab = open_tab("/", browser: "{width} wide")
    tab.resize(width, height)
    gamble(tab)
    book_sales(tab, [3, 5, 5, 6, 7])
    by_releasing = selected_by(tab, () => {
      tab.double_click("Release week 1")
      wait(1s)
      tab.click("Release week 2")
    })

    expect by_releasing == "nothing" and tab.texts(css(".spent")) == ["£260 of £350"]

    // A card's text can still be selected on purpose.
    by_dragging = selected_by(tab, () => {
      tab.point_at(css("#news-2 .charted"), 1.0, 25.0)
      tab.pointer_down()
      tab.point_at(css("#news-2 .charted"), 100.0, 25.0)
      tab.pointer_up()
    })

    expect by_dragging == "#4"
    tab.close()
  }
}

test "weeks that fall short are asked about in turn, and the page says which are left" {
  tab = open_tab("/")
  tab.resize(1366, 900)
  gamble(tab)
  book_sales(tab, [2, 4])
  tab.type("Radio plays in week 1", "1")
  tab.type("Concerts in week 2", "2")
  expect tab.texts(css(".spent")) == ["£90 of £350"]
  expect tab.texts(css(".expected"))[..2] == ["#6", "#5"]
  expect tab.texts(css(".margin"))[..2] == ["4 points short", "1 point short"]

  for week in 1..=3 { release_anyway(tab, "Release week {week}") }
  expect positions_out(tab) == ["#6", "#5", "#8"]
  expect tab.texts(css(".booked"))
    == ["Booked: 1 play, 2 sales", "Booked: 4 sales, 2 concerts", "Booked: nothing"]
  expect tab.is_visible("This releases weeks 4 and 5 at once, and ends the game.")
  release_anyway(tab, "Release week 4")
  expect tab.is_visible("This releases week 5, and ends the game.")
}
