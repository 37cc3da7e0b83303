// Publishing, filing and releasing can't be taken back, so a second press mustn't do any of them.
import test_tabs { BrowserTab, css, open_tab, wait }
import ./playing {
  book_sales, crack, dropped_move, file_anyway, gamble, messages, pencil_in, positions_out, secret,
}
import ./rules/helpers { did }
import ./saves { Save, save_of, store }

with test_tabs

test "a double click publishes only one week" {
  tab = open_tab("/")
  tab.double_click(css(".desk .primary"))
  wait(1s)
  expect tab.is_visible("Week 2 of 8")
}

test "Publish rests while the chart counts down, and then takes a press again" {
  tab = open_tab("/")
  tab.resize(1366, 900)
  for (week, left) in [(2, "1,368"), (2, "1,368"), (3, "60")] {
    tab.click(css(".desk .primary"))
    expect tab.is_visible("Week {week} of 8") and tab.texts(css(".remaining b")) == [left]
    wait(650ms)
  }
}

test "a double click, or Enter twice, releases one week on any screen" {
  set_time_limit(120s)
  tab = open_tab("/")
  tab.resize(each(360, 1366), 740)
  gamble(tab)
  book_sales(tab, [3, 5, 5, 6, 7])
  is_by_keyboard = each(false, true)
  for week in 1..=5 {
    expect positions_out(tab).size == week - 1
    if is_by_keyboard {
      tab.focus("Release week {week}")
      for _ in 0..2 { tab.press("enter") }
    } else {
      tab.double_click("Release week {week}")
    }

    wait(1s)
    expect tab.count(css("dialog")) == 0 and not tab.overflows_horizontally(css("html"))
  }

  expect tab.is_visible("A silver disc")
}

test "answering a release's question twice puts out one week" {
  tab = open_tab("/")
  gamble(tab)
  book_sales(tab, [0, 12])
  tab.click("Release week 1")
  if each(false, true) {
    tab.focus("Release it")
    for _ in 0..2 { tab.press("enter") }
    expect tab.is_focused(css("#news-1"))
  } else {
    tab.double_click("Release it")
  }

  expect positions_out(tab) == ["#6"]
}

test "a release is ignored for half a second after another, and no longer" {
  tab = open_tab("/")
  gamble(tab)
  book_sales(tab, [3, 5, 5, 6, 7])
  tab.click("Release week 1")
  wait(490ms)
  tab.click("Release week 2")
  expect positions_out(tab) == ["#5"]
  wait(20ms)
  tab.click("Release week 2")
  expect positions_out(tab) == ["#5", "#4"]
}

test "a double press that finds the game changed is dropped whole, as a single one is" {
  set_time_limit(120s)
  tab = open_tab("/")
  button = each("Publish week 7", "File this formula", "Release week 1", "Release the single")
  crack(tab)
  book_sales(tab, [3, 5, 6, 6, 6])
  tab.type("Radio plays in week 5", "3")
  climbing = save_of(tab)
  at_the_desk = Save { ..climbing, filed: none, campaign: none }
  on_screen = if button.starts_with("Release") { climbing } else { at_the_desk }
  store(tab, on_screen)

  newest = on_screen.differing_in(:plan)
  store(tab, newest, is_heard: false)
  tab.double_click(button)
  expect save_of(tab) == newest and messages(tab) == [dropped_move]
  wait(1s)
  tab.click(button)
  expect save_of(tab) != newest and messages(tab).is_empty()
}

// The first Enter may bring up a warning or a question, and the second comes too soon to be an
// answer to it.
fn press_enter_twice(tab: BrowserTab, is_held: Bool) {
  if is_held {
    tab.key_down("enter")
    for _ in 0..5 { tab.key_repeat("enter") }
    tab.key_up("enter")
  } else {
    for _ in 0..2 { tab.press("enter") }
  }
}

test "Enter, pressed twice or held, doesn't get past any question or warning" {
  set_time_limit(120s)
  tab = open_tab("/")
  pencil_in(tab, secret)
  for label in ["File this formula", "Release week 1", "Release the single"] {
    for control in [label, "Puzzle 1"] {
      for is_held in [false, true] {
        before = save_of(tab)
        tab.focus(control)
        press_enter_twice(tab, is_held)
        expect save_of(tab) == before
        tab.press("escape")
      }
    }

    if label == "File this formula" { file_anyway(tab) }
  }
}

test "Enter, twice or held, doesn't get past a warning that only comes once the chooser is open" {
  tab = open_tab("/")
  tab.click("Puzzle 1")
  control = each("Puzzle number", "Start")
  tab.focus(control)

  // Another tab begins a game, which this one hears of either at once or at the first press.
  // Hearing doesn't take the focus from a field, where the warning then shows before any press.
  begun = Save { published: [did(4, 4, 4)] }
  store(tab, begun, is_heard: control == "Start" and each(false, true))
  press_enter_twice(tab, each(false, true))
  expect save_of(tab) == begun and tab.is_visible("The game that you're playing will be lost.")
}
