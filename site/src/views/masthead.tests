import json
import test_tabs { css, open_tab, role, wait }
import ../playing { book_sales, file_anyway, gamble, pencil_in, publish, secret }
import ../rules/figures { silence }
import ../rules/progress { Move, Progress, play }
import ../saves { saved_text, store_text }

with test_tabs

const current_stage = css(`[aria-current="step"]`)

test "the rules can be read at any time" {
  tab = open_tab("/")
  expect tab.texts(css(".premise")).size == 1
  publish(tab, 1)
  expect tab.count(css(".premise")) == 0
  tab.click("How to play")
  expect tab.has_text(css("dialog"), "ties go to the older release")
  expect tab.has_text(css("dialog"), "release them one at a time or all at once")
  expect tab.has_text(css("dialog"), "takes back your latest change to the bookings or the pencil")
  tab.click("Got it")
  expect tab.count(css("dialog")) == 0
}

test "another puzzle starts afresh, after a warning" {
  tab = open_tab("/")
  for week in 1..=2 { publish(tab, week) }
  tab.click("Cap sales at 6")
  tab.click("Coming up")
  tab.click("Puzzle 1")
  expect tab.is_visible("The game that you're playing will be lost.")
  tab.click("Cancel")
  expect tab.is_visible("Week 3 of 8")

  tab.click("Puzzle 1")
  tab.type("Puzzle number", "42")
  tab.press("enter")
  expect tab.is_visible("Puzzle 42") and tab.is_visible("Week 1 of 8")
  expect not tab.is_checked("Cap sales at 6")
  expect tab.attribute(role(:tab), "aria-selected") == "true"
}

test "a climb gets the warning even if no week was published" {
  tab = open_tab("/")
  pencil_in(tab, secret)
  file_anyway(tab)
  tab.click("Puzzle 1")
  expect tab.is_visible("The game that you're playing will be lost.")
}

test "pencil marks get the warning even if no week was published" {
  tab = open_tab("/")
  pencil_in(tab, secret)
  tab.click("Puzzle 1")
  expect tab.is_visible("The game that you're playing will be lost.")
}

test "there's a warning if, and only if, starting again would change an unfinished game" {
  var saved = Progress(1)
  moves: List<Move> = [:use_plan(silence), :pencil_in(:linger(:half)), :erase, :publish]
  for move in moves {
    if each(false, true) { _ = play(edit saved, copy saved, move) }
  }

  tab = open_tab("/")
  store_text(tab, json.encode(saved))
  tab.click("Puzzle 1")
  is_warned = tab.is_visible("The game that you're playing will be lost.")
  tab.type("Puzzle number", "1")
  tab.click("Start")
  expect is_warned == (saved_text(tab) != json.encode(saved))
}

test "only a real puzzle number is accepted" {
  tab = open_tab("/")
  tab.click("Puzzle 1")
  expect not tab.is_visible("The game that you're playing will be lost.")
  for text in ["", "0", "1000", "six"] {
    tab.type("Puzzle number", text)
    expect tab.is_disabled("Start")
  }

  tab.type("Puzzle number", "999")
  tab.click("Start")
  tab.click("Puzzle 999")
  expect tab.value("Puzzle number") == "1"
}

test "the stages advance, and the results lead to the next puzzle" {
  tab = open_tab("/")
  expect tab.texts(current_stage) == ["Crack it"]
  gamble(tab)
  expect tab.texts(current_stage) == ["Plan the climb"]
  book_sales(tab, [3, 5, 5, 6, 7])
  tab.click("Release the single")
  expect tab.texts(current_stage) == ["Results"]
  wait(2s)
  tab.click("Puzzle 1")
  expect not tab.is_visible("The game that you're playing will be lost.")
  tab.click("Cancel")
  tab.click("Play puzzle 2")
  expect tab.texts(current_stage) == ["Crack it"] and tab.is_visible("Puzzle 2")
}

test "Enter twice on the puzzle's button keeps the game, and the keyboard can still start another" {
  tab = open_tab("/")
  for week in 1..=3 { publish(tab, week) }
  tab.focus("Puzzle 1")
  for _ in 0..2 { tab.press("enter") }
  expect tab.is_visible("Puzzle 1") and tab.is_visible("Week 4 of 8")
  tab.reload()
  expect tab.is_visible("Puzzle 1") and tab.is_visible("Week 4 of 8")

  tab.focus("Puzzle 1")
  for key in ["enter", "tab", "ctrl+a", "5", "7", "enter"] { tab.press(key) }
  expect tab.is_visible("Puzzle 57") and tab.is_visible("Week 1 of 8")
}
