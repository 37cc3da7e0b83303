// A frozen tab has missed another's save, so it shows the game as it was. Its next move is dropped.
import test_tabs { BrowserTab, css, open_tab, wait }
import ./playing {
  book, book_sales, dropped_move, file_anyway, gamble, last_six, messages, open_notebook, pencil_in,
  publish, release_anyway, release_week, secret, start_next_puzzle,
}
import ./saves { Part, Save, save_of, saved_text, store, store_text }

with test_tabs

// Plays on in another tab while this one is frozen, so that it goes on showing the game as it was.
// Returns what the other tab saved.
fn behind_the_back_of(tab: BrowserTab, play: fn(BrowserTab)) -> Save {
  other = open_tab("/", browser: "elsewhere")
  store_text(other, saved_text(tab))
  play(other)
  store(tab, save_of(other), is_heard: false)
  save_of(other)
}

test "a frozen tab can't rebook a week that's out, or release the next in its place" {
  tab = open_tab("/")
  gamble(tab)
  book_sales(tab, [3, 5])
  newest = behind_the_back_of(tab, other => other.click("Release week 1"))
  if each(false, true) { tab.click("Release week 1") } else { book_sales(tab, [4]) }
  expect save_of(tab) == newest and messages(tab) == [dropped_move]
  expect tab.texts(css(".booked")) == ["Booked: 3 sales"]
}

test "a frozen tab can't file over a formula" {
  tab = open_tab("/")
  pencil_in(tab, secret)
  tab.click("File this formula")
  newest = behind_the_back_of(tab, other => gamble(other))
  tab.click("File it")
  expect save_of(tab) == newest and tab.texts(css(".filed b"))[1] == "6 × sales"
}

test "a frozen tab can't publish a week after a formula is filed" {
  tab = open_tab("/")
  pencil_in(tab, secret)
  newest = behind_the_back_of(tab, file_anyway)

  publish(tab, 1)
  expect save_of(tab) == newest and tab.texts(css(".spent")) == ["£0 of £380"]
}

test "two tabs that both publish week 1 spend only one week" {
  tab = open_tab("/")
  newest = behind_the_back_of(tab, other => publish(other, 1))
  publish(tab, 1)
  expect save_of(tab) == newest and tab.is_visible("Week 2 of 8")
}

test "a frozen tab doesn't publish a plan that it isn't showing" {
  tab = open_tab("/")
  newest = behind_the_back_of(tab, other => book(other, 0, 9, 1))
  publish(tab, 1)
  expect save_of(tab) == newest and tab.value("Shop sales this week") == "9"
}

test "a frozen tab can't rebook a single that's out" {
  tab = open_tab("/")
  gamble(tab)
  book_sales(tab, [3, 5, 5, 6, 7])
  newest = behind_the_back_of(tab, other => other.click("Release the single"))
  tab.type("Radio plays in week 5", "3")
  expect save_of(tab) == newest and tab.is_visible("A silver disc")
}

test "a frozen tab can't release the next puzzle's single" {
  tab = open_tab("/")
  gamble(tab)
  book_sales(tab, [3, 5, 5, 6, 7])
  newest = behind_the_back_of(tab, start_next_puzzle)
  tab.click("Release the single")
  expect save_of(tab) == newest and tab.is_visible("Week 1 of 8")
}

test "a frozen tab's results don't restart the next puzzle, once it's under way" {
  tab = open_tab("/")
  gamble(tab)
  book_sales(tab, [3, 5, 5, 6, 7])
  tab.click("Release the single")
  wait(2s)
  newest = behind_the_back_of(tab, other => {
    start_next_puzzle(other)
    for next_week in 1..=3 { publish(other, next_week) }
  })

  tab.click("Play puzzle 2")
  expect save_of(tab) == newest and tab.is_visible("Week 4 of 8")
}

test "a frozen tab doesn't start a puzzle until it has warned about the game that would be lost" {
  tab = open_tab("/")
  newest = behind_the_back_of(tab, other => gamble(other))
  start_next_puzzle(tab)
  expect save_of(tab) == newest and tab.is_visible("The game that you're playing will be lost.")
  tab.click("Start")
  expect tab.is_visible("Puzzle 2") and tab.count(css("dialog")) == 0
}

test "a frozen tab doesn't erase or change the marks in another puzzle" {
  tab = open_tab("/")
  tab.click("Cap sales at 8")
  newest = behind_the_back_of(tab, other => {
    start_next_puzzle(other)
    pencil_in(other, secret)
  })

  tab.click(each("Erase", "Cap sales at 4"))
  expect save_of(tab) == newest
  expect tab.is_checked("Cap sales at 6") and not tab.is_checked("Cap sales at 4")
}

test "a frozen tab's Undo changes nothing, and any move that's dropped makes it forget" {
  tab = open_tab("/")
  book(tab, 1, 10, 1)
  newest = behind_the_back_of(tab, other => book(other, 2, 3, 5))
  tab.click(each("Undo", "Cap sales at 4"))
  expect save_of(tab) == newest and messages(tab) == [dropped_move] and tab.is_disabled("Undo")
}

test "the message about a dropped move stays until this tab makes one that counts" {
  (tab, other) = (open_tab("/"), open_tab("/"))
  for number in [2, 3] {
    store(tab, Save { puzzle: number }, is_heard: false)
    tab.type("Concerts this week", "1")
    wait(1s)
    expect messages(tab) == [dropped_move] and tab.value("Concerts this week") == "4"
  }

  other.reload()
  other.click("Cap sales at 8")
  for label in ["How to play", "Got it", "Coming up"] { tab.click(label) }
  expect tab.is_checked("Cap sales at 8") and messages(tab) == [dropped_move]
  tab.click("Erase")
  expect messages(tab).is_empty() and messages(other).is_empty()
}

// Every control that saves something, but for Undo, which a reload disables.
type Press =
  | desk_fader
  | suggestion
  | publish
  | pencil
  | pick
  | erase
  | file
  | climb_fader
  | switch
  | release_week
  | release_the_rest
  | play_on
  | start

// Plays until the control is on the screen.
fn play_up_to(tab: BrowserTab, press: Press) {
  for next_week in 1..=4 { publish(tab, next_week) }
  pencil_in(tab, secret)
  if press is :climb_fader | :switch | :release_week | :release_the_rest | :play_on {
    make(tab, :file)
  }

  if press is :switch {
    open_notebook(tab)
    make(tab, :pencil)
  }

  if press is :play_on { make(tab, :release_the_rest) }
  wait(2s)
}

fn make(tab: BrowserTab, press: Press) {
  match press {
    :desk_fader => tab.type("Concerts this week", "1")
    :suggestion => tab.click("Find a better test")
    :publish => publish(tab, 5)
    :pencil => tab.click("Cap sales at 8")
    :pick => tab.click(last_six[0])
    :erase => tab.click("Erase")
    :file => file_anyway(tab)
    :climb_fader => tab.type("Concerts in week 2", "1")
    :switch => {
      open_notebook(tab)
      tab.click("Plan with this formula")
    }
    :release_week => release_anyway(tab, "Release week 1")
    :release_the_rest => release_anyway(tab, "Release the single")
    :play_on => tab.click("Play puzzle 2")
    :start => start_next_puzzle(tab)
  }
}

test "a press changes the game that's on the screen, or else changes none and says so" {
  set_time_limit(120s)
  press = Press.all[each(0..Press.all.size)]
  tab = open_tab("/")
  play_up_to(tab, press)
  on_screen = save_of(tab)

  for part in Part.all {
    newest = on_screen.differing_in(part)
    expect newest != on_screen
    store(tab, newest, is_heard: false)
    make(tab, press)
    expect save_of(tab) == newest and messages(tab) == [dropped_move]

    store(tab, on_screen)
    tab.reload()
  }

  make(tab, press)
  expect save_of(tab) != on_screen and messages(tab).is_empty()
}
