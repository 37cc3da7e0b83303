// The saved game. A move that can't be taken back has to stay made, whatever another tab does.
import test_tabs { BrowserTab, css, open_tab, wait }
import ./playing {
  book_sales, crack, dropped_move, file_anyway, gamble, last_six, lost_save, messages,
  open_notebook, release_anyway, secret, start_puzzle,
}
import ./rules/helpers { did }
import ./saves { Part, Save, open_on, save_key, save_of, saved_text, store, store_text }

with test_tabs

// Plays on in another tab while this one is frozen, so that it goes on showing the game as it was.
// Returns what the other tab saved.
fn behind_the_back_of(tab: BrowserTab, play: fn(BrowserTab)) -> Save {
  other = open_tab("/", browser: "elsewhere")
  store_text(other, saved_text(tab))
  play(other)
  store(tab, save_of(other), is_heard: false)
  save_of(other)
}

fn start_next_puzzle(tab: BrowserTab) {
  tab.click("Puzzle 1")
  tab.click("Start")
}

test "a late yes doesn't replace the formula that another tab has filed" {
  (tab, other) = (open_tab("/"), open_tab("/"))
  playing.pencil_in(tab, secret)
  tab.click("File this formula")
  gamble(other)
  newest = save_of(other)
  tab.click("File it")
  expect save_of(tab) == newest and tab.texts(css(".filed b"))[1] == "6 × sales"
}

test "a late yes doesn't replace the campaign that another tab has released" {
  (tab, other) = (open_tab("/"), open_tab("/"))
  gamble(tab)
  tab.click("Release the single")
  book_sales(other, [3, 5, 5, 6, 7])
  other.click("Release the single")
  finished = save_of(other)
  tab.click("Release it")
  expect save_of(tab) == finished and tab.is_visible("A silver disc")
}

test "a late yes doesn't release a campaign that it wasn't asked about, and the tab says why" {
  (tab, other) = (open_tab("/"), open_tab("/"))
  gamble(tab)
  tab.click("Release the single")
  book_sales(other, [3])
  tab.click("Release it")
  expect tab.texts(css(".spent")) == ["£30 of £350"]
  expect messages(tab) == [dropped_move] and messages(other).is_empty()

  tab.type("Concerts in week 2", "1")
  expect messages(tab).is_empty() and messages(other).is_empty()
}

test "a late yes doesn't release the week after the one that another tab has released" {
  (tab, other) = (open_tab("/"), open_tab("/"))
  gamble(tab)
  tab.click("Release week 1")
  book_sales(other, [3])
  other.click("Release week 1")
  tab.click("Release it")
  expect tab.texts(css(".charted")) == ["#5"] and messages(tab) == [dropped_move]
  tab.click("Puzzle 1")
  expect tab.is_visible("The game that you're playing will be lost.")
}

test "a late yes doesn't release a week whose forecast another tab has changed" {
  (tab, other) = (open_tab("/"), open_tab("/"))
  gamble(tab)
  open_notebook(other)
  other.click("Cap sales at 6")
  tab.click("Release week 1")
  other.click("Plan with this formula")
  tab.click("Release it")
  expect tab.count(css(".week-out")) == 0 and messages(tab) == [dropped_move]
  expect tab.texts(css(".filed b"))[1] == "6 × sales up to 6"
}

test "a frozen tab can't rebook a week that's out, or release the next in its place" {
  tab = open_tab("/")
  gamble(tab)
  book_sales(tab, [3, 5])
  newest = behind_the_back_of(tab, other => other.click("Release week 1"))
  if each(false, true) { tab.click("Release week 1") } else { book_sales(tab, [4]) }
  expect save_of(tab) == newest and messages(tab) == [dropped_move]
  expect tab.texts(css(".booked")) == ["Booked: 3 sales"]
}

test "a late yes doesn't file or release in another puzzle" {
  (tab, other) = (open_tab("/"), open_tab("/"))
  playing.pencil_in(tab, secret)
  tab.click("File this formula")
  start_next_puzzle(other)
  playing.pencil_in(other, secret)
  tab.click("File it")
  expect tab.is_visible("Puzzle 2") and tab.is_visible("Week 1 of 8")

  file_anyway(tab)
  tab.click("Release the single")
  start_puzzle(other, 1, from: 2)
  gamble(other)
  tab.click("Release it")
  expect tab.is_visible("Puzzle 1") and tab.is_visible("The climb")
}

test "a late yes doesn't release in a fresh game of the same puzzle" {
  set_time_limit(120s)
  (tab, other) = (open_tab("/"), open_tab("/"))
  gamble(tab)
  tab.click("Release the single")
  start_puzzle(other, 1)
  crack(other)
  tab.click("Release it")
  expect tab.is_visible("The climb") and tab.texts(css(".spent")) == ["£0 of £320"]
}

test "a frozen tab can't file over a formula" {
  tab = open_tab("/")
  playing.pencil_in(tab, secret)
  tab.click("File this formula")
  newest = behind_the_back_of(tab, other => gamble(other))
  tab.click("File it")
  expect save_of(tab) == newest and tab.texts(css(".filed b"))[1] == "6 × sales"
}

test "a frozen tab can't publish a week after a formula is filed" {
  tab = open_tab("/")
  playing.pencil_in(tab, secret)
  newest = behind_the_back_of(tab, file_anyway)

  playing.publish(tab, 1)
  expect save_of(tab) == newest and tab.texts(css(".spent")) == ["£0 of £380"]
}

test "two tabs that both publish week 1 spend only one week" {
  tab = open_tab("/")
  newest = behind_the_back_of(tab, other => playing.publish(other, 1))
  playing.publish(tab, 1)
  expect save_of(tab) == newest and tab.is_visible("Week 2 of 8")
}

test "a frozen tab doesn't publish a plan that it isn't showing" {
  tab = open_tab("/")
  newest = behind_the_back_of(tab, other => playing.book(other, 0, 9, 1))
  playing.publish(tab, 1)
  expect save_of(tab) == newest and tab.value("Shop sales this week") == "9"
}

test "a frozen tab can't rebook a single that's out" {
  tab = open_tab("/")
  gamble(tab)
  book_sales(tab, [3, 5, 5, 6, 7])
  newest = behind_the_back_of(tab, other => other.click("Release the single"))
  tab.type("Radio plays in week 5", "3")
  expect save_of(tab) == newest and tab.is_visible("A silver disc")
}

test "a frozen tab can't release the next puzzle's single" {
  tab = open_tab("/")
  gamble(tab)
  book_sales(tab, [3, 5, 5, 6, 7])
  newest = behind_the_back_of(tab, start_next_puzzle)
  tab.click("Release the single")
  expect save_of(tab) == newest and tab.is_visible("Week 1 of 8")
}

test "a frozen tab's results don't restart the next puzzle, once it's under way" {
  tab = open_tab("/")
  gamble(tab)
  book_sales(tab, [3, 5, 5, 6, 7])
  tab.click("Release the single")
  wait(2s)
  newest = behind_the_back_of(tab, other => {
    start_next_puzzle(other)
    for next_week in 1..=3 { playing.publish(other, next_week) }
  })

  tab.click("Play puzzle 2")
  expect save_of(tab) == newest and tab.is_visible("Week 4 of 8")
}

test "a frozen tab doesn't start a puzzle until it has warned about the game that would be lost" {
  tab = open_tab("/")
  newest = behind_the_back_of(tab, other => gamble(other))
  start_next_puzzle(tab)
  expect save_of(tab) == newest and tab.is_visible("The game that you're playing will be lost.")
  tab.click("Start")
  expect tab.is_visible("Puzzle 2") and tab.count(css("dialog")) == 0
}

test "a frozen tab doesn't erase or change the marks in another puzzle" {
  tab = open_tab("/")
  tab.click("Cap sales at 8")
  newest = behind_the_back_of(tab, other => {
    start_next_puzzle(other)
    playing.pencil_in(other, secret)
  })

  tab.click(each("Erase", "Cap sales at 4"))
  expect save_of(tab) == newest
  expect tab.is_checked("Cap sales at 6") and not tab.is_checked("Cap sales at 4")
}

test "a frozen tab's Undo changes nothing, and any move that's dropped makes it forget" {
  tab = open_tab("/")
  playing.book(tab, 1, 10, 1)
  newest = behind_the_back_of(tab, other => playing.book(other, 2, 3, 5))
  tab.click(each("Undo", "Cap sales at 4"))
  expect save_of(tab) == newest and messages(tab) == [dropped_move] and tab.is_disabled("Undo")
}

test "Undo works in a tab whose saves fail, and after a save that couldn't be read" {
  tab = open_on(each(`{"puzzle":1}`, "damaged"))
  tab.set_storage_full(each(false, true))
  for label in ["Cap sales at 4", "Cap sales at 6", "Undo"] { tab.click(label) }
  expect tab.is_checked("Cap sales at 4")
  tab.click("Undo")
  expect not tab.is_checked("Cap sales at 4") and tab.is_disabled("Undo")
  expect messages(tab) == ["Undid a pencil mark for the cap on sales"]
}

test "a tab whose saves fail isn't mistaken for one that has fallen behind" {
  tab = open_tab("/")
  playing.publish(tab, 1)
  tab.set_storage_full(true)
  playing.book(tab, 6, 6, 0)
  for next_week in 2..=3 { playing.publish(tab, next_week) }
  expect tab.is_visible("Week 4 of 8") and messages(tab).is_empty()
}

test "the message about a dropped move stays until this tab makes one that counts" {
  (tab, other) = (open_tab("/"), open_tab("/"))
  for number in [2, 3] {
    store(tab, Save { puzzle: number }, is_heard: false)
    tab.type("Concerts this week", "1")
    wait(1s)
    expect messages(tab) == [dropped_move] and tab.value("Concerts this week") == "4"
  }

  other.reload()
  other.click("Cap sales at 8")
  for label in ["How to play", "Got it", "Coming up"] { tab.click(label) }
  expect tab.is_checked("Cap sales at 8") and messages(tab) == [dropped_move]
  tab.click("Erase")
  expect messages(tab).is_empty() and messages(other).is_empty()
}

// Every control that saves something, but for Undo, which a reload disables.
type Press =
  | desk_fader
  | suggestion
  | publish
  | pencil
  | pick
  | erase
  | file
  | climb_fader
  | switch
  | release_week
  | release
  | play_on
  | start

// Plays until the control is on the screen.
fn play_up_to(tab: BrowserTab, press: Press) {
  for next_week in 1..=4 { playing.publish(tab, next_week) }
  playing.pencil_in(tab, secret)
  if press is :climb_fader | :switch | :release_week | :release | :play_on { make(tab, :file) }
  if press is :switch {
    open_notebook(tab)
    make(tab, :pencil)
  }

  if press is :play_on { make(tab, :release) }
  wait(2s)
}

fn make(tab: BrowserTab, press: Press) {
  match press {
    :desk_fader => tab.type("Concerts this week", "1")
    :suggestion => tab.click("Find a better test")
    :publish => playing.publish(tab, 5)
    :pencil => tab.click("Cap sales at 8")
    :pick => tab.click(last_six[0])
    :erase => tab.click("Erase")
    :file => file_anyway(tab)
    :climb_fader => tab.type("Concerts in week 2", "1")
    :switch => {
      open_notebook(tab)
      tab.click("Plan with this formula")
    }
    :release_week => release_anyway(tab, "Release week 1")
    :release => release_anyway(tab, "Release the single")
    :play_on => tab.click("Play puzzle 2")
    :start => start_next_puzzle(tab)
  }
}

test "a press changes the game that's on the screen, or else changes none and says so" {
  set_time_limit(120s)
  press = Press.all[each(0..Press.all.size)]
  tab = open_tab("/")
  play_up_to(tab, press)
  on_screen = save_of(tab)

  for part in Part.all {
    newest = on_screen.differing_in(part)
    expect newest != on_screen
    store(tab, newest, is_heard: false)
    make(tab, press)
    expect save_of(tab) == newest and messages(tab) == [dropped_move]

    store(tab, on_screen)
    tab.reload()
  }

  make(tab, press)
  expect save_of(tab) != on_screen and messages(tab).is_empty()
}

// The first Enter may bring up a warning or a question, and the second comes too soon to be an
// answer to it.
fn press_enter_twice(tab: BrowserTab, is_held: Bool) {
  if is_held {
    tab.key_down("enter")
    for _ in 0..5 { tab.key_repeat("enter") }
    tab.key_up("enter")
  } else {
    for _ in 0..2 { tab.press("enter") }
  }
}

test "Enter, pressed twice or held, doesn't get past any question or warning" {
  set_time_limit(120s)
  tab = open_tab("/")
  playing.pencil_in(tab, secret)
  for label in ["File this formula", "Release week 1", "Release the single"] {
    for control in [label, "Puzzle 1"] {
      for is_held in [false, true] {
        before = save_of(tab)
        tab.focus(control)
        press_enter_twice(tab, is_held)
        expect save_of(tab) == before
        tab.press("escape")
      }
    }

    if label == "File this formula" { make(tab, :file) }
  }
}

test "nor past a warning that only comes once the chooser is open" {
  tab = open_tab("/")
  tab.click("Puzzle 1")
  control = each("Puzzle number", "Start")
  tab.focus(control)

  // Another tab begins a game, which this one hears of either at once or at the first press.
  // Hearing doesn't take the focus from a field, where the warning then shows before any press.
  begun = Save { published: [did(4, 4, 4)] }
  store(tab, begun, is_heard: control == "Start" and each(false, true))
  press_enter_twice(tab, each(false, true))
  expect save_of(tab) == begun and tab.is_visible("The game that you're playing will be lost.")
}

fn set_aside_text(tab: BrowserTab) -> Text? { tab.stored(:local, "{save_key}.unread") }

test "a save that can't be read is owned up to until the first move, and its text is kept" {
  tab = open_on(`{"puzzle":57,`)
  expect tab.is_visible("Puzzle 1") and tab.is_visible("Week 1 of 8")
  expect messages(tab) == [lost_save]

  tab.click("Cap sales at 6")
  expect messages(tab).is_empty()
  tab.reload()
  expect messages(tab).is_empty() and tab.is_checked("Cap sales at 6")
  expect set_aside_text(tab) == `{"puzzle":57,`
}

test "the page says that a game is fresh if, and only if, it stands in for one that was saved" {
  damaged = ["", "null", `{"puzzle":1000}`, `{"plan":{"plays":12,"sales":12,"concerts":12}}`]
  tab = open_on(none)
  expect messages(tab).is_empty()
  for save in damaged[..] + ["\{\}", `{"puzzle":57}`] {
    store_text(tab, save)
    tab.reload()
    expect messages(tab) == if damaged.has(save) { [lost_save] } else { [] }
  }

  // A tab that's open when its save is damaged still has the game.
  store_text(tab, damaged[0])
  expect tab.is_visible("Puzzle 57") and messages(tab).is_empty()
}

test "only a move ends that message, even one that changes nothing or can't be saved" {
  tab = open_on("damaged")
  tab.reload()
  for label in ["How to play", "Got it", "Puzzle 1", "Cancel"] { tab.click(label) }
  for key in ["escape", "f8", "enter", "escape"] { tab.press(key) }
  wait(10m)
  expect messages(tab) == [lost_save]

  is_full = each(false, true)
  tab.set_storage_full(is_full)
  if each(false, true) { playing.publish(tab, 1) } else { start_puzzle(tab, 1) }

  expect messages(tab).is_empty() and tab.is_visible("Puzzle 1")
  tab.reload()
  expect messages(tab).is_empty() == not is_full
  expect (if is_full { saved_text(tab) } else { set_aside_text(tab) }) == "damaged"
}

test "a double press that finds the game changed is dropped whole, as a single one is" {
  set_time_limit(120s)
  tab = open_tab("/")
  button = each("Publish week 7", "File this formula", "Release week 1", "Release the single")
  crack(tab)
  book_sales(tab, [3, 5, 6, 6, 6])
  tab.type("Radio plays in week 5", "3")
  climbing = save_of(tab)
  at_the_desk = Save { ..climbing, filed: none, campaign: none }
  on_screen = if button.starts_with("Release") { climbing } else { at_the_desk }
  store(tab, on_screen)

  newest = on_screen.differing_in(:plan)
  store(tab, newest, is_heard: false)
  tab.double_click(button)
  expect save_of(tab) == newest and messages(tab) == [dropped_move]
  wait(1s)
  tab.click(button)
  expect save_of(tab) != newest and messages(tab).is_empty()
}
