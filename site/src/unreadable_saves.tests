// A save that can't be read opens as a fresh game, and the page says so.
import test_tabs { BrowserTab, wait }
import ./playing { lost_save, messages, publish, start_puzzle }
import ./saves { open_on, save_key, saved_text, store_text }

with test_tabs

fn set_aside_text(tab: BrowserTab) -> Text? { tab.stored(:local, "{save_key}.unread") }

test "a save that can't be read is owned up to until the first move, and its text is kept" {
  tab = open_on(`{"puzzle":57,`)
  expect tab.is_visible("Puzzle 1") and tab.is_visible("Week 1 of 8")
  expect messages(tab) == [lost_save]

  tab.click("Cap sales at 6")
  expect messages(tab).is_empty()
  tab.reload()
  expect messages(tab).is_empty() and tab.is_checked("Cap sales at 6")
  expect set_aside_text(tab) == `{"puzzle":57,`
}

test "the page says that a game is fresh if, and only if, it stands in for one that was saved" {
  damaged = ["", "null", `{"puzzle":1000}`, `{"plan":{"plays":12,"sales":12,"concerts":12}}`]
  tab = open_on(none)
  expect messages(tab).is_empty()
  for save in damaged[..] + ["\{\}", `{"puzzle":57}`] {
    store_text(tab, save)
    tab.reload()
    expect messages(tab) == if damaged.has(save) { [lost_save] } else { [] }
  }

  // A tab that's open when its save is damaged still has the game.
  store_text(tab, damaged[0])
  expect tab.is_visible("Puzzle 57") and messages(tab).is_empty()
}

test "only a move ends that message, even one that changes nothing or can't be saved" {
  tab = open_on("damaged")
  tab.reload()
  for label in ["How to play", "Got it", "Puzzle 1", "Cancel"] { tab.click(label) }
  for key in ["escape", "f8", "enter", "escape"] { tab.press(key) }
  wait(10m)
  expect messages(tab) == [lost_save]

  is_full = each(false, true)
  tab.set_storage_full(is_full)
  if each(false, true) { publish(tab, 1) } else { start_puzzle(tab, 1) }

  expect messages(tab).is_empty() and tab.is_visible("Puzzle 1")
  tab.reload()
  expect messages(tab).is_empty() == not is_full
  expect (if is_full { saved_text(tab) } else { set_aside_text(tab) }) == "damaged"
}
