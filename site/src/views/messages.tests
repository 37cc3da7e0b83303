import test_tabs { BrowserTab, css, open_tab, wait }
import ../playing { dropped_move, gamble, lost_save, messages }
import ../saves { save_of, store, store_text }

with test_tabs

// The message is wholly in the window, and doesn't cover the control.
fn is_in_view(tab: BrowserTab, width: Int, height: Int, clear_of: Str) -> Bool {
  wait(1s)
  box = tab.bounding_box(css(".toast"))
  0.0 <= box.x <= F64(width) - box.width
    and 0.0 <= box.y <= F64(height) - box.height
    and not box.overlaps(tab.bounding_box(clear_of))
}

test "the message about a lost save stays in view on any screen, and above the chooser" {
  (width, height) = each((320, 568), (640, 360), (1280, 800))
  tab = open_tab("/")
  tab.resize(width, height)
  store_text(tab, "damaged")
  expect is_in_view(tab, width, height, "Puzzle 1")
  tab.scroll_by(css("h1"), 0.0, 5000.0)
  expect is_in_view(tab, width, height, "File this formula")

  // A screen reader gets nothing from outside an open dialog.
  tab.click("Puzzle 1")
  expect is_in_view(tab, width, height, css("dialog form")) and tab.count(css("dialog .toast")) == 1
  tab.click("Cancel")
  expect messages(tab) == [lost_save]
}

test "the message about a dropped move stays in view on any screen, wherever the press was" {
  (width, height) = each((320, 568), (640, 360), (1280, 800))
  tab = open_tab("/")
  tab.resize(width, height)
  tab.click("Puzzle 1")
  store_text(tab, `{"guess":{"caps":{"sales":"six"}}}`, is_heard: false)
  tab.click("Start")
  expect messages(tab) == [dropped_move] and tab.count(css("dialog .toast")) == 1
  expect is_in_view(tab, width, height, css("dialog form"))
  tab.click("Cancel")

  gamble(tab)
  store(tab, save_of(tab).differing_in(:campaign), is_heard: false)
  tab.focus("Concerts in week 5")
  tab.press("right")
  expect messages(tab) == [dropped_move] and is_in_view(tab, width, height, "Concerts in week 5")
  expect width == 1280 or is_in_view(tab, width, height, css(".running-total"))
}
