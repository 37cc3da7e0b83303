import test_tabs { BrowserTab, css, wait }
import ../playing { book_sales, climb_week, desk, gamble, messages, open_touch_tab }
import ../saves { saved_text }

with test_tabs

const sales = "Shop sales this week"

// The middle of a track, from its top.
const middle = 15.0

// Puts a finger this share of the way along a fader, moves it by each of `moves`, and lifts it.
// Returns how far down the page has scrolled.
fn touch(tab: BrowserTab, fader: Str, along: F64, moves: [(F64, F64)]) -> F64 {
  tab.hover(fader)
  tab.scroll_by(fader, 0.0, tab.bounding_box(fader).y - 500.0)
  wait(1s)
  tab.finger_down(fader, tab.bounding_box(fader).width * along, middle)
  start = tab.bounding_box(fader)
  var x = start.width * along, y = start.y + middle
  for (right, down) in moves {
    (x, y) = (x + right, y + down)
    tab.finger_move(fader, x, y - tab.bounding_box(fader).y)
  }

  tab.finger_up()
  wait(1s)
  start.y - tab.bounding_box(fader).y
}

test "a swipe that begins on one of the climb's faders only scrolls" {
  tab = open_touch_tab(390, 844)
  gamble(tab)
  book_sales(tab, [3, 5, 5, 6, 7])
  expect touch(tab, "Concerts in week 2", 0.75, [(0.0, -200.0)]) > 100.0
  expect climb_week(tab, 2) == "0, 5, 0" and tab.texts(css(".spent")) == ["£260 of £350"]
  tab.click("Undo")
  expect messages(tab) == ["Undid shop sales in week 5"]
  expect tab.texts(css(".spent")) == ["£190 of £350"]
  tab.reload()
  expect climb_week(tab, 2) == "0, 5, 0"
}

test "at the desk, a swipe only scrolls, and a sideways drag and a tap each make one change" {
  tab = open_touch_tab(390, 844)
  expect touch(tab, sales, 0.95, [(0.0, -200.0)]) > 100.0
  expect desk(tab) == "4, 4, 4" and tab.is_disabled("Undo")

  half = tab.bounding_box(sales).width / 2.0
  _ = touch(tab, sales, 0.34, [(half - 8.0, 0.0)])
  expect desk(tab) == "1, 10, 1"
  tab.click("Undo")
  expect desk(tab) == "4, 4, 4" and tab.is_disabled("Undo")

  _ = touch(tab, sales, 0.99, [])
  expect desk(tab) == "0, 12, 0"
  tab.click("Undo")
  expect desk(tab) == "4, 4, 4" and tab.is_disabled("Undo")
}

// Each is a way to scroll: straight, slanted, barely, after a wobble, and ending sideways.
const swipes: List<List<(F64, F64)>> = [
  [(0.0, -200.0)],
  [(0.0, 200.0)],
  [(-70.0, -80.0)],
  [(80.0, 80.0)],
  [(0.0, -24.0)],
  [(12.0, 0.0), (0.0, -150.0)],
  [(0.0, -60.0), (-80.0, 0.0)],
  [(0.0, -100.0), (0.0, 100.0)],
]

test "no swipe that the browser takes for scrolling changes the game, the faders or Undo" {
  set_time_limit(120s)
  tab = open_touch_tab(390, 844)
  is_climbing = each(false, true)
  if is_climbing { gamble(tab) }
  fader = if is_climbing { "Shop sales in week 3" } else { sales }
  tab.type(fader, "6")
  (save, screen) = (saved_text(tab), tab.screen())

  // The thumb is halfway.
  for along in [0.25, 0.5, 0.7] {
    for swipe in swipes {
      _ = touch(tab, fader, along, swipe)
      expect (saved_text(tab), tab.screen()) == (save, screen)
    }
  }

  // The keys still work, and their move joins the one from before the swipes.
  tab.press_in(fader, "right")
  expect tab.value(fader) == "7"
  tab.click("Undo")
  expect tab.value(fader) == if is_climbing { "0" } else { "4" }
}

test "a finger books nothing until it lifts or goes sideways, and then the fader follows it" {
  tab = open_touch_tab(390, 844)
  length = tab.bounding_box(sales).width
  tab.finger_down(sales, length - 2.0, middle)
  wait(2s)
  expect desk(tab) == "4, 4, 4"
  tab.cancel_touch()
  expect desk(tab) == "4, 4, 4" and tab.is_disabled("Undo")

  // Once a drag has begun, it can stray from the track.
  tab.finger_down(sales, length / 3.0, middle)
  tab.finger_move(sales, 2.0, middle + 20.0)
  expect desk(tab) == "4, 0, 4"
  tab.finger_move(sales, length / 2.0, middle - 150.0)
  expect desk(tab) == "3, 6, 3"
  tab.finger_up()
  expect desk(tab) == "3, 6, 3"
}
