// What came just before a press, which can show that the player didn't aim it at what it landed on.
import browser

// Presses are timed by when they were made, in milliseconds, since a busy page may get to them much
// later.
pub const double_press_time = 500.0

// How many pixels apart a double press's two halves can be.
const double_press_reach = 48.0

// The end of the latest press that may have uncovered something. That's one on a button, or on a
// dialog's backdrop.
var first_half: PointerEvent? = none

pub fn note_lift(event: PointerEvent) {
  target = browser.event_of(event.handle)?.target_element else return
  if target.matches("button, button *, dialog") { @first_half = event }
}

// Stet drops a second click by itself, but not what happens as the pointer goes down.
pub fn is_second_half(event: PointerEvent) -> Bool {
  first = @first_half else return false
  event.time_stamp - first.time_stamp <= double_press_time
    and (event.client_x - first.client_x).hypot(event.client_y - first.client_y)
      <= double_press_reach
}

// Whether the page is still moving, as it is after a flick.
pub var is_scrolling = false

task watch_scrolling {
  loop {
    await Window.wait_for(["scroll"])
    @is_scrolling = true

    // An older browser never reports the end, so a lifted finger counts as one too.
    await Window.wait_for(["scrollend", "pointerup"])
    @is_scrolling = false
  }
}
