// Tells the presses that the player aimed from those that only landed on something.
//
// A double press can do harm in three ways, and each has one guard:
// - Its second half lands on what the first uncovered. That's `is_second_half`, for the whole page.
// - It makes a second move that can't be taken back. That's the pause in final_moves.stet.
// - It selects text on the plan's cards, with no button involved. That's
//   `stop_selecting_by_clicks`.
import browser

// Presses are timed by when they were made, in milliseconds, since a busy page may get to them much
// later.
pub const double_press_time = 500.0

// How many pixels apart a double press's two halves can be.
const double_press_reach = 48.0

// The end of the latest press that may have uncovered something. That's one on a button, or on a
// dialog's backdrop.
var first_half: PointerEvent? = none

pub fn note_lift(event: PointerEvent) {
  if is_on(event, "button, button *, dialog") { @first_half = event }
}

pub fn is_second_half(event: PointerEvent) -> Bool {
  first = @first_half else return false
  event.time_stamp - first.time_stamp <= double_press_time
    and (event.client_x - first.client_x).hypot(event.client_y - first.client_y)
      <= double_press_reach
}

// Stet drops a second click by itself, but it's the mousedown that moves a fader, takes the focus
// and selects text. A finger moves a fader without one, so Fader asks about fingers itself.
pub fn stop_second_half(mousedown: PointerEvent) {
  if is_second_half(mousedown) { mousedown.prevent_default() }
}

// A drag still selects. A fader is left its mousedown, so that it can be grabbed again at once.
pub fn stop_selecting_by_clicks(mousedown: PointerEvent) {
  if mousedown.click_count > 1 and not is_on(mousedown, ".fader, .fader *") {
    mousedown.prevent_default()
  }
}

fn is_on(event: PointerEvent, selector: Str) -> Bool {
  browser.event_of(event.handle)?.target_element?.matches(selector) else false
}

// Whether the page is still moving, as it is after a flick.
pub var is_scrolling = false

task watch_scrolling {
  loop {
    await Window.wait_for(["scroll"])
    @is_scrolling = true

    // An older browser never reports the end, so a lifted finger counts as one too.
    await Window.wait_for(["scrollend", "pointerup"])
    @is_scrolling = false
  }
}
