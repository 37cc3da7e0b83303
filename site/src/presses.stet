// What came just before a press, which can show that the player didn't aim it at what it landed on.

// Whether the page is still moving, as it is after a flick.
pub var is_scrolling = false

task watch_scrolling {
  loop {
    await Window.wait_for(["scroll"])
    @is_scrolling = true

    // An older browser never reports the end, so a lifted finger counts as one too.
    await Window.wait_for(["scrollend", "pointerup"])
    @is_scrolling = false
  }
}
