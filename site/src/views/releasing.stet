// The two ways to release the second single, and the questions that they ask first.
import widgets/dialog
import ../game
import ../presses
import ../rules/puzzle { autumn_weeks }

// Each week has a button of its own, which goes once it's pressed. So a second Enter finds the
// focus on the news.
pub view ReleaseWeek(week: Int, forecast: Int, is_kept: Bool) {
  <button
    class="primary"
    disabled={game.is_over_budget}
    on.click={release_week(week, forecast, is_kept, event.time_stamp)}
  >
    "Release week {week}"
  </button>
}

action release_week(week: Int, forecast: Int, is_kept: Bool, pressed_at: F64) {
  skip if running

  // Another tab may play on while the player is being asked.
  seen = game.shown
  if not is_kept {
    detail =
      "Your forecast is No. {forecast}, which breaks this week's promise. Once a week is out, "
        + "its bookings are final."
    if not await dialog.confirm("Release week {week} anyway?", detail, accept: "Release it") {
      return
    }
  } else if presses.is_too_soon(pressed_at) {
    return
  }

  is_still_climbing = game.release_week(seen) and week < autumn_weeks
  Window.focus(if is_still_climbing { "news-{week}" } else { "stage-title" })
}

// `are_kept` has the forecast for each promise that's still to come.
pub view ReleaseTheRest(are_kept: [Bool]) {
  <div class="rest">
    <button
      class="big"
      disabled={game.is_over_budget}
      on.click={release_the_rest(are_kept.has(false), event.time_stamp)}
    >
      "Release the single"
    </button>
    <small>"This releases {the_rest_text()}, and ends the game."</small>
  </div>
}

action release_the_rest(is_breaking_a_promise: Bool, pressed_at: F64) {
  skip if running

  seen = game.shown
  if is_breaking_a_promise {
    detail = "By your forecast, this plan breaks a promise that's still to come. This releases "
      + "{the_rest_text()}, with no chance to rebook."
    if not await dialog.confirm("Release it anyway?", detail, accept: "Release it") { return }
  } else if presses.is_too_soon(pressed_at) {
    return
  }

  game.release_the_rest(seen)
  Window.focus("stage-title")
}

fn the_rest_text() -> Text {
  match game.weeks_out {
    0 => "all five weeks at once"
    3 => "weeks 4 and 5 at once"
    4 => "week 5"
    out => "weeks {out + 1} to 5 at once"
  }
}
