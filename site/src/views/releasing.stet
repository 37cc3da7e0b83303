// The two ways to release the second single, and the questions that they ask first.
import ../final_moves { Question }
import ../game

// Each week has a button of its own, which goes once it's pressed. So a second Enter finds the
// focus on the news.
pub view ReleaseWeek(week: Int, forecast: Int, is_kept: Bool) {
  live question = if is_kept { none } else { some(week_question(week, forecast)) }

  <button
    class="primary"
    disabled={game.is_over_budget}
    on.click={final_moves.file_or_release(:release_week, event.time_stamp, @question)}
  >
    "Release week {week}"
  </button>
}

fn week_question(week: Int, forecast: Int) -> Question {
  detail = "Your forecast is No. {forecast}, which breaks this week's promise. Once a week is out, "
    + "its bookings are final."
  Question { title: "Release week {week} anyway?", detail, accept: "Release it" }
}

// `are_kept` has the forecast for each promise that's still to come.
pub view ReleaseTheRest(are_kept: [Bool]) {
  live question = if are_kept.has(false) { some(the_rest_question()) } else { none }

  <div class="rest">
    <button
      class="big"
      disabled={game.is_over_budget}
      on.click={final_moves.file_or_release(:release_the_rest, event.time_stamp, @question)}
    >
      "Release the single"
    </button>
    <small>"This releases {the_rest_text()}, and ends the game."</small>
  </div>
}

fn the_rest_question() -> Question {
  detail = "By your forecast, this plan breaks a promise that's still to come. This releases "
    + "{the_rest_text()}, with no chance to rebook."
  Question { title: "Release it anyway?", detail, accept: "Release it" }
}

fn the_rest_text() -> Text {
  match game.weeks_out {
    0 => "all five weeks at once"
    3 => "weeks 4 and 5 at once"
    4 => "week 5"
    out => "weeks {out + 1} to 5 at once"
  }
}
