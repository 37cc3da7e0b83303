// The second single's promises, and the odds of keeping them, in words.
import ../game
import ../rules/campaign { promise_for }

pub fn promise_text(week: Int) -> Text {
  if promise_for(week) == 1 { "Be No. 1" } else { "Be in the top {promise_for(week)}" }
}

pub fn odds_text(keeping: Int) -> Text {
  "{keeping.with_commas()} of {game.notebook.candidates.size.with_commas()}"
}
