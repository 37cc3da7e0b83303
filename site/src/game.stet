// The game that's being played. It's saved after every change, and is the same in every tab.
import storage
import ./rules/campaign { Campaign }
import ./rules/figures { Amount, Channel }
import ./rules/formula { Formula }
import ./rules/guess { Mark }
import ./rules/plan { Plan }
import ./rules/progress { Progress }
import ./rules/puzzle { PuzzleNumber }
import ./rules/replay { climb_after, trial_after }

live saved = storage.slot("weekly-chart", Progress(1), on.outside_change: @picked_week = none)

// The puzzle

pub live number = @saved.value.puzzle
pub live next_number = PuzzleNumber.of(@number + 1) else 1

pub fn start(chosen: PuzzleNumber) {
  @saved.set(Progress(chosen))
  @picked_week = none
}

// The first single

// Each saved field has its own live value, so that moving a fader doesn't replay the whole game.
live published = @saved.value.published
pub live plan = @saved.value.plan
pub live trial = trial_after(@number, @published)

// These are the week that's being planned, and its songs.
pub live week = @trial.spent.size + 1
pub live single = @trial.season.single_after(@trial.spent + [@plan])
pub live rivals = if @trial.weeks_left() > 0 { @trial.season.rivals_in(@week) } else { [] }

// The chart that's on show is the latest one, unless the player has picked another.
var picked_week: Int? = none
pub live shown_week = @picked_week else max(@trial.spent.size, 1)

pub fn show_week(picked: Int) { @picked_week = picked }

pub fn book(channel: Channel, amount: Amount) { @saved.change(it => it.book(channel, amount)) }

pub fn use_plan(chosen: Plan) { @saved.change(it => it.use_plan(chosen)) }

// A week can't be taken back, so a double click mustn't spend two. The pause also lets the chart
// finish its countdown.
pub action publish() {
  skip if running

  (puzzle, next_week, booked) = (@number, @week, @plan)
  @saved.change(it => it.publish(puzzle, next_week, booked))
  @picked_week = none
  await sleep(800ms)
}

// The notebook

pub live counts = @trial.notebook.counts_by_week()
pub live guess = @saved.value.guess
pub live verdict = @guess.verdict(@trial.notebook)
pub live objection = if @verdict is :ruled_out(_, found) { found } else { none }

// This is the guess, if it's complete and the notebook hasn't dropped it.
pub live fileable = if @verdict is :possible(_) { @guess.formula() } else { none }

pub fn support(mark: Mark) -> Int { mark.support(@trial.notebook) }

pub fn pencil_in(mark: Mark) { @saved.change(it => it.pencil_in(mark)) }

pub fn erase() { @saved.change(it => it.erase()) }

pub fn file(puzzle: PuzzleNumber, formula: Formula) {
  @saved.change(it => it.file(puzzle, formula))
}

// The second single

live filed = @saved.value.filed
live released = @saved.value.released
pub live campaign = @saved.value.campaign
pub live climb = climb_after(@number, @published, @filed)
pub live outcome = if @released is some(booked) { @climb?.release(booked) } else { none }
pub live is_within_budget = @climb?.release(@campaign) is not none

pub fn book_campaign(campaign_week: Int, channel: Channel, amount: Amount) {
  @saved.change(it => it.book_campaign(campaign_week, channel, amount))
}

pub fn release(puzzle: PuzzleNumber, booked: Campaign) {
  @saved.change(it => it.release(puzzle, booked))
}
