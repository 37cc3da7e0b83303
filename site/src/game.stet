// The game that's being played. It's saved after every change, and is the same in every tab.
import storage
import ./rules/climb { Climb, Outcome }
import ./rules/figures { Amount, Channel }
import ./rules/formula { Formula }
import ./rules/guess { Mark }
import ./rules/history { Change, History }
import ./rules/notebook { WhichSingle }
import ./rules/plan { Plan }
import ./rules/progress { Move, Progress }
import ./rules/puzzle { PuzzleNumber }
import ./rules/replay { climb_after, notebook_after, trial_after }

live saved = storage.slot("weekly-chart", Progress(1), on.outside_change: follow_other_tab())

fn follow_other_tab() {
  @picked_week = none
  @history = History()
  @undone = none
}

// The game as this tab shows it. A final move is passed this as `seen`, from before any question.
pub live shown = @saved.value

// Whether the game is a fresh one that stands in for a save that couldn't be read.
pub live is_save_lost = @saved.is_unreadable and @saved.found is none

// How many moves have been dropped since the last one that was made.
pub var dropped_moves = 0

// Returns false if another tab has changed the game. The move is then dropped, and this tab catches
// up.
fn play(seen: Progress, move: Move) -> ignorable Bool {
  is_made = save_move(seen, move)
  if is_made { @history.record(move, seen, @shown) }
  is_made
}

fn save_move(seen: Progress, move: Move) -> Bool {
  is_made = @saved.change(it => progress.play(edit it, seen, move))
  @dropped_moves = if is_made { 0 } else { @dropped_moves + 1 }
  @undone = none

  // The slot doesn't save a move that changes nothing, such as starting puzzle 1 afresh. Going by
  // way of another puzzle makes it set the unreadable text aside.
  if @saved.is_unreadable and @shown == Progress(1) {
    @saved.set(Progress(2))
    @saved.set(Progress(1))
  }

  is_made
}

// Undo

// This tab's own changes. They aren't saved.
var history = History()
pub live can_undo = not @history.changes.is_empty()

// What was taken back, if the last move was an Undo.
pub var undone: Change? = none

pub fn undo() {
  change = @history.take_latest() else return
  if save_move(@shown, change.way_back) { @undone = change }
}

// The puzzle

pub live number = @saved.value.puzzle
pub live next_number = PuzzleNumber.of(@number + 1) else 1
pub live has_begun = @shown != Progress(@number)

pub type Stage = trial | climb(Climb) | results(Outcome)

pub live stage: Stage = match (@outcome, @climb) {
  (some(outcome), _) => :results(outcome)
  (none, some(climb)) => :climb(climb)
  (none, none) => :trial
}

pub fn start(chosen: PuzzleNumber) -> ignorable Bool {
  @picked_week = none
  play(@shown, :start(chosen))
}

// The first single

// Each saved field has its own live value, so that moving a fader doesn't replay the whole game.
live published = @saved.value.published
pub live plan = @saved.value.plan
pub live trial = trial_after(@number, @published)

// These are the week that's being planned, and its songs.
pub live week = @trial.spent.size + 1
pub live single = @trial.season.single_after(@trial.spent + [@plan])
pub live rivals = if @trial.weeks_left() > 0 { @trial.season.rivals_in(@week) } else { [] }

pub fn book(channel: Channel, amount: Amount) { play(@shown, :book(channel, amount)) }

pub fn use_plan(chosen: Plan) { play(@shown, :use_plan(chosen)) }

pub fn publish(seen: Progress) -> Bool {
  @picked_week = none
  play(seen, :publish)
}

// The notebook

pub live notebook = if @bookings_out.is_empty() or @climb is none {
  @trial.notebook
} else {
  notebook_after(@number, @published, @bookings_out)
}

// The chart that's on show is the latest one, unless the player has picked another.
var picked_week: (WhichSingle, Int)? = none

live latest_week: (WhichSingle, Int) = match @notebook.second_charts.size {
  0 => (:first, max(@trial.spent.size, 1))
  count => (:second, count)
}

pub live shown_single = (@picked_week else @latest_week).0
pub live shown_week = (@picked_week else @latest_week).1

pub fn show_week(which: WhichSingle, picked: Int) { @picked_week = (which, picked) }

pub live counts = @notebook.counts_by_week()
pub live guess = @saved.value.guess
pub live verdict = @guess.verdict(@notebook)
pub live objection = if @verdict is :ruled_out(_, found) { found } else { none }

// To be filed or planned with, the guess has to be complete, and still in the notebook.
pub live is_guess_usable = @verdict is :possible(_) and @guess.formula() is not none

pub fn support(mark: Mark) -> Int { mark.support(@notebook) }

pub fn pencil_in(mark: Mark) { play(@shown, :pencil_in(mark)) }

pub fn pick(formula: Formula) { play(@shown, :pick(formula)) }

pub fn erase() { play(@shown, :erase) }

pub fn file(seen: Progress) -> Bool {
  @picked_week = none
  play(seen, :file)
}

// The second single

live filed = @saved.value.filed
pub live campaign = @saved.value.campaign
live climb = climb_after(@number, @published, @filed)
live outcome = @shown.outcome()
pub live is_over_budget = @climb is some(climb) and not climb.can_afford(@campaign)

live bookings_out = @saved.value.bookings_out()
pub live weeks_out = @bookings_out.size

pub live formula_in_use = @saved.value.formula_in_use()

pub fn formula_for(campaign_week: Int) -> Formula {
  @shown.formula_for(campaign_week) else panic("a formula has been filed")
}

pub fn switch_formula() -> Bool { play(@shown, :switch_formula) }

pub fn book_campaign(campaign_week: Int, channel: Channel, amount: Amount) {
  play(@shown, :book_campaign(campaign_week, channel, amount))
}

pub fn release_week(seen: Progress) -> Bool {
  @picked_week = none
  play(seen, :release_week)
}

pub fn release_the_rest(seen: Progress) -> Bool { play(seen, :release_the_rest) }
