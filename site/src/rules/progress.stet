// What's saved of a game: the puzzle's number and the player's choices. The charts and the notebook
// are worked out again from these, so nothing that's saved can contradict the rules.
import json { Json }
import ./campaign { Campaign, cost, no_campaign }
import ./climb { Outcome, cushion }
import ./figures { Amount, Channel, Figures }
import ./formula { Formula }
import ./guess { Guess, Mark }
import ./plan { Plan, even_plan, rebalance }
import ./puzzle { PuzzleNumber, autumn_weeks, spring_weeks }
import ./replay { climb_after, dropped_stays_dropped, notebook_after, outcome_after }

// The formula that forecast each of the second single's weeks that came out by itself. The last
// week is never here, since it ends the game.
pub type FormulasOut = List<Formula> where it.size < autumn_weeks

pub type Progress {
  pub readonly puzzle: PuzzleNumber = 1,
  pub readonly published: List<Plan> = [],
  pub readonly plan: Plan = even_plan,
  pub readonly guess: Guess = Guess {},
  pub readonly filed: Formula? = none,
  // The formula that forecasts use in place of the filed one, if the player has switched.
  pub readonly switched_to: Formula? = none,
  pub readonly campaign: Campaign = no_campaign,
  pub readonly formulas_out: FormulasOut = [],
  // The whole campaign, once its last week is out.
  pub readonly released: Campaign? = none,
  // Releasing sets this. Earlier versions didn't, so it's false in the games that they finished.
  pub readonly is_release_final: Bool = false,
}
  claim every method { takes_nothing_back(old self, self) }

// Players' saves have this key.
pub Progress is Json { formulas_out as "weeks_out" }

// A published week stays as it was. Filing ends the first single's run. A week of the second that's
// out keeps its bookings, right into the results, and its last week ends the game.
spec fn takes_nothing_back(was: Progress, now: Progress) -> Bool {
  now.puzzle == was.puzzle
    and was.published.is_prefix_of(now.published)
    and (if was.has_filed() { now.published == was.published and now.filed == was.filed })
    and was.formulas_out.is_prefix_of(now.formulas_out)
    and now.campaign[..was.formulas_out.size] == was.campaign[..was.formulas_out.size]
    and (if not was.has_released() and now.has_released() { now.released == now.campaign })
    and (if was.has_released() {
      now.released == was.released
        and now.formulas_out == was.formulas_out
        and now.switched_to == was.switched_to
        and now.campaign == was.campaign
        and now.outcome() == was.outcome()
    })
}

pub fn Progress.new(puzzle: PuzzleNumber) -> Progress { Progress { puzzle } }

// A saved formula or campaign that the rules refuse doesn't count, so the player can try again.
fn Progress.has_filed(self) -> Bool { climb_after(@puzzle, @published, @filed) is not none }

fn Progress.has_released(self) -> Bool { @outcome() is not none }

// What was booked in the second single's weeks that are out, while it's still climbing.
pub fn Progress.bookings_out(self) -> List<Figures> { @campaign[..@formulas_out.size] }

pub fn Progress.formula_in_use(self) -> Formula? {
  claim result == if @switched_to is none { @filed } else { @switched_to }

  if @switched_to is some(formula) { formula } else { @filed }
}

// The formula that forecasts a week of the second single, or that did when the week was released.
pub fn Progress.formula_for(self, week: Int) -> Formula? {
  if @formulas_out.get(week - 1) is some(formula) { formula } else { @formula_in_use() }
}

// The results, once the last week is out.
pub fn Progress.outcome(self) -> Outcome? {
  claim if @released is some(booked) and climb_after(@puzzle, @published, @filed) is some(climb) {
    real = outcome_after(@puzzle, climb, booked)
    old_budget = cost(real.cheapest) + 2 + max(8 - @published.size, 0)
    if @is_release_final or cost(booked) <= old_budget { result == real } else { result is none }
  } else {
    result is none
  }

  booked = try @released
  climb = try climb_after(@puzzle, @published, @filed)
  outcome = outcome_after(@puzzle, climb, booked)

  // An earlier version's release counts just if it did then, when the real price set the budget.
  old_budget = cost(outcome.cheapest) + cushion + climb.weeks_saved
  if @is_release_final or cost(booked) <= old_budget { outcome } else { none }
}

fn Progress.can_afford(self, campaign: Campaign) -> Bool {
  climb_after(@puzzle, @published, @filed) is some(climb) and climb.can_afford(campaign)
}

fn Progress.can_release(self) -> Bool { not @has_released() and @can_afford(@campaign) }

pub type Move =
  | start(PuzzleNumber)
  | book(Channel, Amount)
  | use_plan(Plan)
  | publish
  | pencil_in(Mark)
  | pick(Formula)
  | erase
  | use_guess(Guess)
  | file
  | switch_formula
  | book_campaign(week: Int, channel: Channel, amount: Amount)
  | release_week
  | release_the_rest

// This is the only way to change a game. `shown` is the game that the player was looking at, which
// isn't the saved one if another tab has played on. In that case this returns false.
pub fn play(edit saved: Progress, shown: Progress, move: Move) -> Bool {
  // A move never lands on a game that the player hasn't seen.
  spec is_as_shown = old saved == shown
  claim result == is_as_shown
  claim if not is_as_shown { identical(saved, old saved) }
  claim if is_as_shown and move is :start(puzzle) { saved == Progress { puzzle } }
  claim if move is not :start(_) { takes_nothing_back(old saved, saved) }

  // Each of these says what its own move does, and that no other move does that.
  spec plays_on = is_as_shown and move is not :start(_)
  claim if plays_on { publishes_by_the_rules(old saved, move, saved) }
  claim if plays_on { files_by_the_rules(old saved, move, saved) }
  claim if plays_on { switches_by_the_rules(old saved, move, saved) }
  claim if plays_on { releases_by_the_rules(old saved, move, saved) }

  // The weeks to come can still be rebooked.
  claim if is_as_shown and move is :book_campaign(week, channel, amount) {
    if week > shown.formulas_out.size and not shown.has_released() {
      saved.campaign[week - 1].get(channel) == amount
    } else {
      identical(saved, old saved)
    }
  }

  if saved != shown { return false }
  match move {
    :start(puzzle) => saved = Progress(puzzle)
    :book(channel, amount) => saved.plan = rebalance(saved.plan, channel, amount)
    :use_plan(plan) => saved.plan = plan
    :publish => saved.publish()
    :pencil_in(mark) => saved.guess.pencil_in(mark)
    :pick(formula) => saved.guess = Guess.of(formula)
    :erase => saved.guess = Guess {}
    :use_guess(guess) => saved.guess = guess
    :file => saved.file()
    :switch_formula => saved.switch_formula()
    :book_campaign(week, channel, amount) => saved.book_campaign(week, channel, amount)
    :release_week => saved.release_week()
    :release_the_rest => saved.release_the_rest()
  }

  true
}

// Publishing adds the desk's plan as a week, until there are eight or a formula has been filed.
spec fn publishes_by_the_rules(was: Progress, move: Move, now: Progress) -> Bool {
  if move != :publish {
    now.published == was.published
  } else if was.published.size < 8 and not was.has_filed() {
    now.published == was.published + [was.plan]
  } else {
    identical(now, was)
  }
}

// Filing records the penciled formula, once, if it's still in the notebook.
spec fn files_by_the_rules(was: Progress, move: Move, now: Progress) -> Bool {
  if move != :file {
    now.filed == was.filed
  } else if not was.has_filed()
      and climb_after(was.puzzle, was.published, was.guess.formula()) is not none {
    now.filed == was.guess.formula() and now.has_filed()
  } else {
    identical(now, was)
  }
}

// Switching changes nothing but the formula for the weeks to come. Pencil marks change no forecast,
// and a week is released with the one that the player had.
spec fn switches_by_the_rules(was: Progress, move: Move, now: Progress) -> Bool {
  if move != :switch_formula {
    move == :file or every week in 1..=5 { now.formula_for(week) == was.formula_for(week) }
  } else if was.has_filed()
      and not was.has_released()
      and was.guess.formula() is some(formula)
      and notebook_after(was.puzzle, was.published, was.bookings_out()).candidates.has(formula) {
    now == Progress { ..was, switched_to: formula } and every week in 1..=5 {
      now.formula_for(week)
        == if week > was.formulas_out.size { formula } else { was.formula_for(week) }
    }
  } else {
    identical(now, was)
  }
}

// Releasing puts out the next week or all the rest, and only while all five are within the budget.
spec fn releases_by_the_rules(was: Progress, move: Move, now: Progress) -> Bool {
  if move is not :release_week | :release_the_rest {
    now.formulas_out == was.formulas_out and does_not_end(was, now)
  } else if was.has_released() or not was.can_afford(was.campaign) {
    identical(now, was)
  } else if move == :release_week and was.formulas_out.size < 4 {
    now.formulas_out.size == was.formulas_out.size + 1
      and now == Progress { ..was, formulas_out: now.formulas_out }
      and does_not_end(was, now)
  } else {
    now.formulas_out == was.formulas_out
      and now.released == was.campaign
      and (if now.outcome() returns outcome { outcome?.campaign == was.campaign })
  }
}

// Whatever an old save holds, the game doesn't end until the player releases the last week.
spec fn does_not_end(was: Progress, now: Progress) -> Bool {
  (now.released is none or now.released == was.released)
    and (if not was.has_released() { not now.has_released() })
}

// The game once a move has been made in it, for claims to speak of.
pub fn after(game: Progress, move: Move) -> Progress {
  var next = game
  _ = play(edit next, game, move)
  next
}

// Once a week is out, no move changes its chart, and the results show that same chart.
pub proof fn a_week_out_stays_out(was: Progress, now: Progress) {
  require takes_nothing_back(was, now) and not was.has_released()
  claim if notebook_after(was.puzzle, was.published, was.bookings_out()) returns earlier
      and notebook_after(now.puzzle, now.published, now.bookings_out()) returns later {
    earlier.second_charts.is_prefix_of(later.second_charts)
  }

  claim if notebook_after(was.puzzle, was.published, was.bookings_out()) returns earlier
      and now.outcome() returns ending
      and ending is some(outcome)
      and outcome.charts() returns charts {
    earlier.second_charts.is_prefix_of(charts)
  }
}

fn Progress.publish(edit self) {
  claim @has_filed() == old @has_filed()

  if @published.size >= spring_weeks or @has_filed() { return }
  @published.push(@plan)
  proof if @filed is some(formula) {
    dropped_stays_dropped(@puzzle, old @published, @published, formula)
  }
}

fn Progress.file(edit self) {
  formula = @guess.formula()
  if @has_filed() or climb_after(@puzzle, @published, formula) is none { return }
  @filed = formula

  // An old save may hold a release that didn't count until now.
  @released = none
}

fn Progress.switch_formula(edit self) {
  formula = @guess.formula() else return
  if not @has_filed() or @has_released() { return }
  if notebook_after(@puzzle, @published, @bookings_out()).candidates.has(formula) {
    @switched_to = formula
  }
}

fn Progress.book_campaign(edit self, week: Int, channel: Channel, amount: Amount) {
  if week <= @formulas_out.size or @has_released() { return }
  @campaign[week - 1].set(channel, amount)
}

fn Progress.release_week(edit self) {
  if @formulas_out.size == autumn_weeks - 1 {
    @release_the_rest()
  } else if @can_release() and @formula_in_use() is some(formula) {
    @formulas_out.push(formula)
  }
}

fn Progress.release_the_rest(edit self) {
  if not @can_release() { return }
  @released = @campaign
  @is_release_final = true
}
