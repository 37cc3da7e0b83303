// What's saved of a game: the puzzle's number and the player's choices. The charts and the notebook
// are worked out again from these, so nothing that's saved can contradict the rules.
import json { Json }
import ./campaign { Campaign, cost, no_campaign }
import ./climb { Outcome, cushion }
import ./figures { Amount, Channel }
import ./formula { Formula }
import ./guess { Guess, Mark }
import ./plan { Plan, even_plan, rebalance }
import ./puzzle { PuzzleNumber, spring_weeks }
import ./replay { climb_after, dropped_stays_dropped, outcome_after }

pub type Progress {
  pub readonly puzzle: PuzzleNumber = 1,
  pub readonly published: List<Plan> = [],
  pub readonly plan: Plan = even_plan,
  pub readonly guess: Guess = Guess {},
  pub readonly filed: Formula? = none,
  pub readonly campaign: Campaign = no_campaign,
  pub readonly released: Campaign? = none,
  // Releasing sets this. Earlier versions didn't, so it's false in the games that they finished.
  pub readonly is_release_final: Bool = false,
}
  claim every method { takes_nothing_back(old self, self) }

pub Progress is Json

// A published week stays as it was. Filing ends the first single's run, and releasing ends the
// game.
spec fn takes_nothing_back(was: Progress, now: Progress) -> Bool {
  now.puzzle == was.puzzle
    and was.published.is_prefix_of(now.published)
    and (if was.has_filed() { now.published == was.published and now.filed == was.filed })
    and (if was.has_released() {
      now.released == was.released
        and now.campaign == was.campaign
        and now.outcome() == was.outcome()
    })
}

pub fn Progress.new(puzzle: PuzzleNumber) -> Progress { Progress { puzzle } }

// A saved formula or campaign that the rules refuse doesn't count, so the player can try again.
fn Progress.has_filed(self) -> Bool { climb_after(@puzzle, @published, @filed) is not none }

fn Progress.has_released(self) -> Bool { @outcome() is not none }

// The results, once the single is out.
pub fn Progress.outcome(self) -> Outcome? {
  claim if @released is some(booked) and climb_after(@puzzle, @published, @filed) is some(climb) {
    real = outcome_after(@puzzle, climb, booked)
    old_budget = cost(real.cheapest) + 2 + max(8 - @published.size, 0)
    if @is_release_final or cost(booked) <= old_budget { result == real } else { result is none }
  } else {
    result is none
  }

  booked = try @released
  climb = try climb_after(@puzzle, @published, @filed)
  outcome = outcome_after(@puzzle, climb, booked)

  // An earlier version's release counts just if it did then, when the real price set the budget.
  old_budget = cost(outcome.cheapest) + cushion + climb.weeks_saved
  if @is_release_final or cost(booked) <= old_budget { outcome } else { none }
}

fn Progress.can_afford(self, campaign: Campaign) -> Bool {
  climb_after(@puzzle, @published, @filed) is some(climb) and cost(campaign) <= climb.budget
}

pub type Move =
  | start(PuzzleNumber)
  | book(Channel, Amount)
  | use_plan(Plan)
  | publish
  | pencil_in(Mark)
  | pick(Formula)
  | erase
  | file
  | book_campaign(week: Int, channel: Channel, amount: Amount)
  | release

// This is the only way to change a game. `shown` is the game that the player was looking at, which
// isn't the saved one if another tab has played on. In that case this returns false.
pub fn play(edit saved: Progress, shown: Progress, move: Move) -> Bool {
  // A move never lands on a game that the player hasn't seen.
  spec is_as_shown = old saved == shown
  claim result == is_as_shown
  claim if not is_as_shown { identical(saved, old saved) }
  claim if move is not :start(_) { takes_nothing_back(old saved, saved) }
  claim if is_as_shown and move is :start(puzzle) { saved == Progress { puzzle } }

  // Each step that can't be taken back is only ever taken by its own move.
  claim if move is not :start(_) | :publish { saved.published == old saved.published }
  claim if move is not :start(_) | :file { saved.filed == old saved.filed }
  claim if move != :release {
    saved.released is none or saved.released == old saved.released
  }

  // Whatever an old save holds, the game doesn't end until the player releases the single.
  claim if move != :release and not old saved.has_released() { not saved.has_released() }

  claim if move == :publish {
    if is_as_shown and shown.published.size < 8 and not shown.has_filed() {
      saved.published == shown.published + [shown.plan]
    } else {
      identical(saved, old saved)
    }
  }

  claim if move == :file {
    if is_as_shown
        and not shown.has_filed()
        and climb_after(shown.puzzle, shown.published, shown.guess.formula()) is not none {
      saved.filed == shown.guess.formula() and saved.has_filed()
    } else {
      identical(saved, old saved)
    }
  }

  claim if move == :release {
    if is_as_shown and not shown.has_released() and shown.can_afford(shown.campaign) {
      saved.released == shown.campaign
        and (if saved.outcome() returns outcome { outcome?.campaign == shown.campaign })
    } else {
      identical(saved, old saved)
    }
  }

  if saved != shown { return false }
  match move {
    :start(puzzle) => saved = Progress(puzzle)
    :book(channel, amount) => saved.plan = rebalance(saved.plan, channel, amount)
    :use_plan(plan) => saved.plan = plan
    :publish => saved.publish()
    :pencil_in(mark) => saved.guess.pencil_in(mark)
    :pick(formula) => saved.guess = Guess.of(formula)
    :erase => saved.guess = Guess {}
    :file => saved.file()
    :book_campaign(week, channel, amount) => saved.book_campaign(week, channel, amount)
    :release => saved.release()
  }

  true
}

fn Progress.publish(edit self) {
  claim @has_filed() == old @has_filed()

  if @published.size >= spring_weeks or @has_filed() { return }
  @published.push(@plan)
  proof if @filed is some(formula) {
    dropped_stays_dropped(@puzzle, old @published, @published, formula)
  }
}

fn Progress.file(edit self) {
  formula = @guess.formula()
  if @has_filed() or climb_after(@puzzle, @published, formula) is none { return }
  @filed = formula

  // An old save may hold a release that didn't count until now.
  @released = none
}

fn Progress.book_campaign(edit self, week: Int, channel: Channel, amount: Amount) {
  if not @has_released() { @campaign[week - 1].set(channel, amount) }
}

fn Progress.release(edit self) {
  if @has_released() or not @can_afford(@campaign) { return }
  @released = @campaign
  @is_release_final = true
}
