// What's saved of a game: the puzzle's number and the player's choices. The charts and the notebook
// are worked out again from these, so nothing that's saved can contradict the rules.
import json { Json }
import ./campaign { Campaign, cost, no_campaign }
import ./figures { Amount, Channel }
import ./formula { Formula }
import ./guess { Guess, Mark }
import ./plan { Plan, even_plan, rebalance }
import ./puzzle { PuzzleNumber, spring_weeks }
import ./replay { climb_after }

pub type Progress {
  pub readonly puzzle: PuzzleNumber = 1,
  pub readonly published: List<Plan> = [],
  pub readonly plan: Plan = even_plan,
  pub readonly guess: Guess = Guess {},
  pub readonly filed: Formula? = none,
  pub readonly campaign: Campaign = no_campaign,
  pub readonly released: Campaign? = none,
}
  claim every method { takes_nothing_back(old self, self) }

pub Progress is Json

// A published week stays as it was. Filing ends the first single's run, and releasing ends the
// game.
spec fn takes_nothing_back(was: Progress, now: Progress) -> Bool {
  now.puzzle == was.puzzle
    and was.published.is_prefix_of(now.published)
    and (if was.has_filed() { now.published == was.published and now.filed == was.filed })
    and (if was.has_released() {
      now.released == was.released and now.campaign == was.campaign
    })
}

pub fn Progress.new(puzzle: PuzzleNumber) -> Progress { Progress { puzzle } }

// A saved formula or campaign that the rules refuse doesn't count, so the player can try again.
fn Progress.has_filed(self) -> Bool { climb_after(@puzzle, @published, @filed) is not none }

fn Progress.has_released(self) -> Bool { @released is some(booked) and @can_afford(booked) }

fn Progress.can_afford(self, campaign: Campaign) -> Bool {
  climb_after(@puzzle, @published, @filed) is some(climb) and cost(campaign) <= climb.budget
}

pub fn Progress.book(edit self, channel: Channel, amount: Amount) {
  @plan = rebalance(@plan, channel, amount)
}

pub fn Progress.use_plan(edit self, plan: Plan) { @plan = plan }

pub fn Progress.pencil_in(edit self, mark: Mark) { @guess.pencil_in(mark) }

pub fn Progress.erase(edit self) { @guess = Guess {} }

pub fn Progress.book_campaign(edit self, week: Int, channel: Channel, amount: Amount) {
  if not @has_released() { @campaign[week - 1].set(channel, amount) }
}

// The next three moves can't be taken back. Each is told what the player was looking at, and does
// nothing if another tab has moved the game on from there.

pub fn Progress.publish(edit self, puzzle: PuzzleNumber, week: Int, plan: Plan) {
  spec is_as_shown = puzzle == old @puzzle and week == old @published.size + 1 and plan == old @plan
  claim if is_as_shown and week <= 8 and not old @has_filed() {
    @published == old @published + [plan]
  } else {
    identical(self, old self)
  }

  if puzzle != @puzzle or week != @published.size + 1 or plan != @plan { return }
  if week <= spring_weeks and not @has_filed() { @published.push(plan) }
}

pub fn Progress.file(edit self, puzzle: PuzzleNumber, formula: Formula) {
  spec is_as_shown = puzzle == old @puzzle and formula == old @guess.formula()
  claim if is_as_shown
      and not old @has_filed()
      and climb_after(puzzle, old @published, formula) is not none {
    @filed == formula and @has_filed()
  } else {
    identical(self, old self)
  }

  if puzzle != @puzzle or formula != @guess.formula() or @has_filed() { return }
  if climb_after(@puzzle, @published, formula) is not none { @filed = formula }
}

pub fn Progress.release(edit self, puzzle: PuzzleNumber, campaign: Campaign) {
  spec is_as_shown = puzzle == old @puzzle and campaign == old @campaign
  claim if is_as_shown and not old @has_released() and old @can_afford(campaign) {
    @released == campaign and @has_released()
  } else {
    identical(self, old self)
  }

  if puzzle != @puzzle or campaign != @campaign or @has_released() { return }
  if @can_afford(campaign) { @released = campaign }
}
