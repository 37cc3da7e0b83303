// Works a game out again from its number and its moves. This is the page's only way to a puzzle, as
// package.stet enforces, and what it hands out before the last week has no secret in it.
import ./campaign { Campaign, chart_after, cost, promises_kept }
import ./cheapest { cheapest_campaign }
import ./climb { Climb, Outcome }
import ./chart { is_in_order, one_order_fits }
import ./figures { Figures }
import ./formula { Formula }
import ./notebook { Notebook }
import ./plan { Plan }
import ./puzzle { PuzzleNumber, deal, spring_weeks }
import ./season { Season }
import ./trial { Trial, notebooks_agree }

// All that the page knows of the first single's run.
pub type PublicTrial {
  pub readonly season: Season,
  pub readonly spent: List<Figures>,
  pub readonly notebook: Notebook,
}
  claim @notebook.first_charts.size == @spent.size <= spring_weeks

pub fn PublicTrial.weeks_left(self) -> Size { spring_weeks - @spent.size }

pub fn trial_after(number: PuzzleNumber, plans: [Plan]) -> PublicTrial {
  claim result == public_trial(deal(number).secret, deal(number).spring, plans)
  claim every chart in result.notebook.first_charts { is_in_order(chart, deal(number).secret) }

  // Each saved plan has its chart, with that week's songs.
  claim result.season == deal(number).spring and result.spent.size == min(plans.size, 8)
  claim every at, figures in result.spent { figures == plans[at] }
  claim every at, chart in result.notebook.first_charts {
    is_permutation(chart.entries, result.season.entries_after(result.spent[..at + 1]))
  }

  puzzle = deal(number)
  public_trial(puzzle.secret, puzzle.spring, plans)
}

pub fn climb_after(number: PuzzleNumber, plans: [Plan], filed: Formula?) -> Climb? {
  claim if filed is some(formula) {
    puzzle = deal(number)
    result == public_climb(puzzle.secret, puzzle.spring, plans, formula, puzzle.autumn)
  }

  claim if filed is some(formula) {
    (result is not none) == trial_after(number, plans).notebook.candidates.has(formula)
  } else {
    result is none
  }

  claim if result is some(climb) {
    climb.season == deal(number).autumn
      and filed == climb.filed
      and climb.weeks_saved == max(8 - plans.size, 0)
  }

  // A player who files the secret can afford to keep every promise on the real chart.
  claim if result is some(climb) and filed == deal(number).secret {
    any campaign: Campaign {
      cost(campaign) <= climb.budget
        and promises_kept(deal(number).autumn, campaign, deal(number).secret) == 5
    }
  }

  formula = try filed
  puzzle = deal(number)
  public_climb(puzzle.secret, puzzle.spring, plans, formula, puzzle.autumn)
}

// The notebook once the second single's weeks with these bookings are out. It has their real
// charts, and they're all that the page knows of that run.
pub fn notebook_after(number: PuzzleNumber, plans: [Plan], bookings_out: [Figures]) -> Notebook {
  spec dealt = deal(number)
  claim result == public_notebook(dealt.secret, dealt.spring, plans, dealt.autumn, bookings_out)
  claim if trial_after(number, plans) returns trial {
    result.first_charts == trial.notebook.first_charts
  }

  claim result.second_charts.size == bookings_out.size
  claim every at, chart in result.second_charts {
    chart == chart_after(dealt.autumn, bookings_out[..at + 1], dealt.secret)
  }

  // However the money is spent, the right answer is never lost.
  claim result.candidates.has(dealt.secret)

  puzzle = deal(number)
  public_notebook(puzzle.secret, puzzle.spring, plans, puzzle.autumn, bookings_out)
}

// This gives the secret away, so it's only for a single whose last week is out.
pub fn outcome_after(number: PuzzleNumber, climb: Climb, campaign: Campaign) -> Outcome {
  // The second single meets the same secret as the first, whatever was filed.
  claim result.secret == deal(number).secret and result.campaign == campaign
  claim result.filed == climb.filed and result.season == climb.season
  claim result.cheapest == cheapest_campaign(climb.season, deal(number).secret)

  climb.outcome(campaign, deal(number).secret)
}

fn public_trial(secret: Formula, season: Season, plans: [Plan]) -> PublicTrial {
  trial = replay(secret, season, plans)
  PublicTrial { season: trial.season, spent: trial.spent, notebook: trial.notebook }
}

fn public_climb(
  secret: Formula,
  spring: Season,
  plans: [Plan],
  filed: Formula,
  autumn: Season,
) -> Climb? {
  replay(secret, spring, plans).file(filed, autumn)
}

fn public_notebook(
  secret: Formula,
  spring: Season,
  plans: [Plan],
  autumn: Season,
  bookings_out: [Figures],
) -> Notebook {
  claim result.first_charts == replay(secret, spring, plans).notebook.first_charts
  claim result.second_charts.size == bookings_out.size
  claim every at, chart in result.second_charts {
    chart == chart_after(autumn, bookings_out[..at + 1], secret)
      and is_in_order(chart, secret)
      and is_permutation(chart.entries, autumn.entries_after(bookings_out[..at + 1]))
  }

  claim result.candidates.has(secret)

  var notebook = replay(secret, spring, plans).notebook
  for week in 1..=bookings_out.size {
    notebook.record(:second, chart_after(autumn, bookings_out[..week], secret))
  }

  notebook
}

fn replay(secret: Formula, season: Season, plans: [Plan]) -> Trial {
  claim result.is_judged_by(secret) and result.season == season
  claim result.spent.size == min(plans.size, 8)
  claim every at, figures in result.spent { figures == plans[at] }

  var trial = Trial(secret, season)
  for plan in plans { trial.publish(plan) }
  trial
}

// Only the positions tell the player anything. If any other formula that's still in the notebook
// had been the secret, the page would have been given exactly the same.
pub proof fn only_positions_tell(secret: Formula, other: Formula, season: Season, plans: [Plan]) {
  claim if public_trial(secret, season, plans) returns shown
      and public_trial(other, season, plans) returns otherwise {
    if shown.notebook.candidates.has(other) { shown == otherwise }
  }

  if replay(secret, season, plans) returns real and replay(other, season, plans) returns imagined {
    if real.notebook.candidates.has(other) { notebooks_agree(real, imagined, other) }
  }
}

// Filing tells the player nothing, and a week that's out tells only its positions. If any other
// formula that's still in the notebook had been the secret, the page would have been given exactly
// the same of both singles. With no week out, this is about the climb as it opens.
pub proof fn releasing_tells_only_positions(
  secret: Formula,
  other: Formula,
  spring: Season,
  plans: [Plan],
  filed: Formula,
  autumn: Season,
  bookings_out: [Figures],
) {
  claim if public_notebook(secret, spring, plans, autumn, bookings_out) returns notebook
      and public_notebook(other, spring, plans, autumn, bookings_out) returns other_notebook
      and public_trial(secret, spring, plans) returns trial
      and public_trial(other, spring, plans) returns other_trial
      and public_climb(secret, spring, plans, filed, autumn) returns climb
      and public_climb(other, spring, plans, filed, autumn) returns other_climb {
    if notebook.candidates.has(other) {
      notebook == other_notebook and trial == other_trial and climb == other_climb
    }
  }

  only_positions_tell(secret, other, spring, plans)

  // Each week, both charts have the same songs, and both are in the other formula's order.
  if public_notebook(secret, spring, plans, autumn, bookings_out) returns real
      and public_notebook(other, spring, plans, autumn, bookings_out) returns imagined
      and real.candidates.has(other) {
    prove every at, chart in real.second_charts { chart == imagined.second_charts[at] } by {
      prove is_permutation(chart.entries, autumn.entries_after(bookings_out[..at + 1]))
      one_order_fits(chart, imagined.second_charts[at], other)
    }
  }
}

// Another week never brings back a formula that was dropped.
pub proof fn dropped_stays_dropped(
  number: PuzzleNumber,
  plans: [Plan],
  longer: [Plan],
  formula: Formula,
) {
  require plans.is_prefix_of(longer)
  claim if trial_after(number, plans) returns earlier
      and trial_after(number, longer) returns later {
    if later.notebook.candidates.has(formula) { earlier.notebook.candidates.has(formula) }
  }

  // The earlier weeks have the same songs in the secret's order, so they have the same charts.
  if trial_after(number, plans) returns earlier and trial_after(number, longer) returns later {
    prove every at, chart in earlier.notebook.first_charts {
      chart == later.notebook.first_charts[at]
    } by {
      prove earlier.spent[..at + 1] == later.spent[..at + 1]
      prove is_permutation(chart.entries, earlier.season.entries_after(earlier.spent[..at + 1]))
      one_order_fits(chart, later.notebook.first_charts[at], deal(number).secret)
    }
  }
}
