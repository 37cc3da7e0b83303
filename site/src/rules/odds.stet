// How many of the notebook's formulas would keep the second single's promises.
import ./campaign { Campaign, position_by_the_rules, score_needed, the_score_needed_is_exact }
import ./formula { Formula }
import ./puzzle { autumn_weeks }
import ./season { Season }

// The score that each week's promise takes by one formula. No booking changes these, so they're
// worked out once, and moving a fader only has to score the single.
data Hurdles { formula: Formula, needed: List<Int> }

pub type Odds { season: Season, hurdles: List<Hurdles> }
  claim every row in @hurdles {
    row.needed.size == autumn_weeks and every at, needed in row.needed {
      score_needed(@season, at + 1, row.formula) returns _
        and needed == score_needed(@season, at + 1, row.formula)
    }
  }

pub spec fn Odds.formulas(self) -> [Formula] { @hurdles.map(row => row.formula) }

pub fn Odds.new(season: Season, formulas: [Formula]) -> Odds {
  claim result.season == season and result.formulas() == formulas

  hurdles = formulas.map(formula => Hurdles {
    formula,
    needed: List.filled_by(autumn_weeks, at => score_needed(season, at + 1, formula)),
  })

  Odds { season, hurdles }
}

// The formula would put the single in the top 5 in week 1, the top 4 in week 2, and so on.
spec fn would_keep(
  formula: Formula,
  season: Season,
  campaign: Campaign,
  first: Int,
  last: Int,
) -> Bool {
  every week in 1..=5 {
    if first <= week <= last {
      position_by_the_rules(season, campaign[..week], formula) <= 6 - week
    }
  }
}

// How many formulas would keep every promise from the first of these weeks to the last.
pub fn Odds.keeping(self, campaign: Campaign, first: Int, last: Int) -> Int {
  require 1 <= first <= last <= autumn_weeks
  claim result == @formulas().count(formula => would_keep(formula, @season, campaign, first, last))

  var count = 0
  for at, row in @hurdles {
    invariant count
      == @formulas()[..at].count(formula => would_keep(formula, @season, campaign, first, last))

    is_clear = every week in first..=last {
      row.formula.score(campaign[..week]) >= row.needed[week - 1]
    }

    prove every week in first..=last {
      (row.formula.score(campaign[..week]) >= row.needed[week - 1])
        == (position_by_the_rules(@season, campaign[..week], row.formula) <= 6 - week)
    } by {
      the_score_needed_is_exact(@season, campaign[..week], row.formula)
    }

    if is_clear { count += 1 }
  }

  count
}
