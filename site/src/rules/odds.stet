// How many of the notebook's formulas would keep the second single's promises.
import ./campaign { Campaign, position_after, score_needed }
import ./formula { Formula }
import ./puzzle { autumn_weeks }
import ./season { Season }

// The score that each week's promise takes by one formula. No booking changes these, so they're
// worked out once, and moving a fader only has to score the single.
data Hurdles { formula: Formula, needed: List<Int> }

pub type Odds { season: Season, hurdles: List<Hurdles> }
  claim every row in @hurdles {
    row.needed.size == autumn_weeks
      and every at, needed in row.needed { needed == score_needed(@season, at + 1, row.formula) }
  }

pub spec fn Odds.formulas(self) -> [Formula] { @hurdles.map(row => row.formula) }

pub fn Odds.new(season: Season, formulas: [Formula]) -> Odds {
  claim result.season == season and result.formulas() == formulas

  hurdles = formulas.map(formula => Hurdles {
    formula,
    needed: List.filled_by(autumn_weeks, at => score_needed(season, at + 1, formula)),
  })

  Odds { season, hurdles }
}

spec fn would_keep(formula: Formula, season: Season, campaign: Campaign, week: Int) -> Bool {
  position_after(season, campaign[..week], formula) <= 6 - week
}

// How many formulas would keep every promise from the first of these weeks to the last.
pub fn Odds.keeping(self, campaign: Campaign, first: Int, last: Int) -> Int {
  require 1 <= first <= last <= autumn_weeks
  claim result == @formulas().count(formula => {
    every week in first..=last { would_keep(formula, @season, campaign, week) }
  })

  @hurdles.count(row => {
    every week in first..=last { row.formula.score(campaign[..week]) >= row.needed[week - 1] }
  })
}
