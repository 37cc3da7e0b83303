import ./chart { rank }
import ./formula { all_formulas }
import ./helpers { did }
import ./puzzle { PuzzleNumber, deal }

// This ranks each week's whole chart by each formula, and reads the single's position off it.
fn keeping_by_charts(season: Season, formulas: [Formula], campaign: Campaign, weeks: [Int]) -> Int {
  formulas.count(formula => weeks.all(week => {
    chart = rank(season.entries_after(campaign[..week]), formula)
    chart.entries[..[5, 4, 3, 2, 1][week - 1]].any(entry => entry.song.is_ours)
  }))
}

test "the odds are those that ranking every chart gives" (
  number: PuzzleNumber,
  formulas: List<Formula>,
  campaign: Campaign,
) {
  season = deal(number).autumn
  odds = Odds(season, formulas)
  for week in 1..=5 {
    expect odds.keeping(campaign, week, week)
      == keeping_by_charts(season, formulas, campaign, [week])
    expect odds.keeping(campaign, week, 5)
      == keeping_by_charts(season, formulas, campaign, [1, 2, 3, 4, 5][week - 1..])
  }
}

test "the whole notebook's odds agree with the charts, for a plan that's close to the rivals'" {
  (season, formulas) = (deal(1).autumn, all_formulas())
  campaign: Campaign = [did(3, 2, 4), did(4, 2, 6), did(5, 5, 3), did(6, 6, 4), did(6, 6, 6)]
  odds = Odds(season, formulas)
  for week in 1..=5 {
    expect odds.keeping(campaign, week, week)
      == keeping_by_charts(season, formulas, campaign, [week])
  }
}
