import ./helpers { did }
import ./puzzle { PuzzleNumber, deal }

test "a promise is kept exactly when the score that's needed is reached" (
  number: PuzzleNumber,
  formula: Formula,
  before: Figures,
) {
  season = deal(number).autumn
  for week in 1..=autumn_weeks {
    for code in 0..13 * 13 {
      weeks = List.filled(week - 1, before) + [did(code % 13, code / 13, 1)]
      expect (formula.score(weeks) >= score_needed(season, week, formula))
        == (position_after(season, weeks, formula) <= promise_for(week))
    }
  }
}
