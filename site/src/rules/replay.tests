import ./helpers { did, sample_formula }
import ./plan { even_plan }

test "each formula that's left would have shown the player the same, and a dropped one wouldn't" {
  (season, plans) = (deal(1).spring, [even_plan, even_plan, even_plan])
  shown = trial_after(1, plans)
  expect shown.notebook.candidates.size == 18
  for other in shown.notebook.candidates { expect public_trial(other, season, plans) == shown }
  expect public_trial(sample_formula, season, plans) != shown
}

test "once a week of the second single is out, just the formulas left would have shown the same" {
  (puzzle, plans, bookings_out) = (deal(1), [even_plan], [did(0, 3, 0)])
  shown = notebook_after(1, plans, bookings_out)
  expect shown.counts_by_week() == [6912, 1368, 18]
  for at, other in trial_after(1, plans).notebook.candidates {
    if at % 50 != 0 and not shown.candidates.has(other) { continue }
    otherwise = public_notebook(other, puzzle.spring, plans, puzzle.autumn, bookings_out)
    expect (otherwise == shown) == shown.candidates.has(other)
  }
}

test "there's no climb until a formula from the notebook is filed" {
  plans = [even_plan, even_plan, even_plan]
  expect climb_after(1, plans, none) is none
  expect climb_after(1, plans, sample_formula) is none
  expect climb_after(1, plans, deal(1).secret)?.budget == 28 + 2 + 5
}
