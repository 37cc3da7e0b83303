import ./campaign { Campaign, cost }
import ./figures { silence }
import ./helpers { did, sample_formula }
import ./plan { even_plan }
import ./puzzle { PuzzleNumber, deal }

test "a week's chart has every song that's out, with the figures that we paid for" {
  puzzle = deal(1)
  var trial = Trial(puzzle.secret, puzzle.spring)
  for plan in [did(12, 0, 0), did(0, 0, 0), did(1, 2, 3)] { trial.publish(plan) }

  expect trial.notebook.first_charts.map(chart => chart.entries.size) == [4, 5, 6]
  ours = trial.notebook.first_charts[2].entries.filter(entry => entry.song.is_ours)
  expect ours.map(entry => entry.earlier + [entry.figures])
    == [[did(12, 0, 0), silence, did(1, 2, 3)]]
}

test "the run ends after eight weeks, with the secret still in the notebook" (
  number: PuzzleNumber,
) {
  puzzle = deal(number)
  var trial = Trial(puzzle.secret, puzzle.spring)
  for _ in 0..9 { trial.publish(even_plan) }

  expect trial.notebook.first_charts.size == 8 and trial.weeks_left() == 0
  expect trial.notebook.candidates.has(puzzle.secret)
}

test "filing early adds to the budget, and a dropped formula can't be filed" {
  puzzle = deal(1)
  var trial = Trial(puzzle.secret, puzzle.spring)
  for _ in 0..3 { trial.publish(even_plan) }

  climb = trial.file(puzzle.secret, puzzle.autumn) else panic("the secret is never dropped")
  expect climb.least_cost() == 28 and climb.budget == 28 + 2 + 5
  expect trial.file(sample_formula, puzzle.autumn) is none
}

test "a wrong formula's climb is priced by that formula, and judged by the secret" {
  puzzle = deal(1)
  trial = Trial(puzzle.secret, puzzle.spring)
  var filed = copy puzzle.secret
  filed.caps.sales = :uncapped
  climb = trial.file(filed, puzzle.autumn) else panic("nothing has been dropped yet")
  expect climb.least_cost() == 26

  campaign: Campaign = [did(0, 3, 0), did(0, 5, 0), did(0, 5, 0), did(0, 6, 0), did(0, 7, 0)]
  outcome = climb.outcome(campaign, puzzle.secret)
  expect outcome.secret == puzzle.secret and outcome.award() == :silver
  expect cost(outcome.cheapest) == 28
  expect outcome.charts().filter_map(chart => chart.position_of(puzzle.autumn.single))
    == [5, 4, 3, 1, 2]
}
