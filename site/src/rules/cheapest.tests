import ./campaign { cost }
import ./formula { Score }
import ./helpers { did }
import ./puzzle { PuzzleNumber, deal, last_puzzle }

test "every puzzle has a campaign that keeps all five promises" {
  set_time_limit(120s)
  for number in 1..=last_puzzle {
    puzzle = deal(number)
    found = cheapest_campaign(puzzle.autumn, puzzle.secret)
    expect promises_kept(puzzle.autumn, found, puzzle.secret) == 5
  }
}

// The least cost of each number of points that one week can earn, over all 2,197 sets of figures.
fn least_cost_by_points(formula: Formula) -> Map<Score, Int> {
  var costs = Map<Score, Int>()
  for code in 0..13 * 13 * 13 {
    figures = did(code % 13, code / 13 % 13, code / 169)
    (points, price) = (formula.score([figures]), figures.plays + figures.sales + figures.concerts)
    costs[points] = min(price, costs.get(points) else price)
  }

  costs
}

// This tries every number of points in every week, and keeps the least cost of each exact score.
// It doesn't assume that a higher score is better, or that the heaviest channel comes first.
fn least_cost_by_brute_force(season: Season, formula: Formula) -> Int? {
  options = least_cost_by_points(formula)
  var cost_by_score = Map<Score, Int>()
  cost_by_score[0] = 0
  for week, promise in [5, 4, 3, 2, 1] {
    rivals = season.rivals_in(week + 1).map(rival => (rival.score(formula), -rival.song.released))
    var next = Map<Score, Int>()
    for last_week, spent in cost_by_score {
      for points, price in options {
        (score, total) = (formula.next_score(last_week, did(0, 0, 0)) + points, spent + price)
        next[score] = min(total, next.get(score) else total)
      }
    }

    next.retain(
      (score, _) => rivals.count(rival => rival > (score, -season.single.released)) < promise
    )
    cost_by_score = next
  }

  cost_by_score.values().min()
}

test "no campaign is cheaper than the one that's found" {
  set_time_limit(120s)
  for number in 1..=last_puzzle {
    puzzle = deal(number)
    found = cheapest_campaign(puzzle.autumn, puzzle.secret)
    expect cost(found) == least_cost_by_brute_force(puzzle.autumn, puzzle.secret)
  }
}

// Any formula can be filed in week 1, and it then sets the budget.
test "no campaign is cheaper than the one that's found for a formula that isn't the secret" (
  number: PuzzleNumber,
  filed: Formula,
) {
  season = deal(number).autumn
  expect cost(cheapest_campaign(season, filed)) == least_cost_by_brute_force(season, filed)
}

// So a single that books the most of everything outscores it each week, whatever was filed.
test "in every week of every climb, each rival has a figure that's below the lowest cap" {
  for number in 1..=last_puzzle {
    for rival in deal(number).autumn.rivals {
      expect rival.figures.all(week => min(week.plays, min(week.sales, week.concerts)) < 4)
    }
  }
}
