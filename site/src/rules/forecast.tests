import ./figures { PerChannel }
import ./helpers { debut, did, sample_formula }
import ./plan { even_plan }
import ./puzzle { PuzzleNumber, deal, spring_weeks }
import ./trial { Trial }

// These differ only in whether a fifth radio play counts.
const near_twins: List<Formula> = [
  sample_formula,
  Formula { ..sample_formula, caps: PerChannel { ..sample_formula.caps, plays: :six } },
]

test "each formula votes for one position" {
  rivals = [debut("Strong", 1, did(4, 9, 0)), debut("Close", 2, did(0, 7, 0))]
  expect forecast(near_twins, debut("Ours", 3, did(5, 0, 0)), rivals) == [0, 1, 1]
  expect forecast(near_twins, debut("Ours", 3, did(4, 0, 0)), rivals) == [0, 0, 2]
}

test advice_on {
  [0, 1, 0] => :one_left
  [1, 3, 0] => :good_test
  [1, 4, 0] => :weak_test
  [0, 2, 0] => :all_agree
}

test "the suggested plan separates two formulas, if any plan can" {
  (ours, rivals) = (debut("Ours", 3, did(0, 0, 0)), [debut("Close", 2, did(0, 7, 0))])
  expect most_telling_plan(near_twins, ours, rivals) == did(5, 0, 0)
  expect most_telling_plan(near_twins, ours, [debut("Huge", 2, did(12, 12, 12))]) is none
  expect most_telling_plan([sample_formula], ours, rivals) is none
}

test "one dissenter in a crowd is enough for a suggestion" {
  var crowd = List.filled(300, sample_formula)
  crowd[1] = near_twins[1]
  (ours, rivals) = (debut("Ours", 3, did(0, 0, 0)), [debut("Close", 2, did(0, 7, 0))])
  expect most_telling_plan(crowd, ours, rivals) == did(5, 0, 0)
}

test "no more formulas survive a week than voted for the position that came" (
  number: PuzzleNumber,
  first: Plan,
  second: Plan,
) {
  puzzle = deal(number)
  var trial = Trial(puzzle.secret, puzzle.spring)
  trial.publish(first)
  single = trial.season.single_after([first, second])
  tally = forecast(trial.notebook.candidates, single, trial.season.rivals_in(2))
  trial.publish(second)

  position = trial.notebook.first_charts[1].position_of(single.song) else panic("it's on the chart")
  expect 1 <= trial.notebook.candidates.size <= tally[position - 1]
}

fn formulas_left(number: PuzzleNumber, is_careful: Bool) -> Int {
  puzzle = deal(number)
  var trial = Trial(puzzle.secret, puzzle.spring)
  for week in 1..=spring_weeks {
    single = trial.season.single_after(trial.spent + [even_plan])
    rivals = trial.season.rivals_in(week)
    telling = if is_careful {
      most_telling_plan(trial.notebook.candidates, single, rivals)
    } else {
      none
    }

    trial.publish(telling else even_plan)
  }

  trial.notebook.candidates.size
}

// This keeps the game worth playing: thought has to do much better than pressing one button.
test "good experiments nearly always crack the chart, and lazy ones usually don't" {
  set_time_limit(120s)
  var careful = 0, lazy = 0
  for number in 1..=40 {
    if formulas_left(number, true) == 1 { careful += 1 }
    if formulas_left(number, false) == 1 { lazy += 1 }
  }

  expect (careful, lazy) == (37, 3)
}

// This player never moves a fader, and takes a suggestion whenever the desk offers one. As on the
// page, a plan stays on the faders for the next week.
fn formulas_left_by_following_the_desk(number: PuzzleNumber) -> Int {
  puzzle = deal(number)
  var trial = Trial(puzzle.secret, puzzle.spring), plan = even_plan
  for week in 1..=spring_weeks {
    single = trial.season.single_after(trial.spent + [plan])
    rivals = trial.season.rivals_in(week)
    if advice_on(forecast(trial.notebook.candidates, single, rivals)) == :all_agree {
      plan = most_telling_plan(trial.notebook.candidates, single, rivals) else plan
    }

    trial.publish(plan)
  }

  trial.notebook.candidates.size
}

// README.md gives this figure.
test "taking only the suggestions that the desk offers cracks 868 of the 999 puzzles" {
  set_time_limit(5m)
  var cracked = 0
  for number in 1..=999 {
    if formulas_left_by_following_the_desk(number) == 1 { cracked += 1 }
  }

  expect cracked == 868
}
