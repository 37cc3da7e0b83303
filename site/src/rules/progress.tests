import ./chart { rank }
import ./formula { all_formulas }
import ./helpers { did, guess_of, sample_formula }
import ./puzzle { deal }

fn make(edit progress: Progress, move: Move) { _ = play(edit progress, copy progress, move) }

fn after_weeks(count: Int) -> Progress {
  var progress = Progress(1)
  for _ in 0..count { make(edit progress, :publish) }
  progress
}

fn pencil_and_file(edit progress: Progress, formula: Formula) {
  progress.guess = guess_of(formula)
  make(edit progress, :file)
}

test "a ninth week isn't saved" { expect after_weeks(9).published.size == 8 }

test "once the single is out, no move changes the game" {
  var progress = Progress(1)
  pencil_and_file(edit progress, sample_formula)
  make(edit progress, :release_the_rest)

  make(edit progress, :publish)
  pencil_and_file(edit progress, deal(1).secret)
  make(edit progress, :book_campaign(1, :sales, 3))
  expect progress.published.is_empty() and progress.filed == sample_formula
  expect progress.campaign == no_campaign and progress.released == no_campaign
}

test "the whole budget can be spent, and no more" {
  var progress = after_weeks(8)
  pencil_and_file(edit progress, deal(1).secret)

  // That's 31 bookings, and the budget is 30.
  progress.campaign = [did(0, 3, 0), did(0, 5, 0), did(0, 5, 0), did(0, 6, 0), did(6, 6, 0)]
  make(edit progress, :release_the_rest)
  expect progress.outcome() is none
  make(edit progress, :book_campaign(5, :plays, 5))
  make(edit progress, :release_the_rest)
  expect progress.outcome()?.award() == :gold
}

test "weeks come out in turn, keep their bookings, and wait while the five are over the budget" {
  var progress = after_weeks(8)
  pencil_and_file(edit progress, deal(1).secret)
  for week in 1..=5 { make(edit progress, :book_campaign(week, :sales, 6)) }
  for _ in 0..2 { make(edit progress, :release_week) }

  // That would be 31 bookings, and the budget is 30.
  for week in [2, 5] { make(edit progress, :book_campaign(week, :plays, 1)) }
  for move in [Move.release_week, :release_the_rest] { make(edit progress, move) }
  expect progress.bookings_out() == [did(0, 6, 0), did(0, 6, 0)] and progress.outcome() is none

  make(edit progress, :book_campaign(3, :sales, 5))
  for _ in 0..2 { make(edit progress, :release_week) }
  expect progress.bookings_out().size == 4 and progress.outcome() is none
  make(edit progress, :release_week)
  expect progress.outcome()?.campaign
    == [did(0, 6, 0), did(0, 6, 0), did(0, 5, 0), did(0, 6, 0), did(1, 6, 0)]
}

test "a switch needs a formula that both singles' charts allow, and leaves the filed one alone" {
  var progress = after_weeks(1)
  filed = Formula { ..deal(1).secret, linger: :half }
  progress.guess = guess_of(filed)
  make(edit progress, :switch_formula)
  expect progress.formula_in_use() is none

  make(edit progress, :file)
  for _ in 0..2 { make(edit progress, :release_week) }
  for formula in [deal(1).secret, filed, sample_formula] {
    make(edit progress, :pick(formula))
    make(edit progress, :switch_formula)
    expect progress.formula_in_use() == deal(1).secret and progress.filed == filed
  }

  make(edit progress, :release_the_rest)
  expect progress.formula_for(2) == filed and progress.formula_for(3) == deal(1).secret
}

test "no week comes out before a formula is filed" {
  var progress = after_weeks(1)
  make(edit progress, :release_week)
  expect progress == after_weeks(1)
}

// A frozen tab could once publish a chart that dropped the filed formula, so such saves may exist.
test "a save whose formula has been dropped can file another" {
  saved = json.encode(Progress { ..after_weeks(3), filed: sample_formula })
  var progress = json.decode<Progress>(saved)
  expect progress.filed == sample_formula and not progress.has_filed()
  pencil_and_file(edit progress, deal(1).secret)
  expect progress.filed == deal(1).secret and progress.has_filed()
}

type Week = Int where 1 <= it <= 5
type Step = rebook(Week, Channel, Amount) | next_week | plan_with(u16)
type Steps = List<Step> where it.size <= 10

// The formulas that rank every week that's out just as the secret does.
fn fitting(number: PuzzleNumber, out: [Figures]) -> List<Formula> {
  puzzle = deal(number)
  var left = all_formulas()
  for week in 1..=out.size {
    entries = puzzle.autumn.entries_after(out[..week])
    real = rank(entries, puzzle.secret)
    left.retain(formula => rank(entries, formula) == real)
  }

  left
}

test "a climb follows a plain model, and ends the same in turn as all at once" (
  number: PuzzleNumber,
  filed: Formula,
  steps: Steps,
) {
  set_time_limit(120s)
  var progress = Progress(number)
  pencil_and_file(edit progress, filed)
  budget = climb_after(number, [], filed)?.budget else panic("nothing has been dropped")

  var booked = no_campaign, in_use = copy filed, forecasts = List<Formula>()
  var left = all_formulas()
  for step in steps {
    if forecasts.size == 5 { break }
    match step {
      :rebook(week, channel, amount) => {
        make(edit progress, :book_campaign(week, channel, amount))
        if week > forecasts.size { booked[week - 1].set(channel, amount) }
      }
      :next_week => {
        make(edit progress, :release_week)
        if cost(booked) <= budget { forecasts.push(in_use) }
        left = fitting(number, booked[..forecasts.size])
      }
      :plan_with(choice) => {
        formula = if choice % 3 == 0 { filed } else { left[Int(choice) % left.size] }
        for move in [Move.pick(formula), :switch_formula] { make(edit progress, move) }
        if left.has(formula) { in_use = formula }
      }
    }

    expect progress.campaign == booked and progress.formula_in_use() == in_use
    expect (progress.outcome() is not none) == (forecasts.size == 5)
  }

  if forecasts.size < 5 {
    expect notebook_after(number, [], progress.bookings_out()).candidates == left
  }

  var in_turn = copy progress
  for _ in forecasts.size..5 { make(edit in_turn, :release_week) }
  make(edit progress, :release_the_rest)
  expect progress.outcome() == in_turn.outcome()
  expect (progress.outcome() is not none) == (cost(booked) <= budget)
  for week in 1..=5 {
    forecast = forecasts.get(week - 1) else in_use
    expect progress.formula_for(week) == forecast and in_turn.formula_for(week) == forecast
  }
}
