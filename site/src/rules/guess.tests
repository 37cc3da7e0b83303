import ./chart { rank }
import ./helpers { sample_formula }
import ./plan { even_plan }
import ./puzzle { PuzzleNumber, deal }
import ./trial { Trial }

fn after_two_weeks(number: PuzzleNumber) -> Notebook {
  puzzle = deal(number)
  var trial = Trial(puzzle.secret, puzzle.spring)
  for _ in 0..2 { trial.publish(even_plan) }
  trial.notebook
}

test "a guess becomes a formula when its last blank is filled" {
  var guess = Guess {}
  guess.pencil_in(:linger(:half))
  guess.pencil_in(:linger(:three_quarters))
  guess.pencil_in(:weights(sample_formula.weights))
  guess.pencil_in(:cap(:plays, :four))
  guess.pencil_in(:cap(:concerts, :eight))
  expect guess.formula() is none and guess.marks().size == 4

  guess.pencil_in(:cap(:sales, :uncapped))
  expect guess.formula() == sample_formula
}

test "a guess with blanks is explained by the formula that lasted longest" {
  notebook = after_two_weeks(1)
  expect Guess {}.verdict(notebook) == :possible(60)
  expect Guess { linger: :half }.verdict(notebook) is :ruled_out(_, Objection { week: 2, .. })
}

test "a formula that fell in the second single's week 1 outlasted any that fell in the first's" {
  puzzle = deal(1)
  var notebook = after_two_weeks(1)
  notebook.record(:second, rank(puzzle.autumn.entries_after([even_plan]), puzzle.secret))

  // Some formulas with these weights fell in week 2, and the last 12 of them have only just gone.
  guess = Guess { weights: PerChannel { plays: 5, sales: 3, concerts: 2 } }
  expect guess.verdict(notebook) is :ruled_out(_, Objection { single: :second, week: 1, .. })
}

test "a guess is ruled out only by two songs that its example would swap" (
  number: PuzzleNumber,
  guess: Guess,
) {
  notebook = after_two_weeks(number)
  match guess.verdict(notebook) {
    :possible(count) => if guess.formula() is some(formula) {
      expect count == 1 and notebook.candidates.has(formula)
    }
    :ruled_out(example, objection) => {
      expect guess.marks().all(mark => mark.is_true_of(example))
      expect objection.lower.outranks(objection.upper, example)
    }
  }
}
