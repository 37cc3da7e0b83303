import ./helpers { sample_formula }
import ./plan { even_plan }
import ./puzzle { PuzzleNumber, deal }
import ./trial { Trial }

fn after_two_weeks(number: PuzzleNumber) -> Notebook {
  puzzle = deal(number)
  var trial = Trial(puzzle.secret, puzzle.spring)
  for _ in 0..2 { trial.publish(even_plan) }
  trial.notebook
}

test "a guess becomes a formula when its last blank is filled" {
  var guess = Guess {}
  guess.pencil_in(:linger(:half))
  guess.pencil_in(:linger(:three_quarters))
  guess.pencil_in(:weights(sample_formula.weights))
  guess.pencil_in(:cap(:plays, :four))
  guess.pencil_in(:cap(:concerts, :eight))
  expect guess.formula() is none and guess.marks().size == 4

  guess.pencil_in(:cap(:sales, :uncapped))
  expect guess.formula() == sample_formula
}

test "a guess with blanks is explained by the formula that lasted longest" {
  notebook = after_two_weeks(1)
  expect Guess {}.verdict(notebook) == :possible(60)
  expect Guess { linger: :half }.verdict(notebook) is :ruled_out(_, Objection { week: 2, .. })
}

test "a guess is ruled out only by two songs that its example would swap" (
  number: PuzzleNumber,
  guess: Guess,
) {
  notebook = after_two_weeks(number)
  match guess.verdict(notebook) {
    :possible(count) => if guess.formula() is some(formula) {
      expect count == 1 and notebook.candidates.has(formula)
    }
    :ruled_out(example, objection) => {
      expect guess.marks().all(mark => mark.is_true_of(example))
      expect objection.lower.outranks(objection.upper, example)
    }
  }
}
