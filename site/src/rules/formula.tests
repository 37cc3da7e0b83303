import ./helpers { did, sample_formula }

test "each figure is capped and then weighted" {
  expect sample_formula.score([did(3, 2, 1)]) == 15 + 6 + 2
  expect sample_formula.score([did(12, 12, 12)]) == 20 + 36 + 16
  expect sample_formula.score([]) == 0
}

test "earlier weeks linger, rounded down each week" {
  expect sample_formula.score([did(3, 2, 1), did(0, 0, 0)]) == 17
  expect sample_formula.score([did(3, 2, 1), did(0, 0, 0), did(0, 1, 0)]) == 12 + 3
  expect Formula { ..sample_formula, linger: :half }.score([did(3, 2, 1), did(0, 0, 0)]) == 11
  expect Formula { ..sample_formula, linger: :quarter }.score([did(3, 2, 1), did(0, 0, 0)]) == 5
}

test "there are 6,912 formulas, and none is listed twice" {
  formulas = all_formulas()
  expect formulas.size == 36 * 4 * 4 * 4 * 3
  expect Set.of(formulas).size == formulas.size
}
