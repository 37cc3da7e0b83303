import ./campaign { no_campaign }
import ./helpers { did, sample_formula }
import ./puzzle { deal }

// The first puzzle's cheapest campaign costs 28 bookings.
fn award(filed: Formula?, campaign: Campaign) -> Award {
  puzzle = deal(1)
  Climb(puzzle.autumn, filed else puzzle.secret, 0).outcome(campaign, puzzle.secret).award()
}

fn ending_with(plays: Int) -> Campaign {
  [did(0, 3, 0), did(0, 5, 0), did(0, 5, 0), did(0, 6, 0), did(plays, 6, 0)]
}

test "platinum needs the right formula and not a penny wasted" {
  expect award(none, ending_with(3)) == :platinum
  expect award(none, ending_with(4)) == :gold
  expect award(sample_formula, ending_with(3)) == :gold
}

test "silver needs three promises" {
  (first, second, third, rest) = (did(0, 3, 0), did(0, 5, 0), did(0, 5, 0), did(0, 0, 0))
  expect award(none, ending_with(2)) == :silver
  expect award(none, [first, second, third, rest, rest]) == :silver
  expect award(none, [first, second, rest, rest, rest]) == :bargain_bin
  expect award(none, no_campaign) == :bargain_bin
}
