import ./chart { rank }
import ./figures { Figures }
import ./helpers { debut, did, sample_formula }

fn radio_above_shops() -> Chart {
  Chart { entries: [debut("Radio", 2, did(1, 0, 0)), debut("Shops", 1, did(0, 1, 0))] }
}

test "a chart drops just the formulas that contradict it" {
  var notebook = Notebook()
  notebook.record(:first, radio_above_shops())

  // Radio is the newer song, so equal weights would have put it second. That leaves 16 of the 36
  // sets of weights, each with any caps and lingering.
  expect notebook.candidates.all(formula => formula.weights.plays > formula.weights.sales)
  expect notebook.counts_by_week() == [6912, 16 * 192]
}

test "an objection names the first chart that contradicts a formula" {
  (tour, radio) = (debut("Tour", 3, did(0, 0, 1)), debut("Radio", 2, did(1, 0, 0)))
  var notebook = Notebook()
  notebook.record(:first, radio_above_shops())
  expect notebook.objection_to(sample_formula) is none

  notebook.record(:first, Chart { entries: [debut("Big", 4, did(4, 4, 4)), tour, radio] })
  notebook.record(:first, Chart { entries: [tour, radio] })
  expected = Objection { single: :first, week: 2, position: 2, upper: tour, lower: radio }
  expect notebook.objection_to(sample_formula) == expected
}

test "the second single's charts drop formulas too, and its weeks count from 1 again" {
  (tour, radio) = (debut("Tour", 3, did(0, 0, 1)), debut("Radio", 2, did(1, 0, 0)))
  var notebook = Notebook()
  for _ in 0..2 { notebook.record(:first, radio_above_shops()) }
  notebook.record(:second, Chart { entries: [tour, radio] })

  // The weights that are left are 2, 1, 7 and 3, 1, 6 and 3, 2, 5 and 4, 1, 5.
  expect notebook.counts_by_week() == [6912, 16 * 192, 16 * 192, 4 * 192]
  expected = Objection { single: :second, week: 1, position: 1, upper: tour, lower: radio }
  expect notebook.objection_to(sample_formula) == expected
}

test "charts that no formula could make leave the notebook empty" {
  var notebook = Notebook()
  notebook.record(:first, Chart {
    entries: [debut("None", 1, did(0, 0, 0)), debut("Some", 2, did(1, 0, 0))],
  })

  expect notebook.candidates.is_empty()
}

test "the formulas that are left are those that rank the songs the same way" (
  secret: Formula,
  first: Figures,
  second: Figures,
  third: Figures,
) {
  entries = [
    debut("A", 3, first),
    Entry { ..debut("B", 1, second), earlier: [third] },
    debut("C", 2, third),
  ]

  chart = rank(entries, secret)
  var notebook = Notebook()
  notebook.record(:first, chart)
  expect notebook.candidates == all_formulas().filter(formula => rank(entries, formula) == chart)
}
