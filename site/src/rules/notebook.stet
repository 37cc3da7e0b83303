// The notebook holds the published charts, and the formulas that still fit them all.
import ./chart { Chart, Entry, is_in_order, may_be_above }
import ./formula { Formula, all_formulas }

const longest_list = 12

pub type Notebook { pub readonly charts: List<Chart>, pub readonly candidates: List<Formula> }
  // A formula is dropped if, and only if, it would misorder two songs on a published chart.
  claim every formula: Formula { @candidates.has(formula) == fits(formula, @charts) }
  // Even their order depends on nothing but the charts.
  claim @candidates == all_formulas().filter(formula => fits(formula, @charts))

pub spec fn fits(formula: Formula, charts: [Chart]) -> Bool {
  every chart in charts { is_in_order(chart, formula) }
}

pub fn Notebook.new() -> Notebook {
  claim result.charts.is_empty()

  Notebook { charts: [], candidates: all_formulas() }
}

pub fn Notebook.record(edit self, chart: Chart) {
  claim @charts == old @charts + [chart]

  proof narrowing_adds_up(all_formulas(), @charts, chart)
  @candidates.retain(formula => chart.find_swap(formula) is none)
  @charts.push(chart)
}

// Dropping formulas a chart at a time leaves the same list as trying all the charts at once.
proof fn narrowing_adds_up(formulas: [Formula], charts: [Chart], chart: Chart) {
  claim formulas
      .filter(formula => fits(formula, charts))
      .filter(formula => is_in_order(chart, formula))
    == formulas.filter(formula => fits(formula, charts + [chart]))

  if not formulas.is_empty() {
    narrowing_adds_up(formulas[..formulas.size - 1], charts, chart)
  }
}

// Two songs that a formula would misorder. The chart of `week` had `upper` at `position` and
// `lower` just below it. Weeks and positions count from 1.
pub data Objection { week: Int, position: Int, upper: Entry, lower: Entry }

// The two songs really were on that chart, and the formula really would swap them.
pub spec fn is_true(objection: Objection, formula: Formula, charts: [Chart]) -> Bool {
  chart = charts.get(objection.week - 1) else return false
  chart.entries.get(objection.position - 1) == objection.upper
    and chart.entries.get(objection.position) == objection.lower
    and not may_be_above(objection.upper, objection.lower, formula)
}

// Names two songs for every formula that was dropped, from the chart that dropped it.
pub fn Notebook.objection_to(self, formula: Formula) -> Objection? {
  claim (result is none) == @candidates.has(formula)
  claim if result is some(objection) { is_true(objection, formula, @charts) }

  first_objection(@charts, formula)
}

pub fn first_objection(charts: [Chart], formula: Formula) -> Objection? {
  claim (result is none) == fits(formula, charts)
  claim if result is some(objection) { is_true(objection, formula, charts) }

  for week, chart in charts {
    at = chart.find_swap(formula) else continue
    (upper, lower) = (chart.entries[at], chart.entries[at + 1])
    return Objection { week: week + 1, position: at + 1, upper, lower }
  }

  none
}

// Every formula that's left, once they're few enough to read through.
pub fn Notebook.shortlist(self) -> List<Formula> {
  claim if @candidates.size <= 12 { result == @candidates } else { result.is_empty() }

  if @candidates.size <= longest_list { @candidates } else { [] }
}

// How many formulas were left at the start, and after each chart.
pub fn Notebook.counts_by_week(self) -> List<Int> {
  var replayed = Notebook()
  var counts: List<Int> = [replayed.candidates.size]
  for chart in @charts {
    replayed.record(chart)
    counts.push(replayed.candidates.size)
  }

  counts
}
