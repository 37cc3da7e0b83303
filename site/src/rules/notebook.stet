// The notebook holds the published charts, and the formulas that still fit them all.
import ./chart { Chart, Entry, is_in_order, may_be_above }
import ./formula { Formula, all_formulas }

const longest_list = 12

pub type WhichSingle = first | second

pub type Notebook {
  pub readonly first_charts: List<Chart>,
  pub readonly second_charts: List<Chart>,
  pub readonly candidates: List<Formula>,
}
  // A formula is dropped if, and only if, it would misorder two songs on a published chart of
  // either single.
  claim every formula: Formula {
    @candidates.has(formula) == (fits(formula, @first_charts) and fits(formula, @second_charts))
  }
  // Even their order depends on nothing but the charts.
  claim @candidates
    == all_formulas().filter(formula => fits(formula, @first_charts + @second_charts))

pub spec fn fits(formula: Formula, charts: [Chart]) -> Bool {
  every chart in charts { is_in_order(chart, formula) }
}

pub fn Notebook.new() -> Notebook {
  claim result.first_charts.is_empty() and result.second_charts.is_empty()

  Notebook { first_charts: [], second_charts: [], candidates: all_formulas() }
}

pub fn Notebook.charts(self, single: WhichSingle) -> read List<Chart> {
  match single {
    :first => @first_charts
    :second => @second_charts
  }
}

pub fn Notebook.record(edit self, single: WhichSingle, chart: Chart) {
  claim match single {
    :first => @first_charts == old @first_charts + [chart] and @second_charts == old @second_charts
    :second => @first_charts == old @first_charts and @second_charts == old @second_charts + [chart]
  }

  @candidates.retain(formula => chart.find_swap(formula) is none)
  match single {
    :first => @first_charts.push(chart)
    :second => @second_charts.push(chart)
  }

  proof narrowing_adds_up(
    all_formulas(),
    old @first_charts + old @second_charts,
    chart,
    @first_charts + @second_charts,
  )
}

// Dropping formulas a chart at a time leaves the same list as trying all the charts at once.
proof fn narrowing_adds_up(formulas: [Formula], before: [Chart], chart: Chart, after: [Chart]) {
  require every formula: Formula {
    fits(formula, after) == (fits(formula, before) and is_in_order(chart, formula))
  }

  claim formulas
      .filter(formula => fits(formula, before))
      .filter(formula => is_in_order(chart, formula))
    == formulas.filter(formula => fits(formula, after))

  if not formulas.is_empty() {
    narrowing_adds_up(formulas[..formulas.size - 1], before, chart, after)
  }
}

// Two songs that a formula would misorder. That single's chart of `week` had `upper` at `position`
// and `lower` just below it. Weeks and positions count from 1.
pub data Objection { single: WhichSingle, week: Int, position: Int, upper: Entry, lower: Entry }

// The two songs really were on that chart, and the formula really would swap them.
pub spec fn is_true(objection: Objection, formula: Formula, charts: [Chart]) -> Bool {
  chart = charts.get(objection.week - 1) else return false
  chart.entries.get(objection.position - 1) == objection.upper
    and chart.entries.get(objection.position) == objection.lower
    and not may_be_above(objection.upper, objection.lower, formula)
}

// Names two songs for every formula that was dropped, from the chart that dropped it.
pub fn Notebook.objection_to(self, formula: Formula) -> Objection? {
  claim (result is none) == @candidates.has(formula)
  claim if result is some(objection) { is_true(objection, formula, @charts(objection.single)) }

  if first_objection(:first, @first_charts, formula) is some(objection) { return objection }
  first_objection(:second, @second_charts, formula)
}

pub fn first_objection(single: WhichSingle, charts: [Chart], formula: Formula) -> Objection? {
  claim (result is none) == fits(formula, charts)
  claim if result is some(objection) {
    objection.single == single and is_true(objection, formula, charts)
  }

  for week, chart in charts {
    at = chart.find_swap(formula) else continue
    (upper, lower) = (chart.entries[at], chart.entries[at + 1])
    return Objection { single, week: week + 1, position: at + 1, upper, lower }
  }

  none
}

// Every formula that's left, once they're few enough to read through.
pub fn Notebook.shortlist(self) -> List<Formula> {
  claim if @candidates.size <= 12 { result == @candidates } else { result.is_empty() }

  if @candidates.size <= longest_list { @candidates } else { [] }
}

// How many charts had been published by that single's week, counting its own.
pub fn Notebook.charts_by(self, single: WhichSingle, week: Int) -> Int {
  if single == :first { week } else { @first_charts.size + week }
}

// How many formulas were left at the start, and after each chart.
pub fn Notebook.counts_by_week(self) -> List<Int> {
  var replayed = Notebook()
  var counts: List<Int> = [replayed.candidates.size]
  for single in WhichSingle.all {
    for chart in @charts(single) {
      replayed.record(single, chart)
      counts.push(replayed.candidates.size)
    }
  }

  counts
}
