// The family of formulas that the chart's secret is drawn from, and how one scores a song.
import ./figures { Amount, Channel, Figures, PerChannel, max_amount }

// The weights have a fixed total. Otherwise doubling them all would give a second formula that no
// chart could be expected to tell from the first.
pub const total_weight = 10
pub const max_weight = total_weight - 2

pub type Weight = Int where 1 <= it <= max_weight
pub type Weights = PerChannel<Weight> where it.plays + it.sales + it.concerts == total_weight

// No song can do more than max_amount of anything, so a limit of that much never bites.
pub table Cap | limit: Amount {
  four        | 4
  six         | 6
  eight       | 8
  uncapped    | max_amount
}

// How much of last week's score a song keeps.
pub table Linger | quarters: Int | symbol: Str {
  quarter        | 1             | "¼"
  half           | 2             | "½"
  three_quarters | 3             | "¾"
}

pub data Formula { weights: Weights, caps: PerChannel<Cap>, linger: Linger }

// A week earns at most 120 points, and 120 is a quarter of 480, so no score can pass that.
pub type Score = Int where 0 <= it <= 480

// How much of one figure the chart counts.
pub fn Formula.counted(self, channel: Channel, figures: Figures) -> Amount {
  min(figures.get(channel), @caps.get(channel).limit)
}

pub fn Formula.points(self, channel: Channel, figures: Figures) -> Int {
  @weights.get(channel) * @counted(channel, figures)
}

// The division rounds down, which keeps every score a whole number.
pub fn Formula.lingering(self, last_week: Score) -> Int { last_week * @linger.quarters / 4 }

pub fn Formula.next_score(self, last_week: Score, figures: Figures) -> Score {
  claim result
    == last_week * @linger.quarters / 4
      + @weights.plays * min(figures.plays, @caps.plays.limit)
      + @weights.sales * min(figures.sales, @caps.sales.limit)
      + @weights.concerts * min(figures.concerts, @caps.concerts.limit)

  @lingering(last_week)
    + @points(:plays, figures)
    + @points(:sales, figures)
    + @points(:concerts, figures)
}

// The rule for a whole run, written apart from the code that it judges. A song starts from nothing.
// Each week it keeps a part of its score, rounded down, and adds its capped and weighted figures.
pub spec fn score_by_the_rules(formula: Formula, history: [Figures]) -> Int {
  latest = history.last() else return 0
  score_by_the_rules(formula, history[..history.size - 1]) * formula.linger.quarters / 4
    + formula.weights.plays * min(latest.plays, formula.caps.plays.limit)
    + formula.weights.sales * min(latest.sales, formula.caps.sales.limit)
    + formula.weights.concerts * min(latest.concerts, formula.caps.concerts.limit)
}

// The score in the latest week, for a song whose figures since its release are `history`.
pub fn Formula.score(self, history: [Figures]) -> Score {
  claim result == score_by_the_rules(self, history)

  var score: Score = 0
  for figures in history { score = @next_score(score, figures) }
  score
}

// Doing more, or having scored more last week, never costs a song points.
pub proof fn more_never_hurts(
  formula: Formula,
  low: Score,
  high: Score,
  less: Figures,
  more: Figures,
) {
  require low <= high
  require less.plays <= more.plays and less.sales <= more.sales and less.concerts <= more.concerts
  claim formula.next_score(low, less) <= formula.next_score(high, more)
}

pub fn all_weights() -> List<Weights> {
  claim every weights: Weights { result.has(weights) }

  var all = List<Weights>()
  for plays in 1..=max_weight {
    for sales in 1..total_weight - plays {
      all.push(PerChannel { plays, sales, concerts: total_weight - plays - sales })
    }
  }

  all
}

fn all_caps() -> List<PerChannel<Cap>> {
  claim every caps: PerChannel<Cap> { result.has(caps) }

  var all = List<PerChannel<Cap>>()
  for plays in Cap.all {
    for sales in Cap.all {
      for concerts in Cap.all { all.push(PerChannel { plays, sales, concerts }) }
    }
  }

  all
}

fn formulas_with(weights: Weights) -> List<Formula> {
  claim every formula: Formula {
    if formula.weights == weights { result.has(formula) }
  }

  var all = List<Formula>()
  choices = all_caps()
  for at, caps in choices {
    invariant every formula: Formula {
      if formula.weights == weights and choices[..at].has(formula.caps) { all.has(formula) }
    }

    for linger in Linger.all { all.push(Formula { weights, caps, linger }) }
  }

  all
}

pub fn all_formulas() -> List<Formula> {
  claim every formula: Formula { result.has(formula) }

  var all = List<Formula>()
  choices = all_weights()
  for at, weights in choices {
    invariant every formula: Formula {
      if choices[..at].has(formula.weights) { all.has(formula) }
    }

    all.append(formulas_with(weights))
  }

  all
}
