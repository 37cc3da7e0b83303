// The formula as the player has penciled it in so far, and what the notebook makes of it.
import ./figures { Channel, PerChannel }
import ./formula { Cap, Formula, Linger, Weights, all_formulas }
import ./notebook { Notebook, Objection, is_true }

// One answer to one of the formula's five blanks.
pub type Mark = weights(Weights) | cap(Channel, Cap) | linger(Linger)

pub fn Mark.is_true_of(self, formula: Formula) -> Bool {
  match self {
    :weights(weights) => formula.weights == weights
    :cap(channel, cap) => formula.caps.get(channel) == cap
    :linger(linger) => formula.linger == linger
  }
}

// How many of the notebook's formulas agree with the mark.
pub fn Mark.support(self, notebook: Notebook) -> Int {
  notebook.candidates.count(formula => @is_true_of(formula))
}

pub data Guess {
  weights: Weights? = none,
  caps: PerChannel<Cap?> = PerChannel { plays: none, sales: none, concerts: none },
  linger: Linger? = none,
}

// Fills in every blank.
pub fn Guess.of(formula: Formula) -> Guess {
  claim result.formula() == formula

  caps = formula.caps
  Guess {
    weights: formula.weights,
    caps: PerChannel { plays: caps.plays, sales: caps.sales, concerts: caps.concerts },
    linger: formula.linger,
  }
}

pub fn Guess.pencil_in(edit self, mark: Mark) {
  match mark {
    :weights(weights) => @weights = weights
    :cap(channel, cap) => @caps.set(channel, cap)
    :linger(linger) => @linger = linger
  }
}

// Whether the formula is one way to fill in the blanks that are left.
spec fn Guess.allows(self, formula: Formula) -> Bool {
  (@weights is none or @weights == formula.weights)
    and (@caps.plays is none or @caps.plays == formula.caps.plays)
    and (@caps.sales is none or @caps.sales == formula.caps.sales)
    and (@caps.concerts is none or @caps.concerts == formula.caps.concerts)
    and (@linger is none or @linger == formula.linger)
}

pub fn Guess.marks(self) -> List<Mark> {
  claim every formula: Formula {
    result.all(mark => mark.is_true_of(formula)) == @allows(formula)
  }

  var marks = List<Mark>()
  if @weights is some(weights) { marks.push(:weights(weights)) }
  for channel in Channel.all {
    if @caps.get(channel) is some(cap) { marks.push(:cap(channel, cap)) }
  }

  if @linger is some(linger) { marks.push(:linger(linger)) }
  marks
}

// This is none while any blank is left.
pub fn Guess.formula(self) -> Formula? {
  spec has_blank_cap = any channel: Channel { @caps.get(channel) is none }
  claim (result is none) == (@weights is none or has_blank_cap or @linger is none)
  claim if result is some(formula) { @allows(formula) }

  caps = PerChannel { plays: try @caps.plays, sales: try @caps.sales, concerts: try @caps.concerts }
  Formula { weights: try @weights, caps, linger: try @linger }
}

// If a guess with blanks is ruled out, `example` is the way to fill them that lasted longest.
pub type Verdict = possible(count: Int) | ruled_out(example: Formula, objection: Objection)

pub fn Guess.verdict(self, notebook: Notebook) -> Verdict {
  claim if result is :possible(count) {
    count == notebook.candidates.count(formula => @allows(formula)) and count > 0
  }

  // The player is never told to give up marks that could still be right.
  claim if result is :ruled_out(_, _) {
    every formula in notebook.candidates { not @allows(formula) }
  }

  claim if result is :ruled_out(example, objection) {
    @allows(example) and is_true(objection, example, notebook.charts(objection.single))
  }

  marks = @marks()
  count = notebook.candidates.count(formula => marks.all(mark => mark.is_true_of(formula)))
  if count > 0 { return :possible(count) }

  example = all_formulas()
      .filter(formula => marks.all(mark => mark.is_true_of(formula)))
      .max_by(formula => charts_to_drop(formula, notebook))
    else panic("any blanks can be filled")
  :ruled_out(example, notebook.objection_to(example) else panic("the example was dropped"))
}

fn charts_to_drop(formula: Formula, notebook: Notebook) -> Int {
  objection = notebook.objection_to(formula) else return 0
  notebook.charts_by(objection.single, objection.week)
}
