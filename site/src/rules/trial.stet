// The first single's run, in which each week is an experiment on the chart.
import ./campaign { chart_after }
import ./chart { is_in_order, one_order_fits }
import ./climb { Climb }
import ./figures { Figures }
import ./formula { Formula }
import ./notebook { Notebook }
import ./plan { Plan }
import ./puzzle { spring_weeks }
import ./season { Season }

// The secret is private, so that whatever is given a Trial has only the charts to go on.
pub type Trial {
  secret: Formula,
  pub readonly season: Season,
  pub readonly spent: List<Figures>,
  pub readonly notebook: Notebook,
}
  // One formula orders every song on every chart.
  claim every chart in @notebook.first_charts { is_in_order(chart, @secret) }
  // So the notebook can never lose the right answer, however the money is spent.
  claim @notebook.candidates.has(@secret)
  claim @notebook.first_charts.size == @spent.size <= spring_weeks
  claim @notebook.second_charts.is_empty()
  // Each chart has that week's songs, and nothing else.
  claim every at, chart in @notebook.first_charts {
    is_permutation(chart.entries, @season.entries_after(@spent[..at + 1]))
  }

// Other modules' claims can ask this, though their code can't.
pub spec fn Trial.is_judged_by(self, formula: Formula) -> Bool { @secret == formula }

pub fn Trial.new(secret: Formula, season: Season) -> Trial {
  claim result.secret == secret and result.season == season and result.spent.is_empty()

  Trial { secret, season, spent: [], notebook: Notebook() }
}

pub fn Trial.weeks_left(self) -> Size { spring_weeks - @spent.size }

// Spends a week's budget and publishes its chart. After the last week, this does nothing.
pub fn Trial.publish(edit self, plan: Plan) {
  claim @secret == old @secret and @season == old @season

  // A chart that has been published never changes.
  claim @notebook.first_charts[..old @spent.size] == old @notebook.first_charts
  claim if old @weeks_left() == 0 {
    identical(self, old self)
  } else {
    @spent == old @spent + [plan]
  }

  // The single comes where the forecast's way of counting says that the secret would put it.
  claim if old @weeks_left() > 0 {
    @notebook.first_charts[@spent.size - 1].position_of(@season.single)
      == @season.single_after(@spent).position_among(@season.rivals_in(@spent.size), @secret)
  }

  if @weeks_left() == 0 { return }
  @spent.push(plan)
  @notebook.record(:first, chart_after(@season, @spent, @secret))
}

// Ends the experiments. The label accepts any formula that the notebook hasn't dropped.
pub fn Trial.file(self, formula: Formula, autumn: Season) -> Climb? {
  claim (result is not none) == @notebook.candidates.has(formula)
  claim if result is some(climb) { climb.filed == formula }
  claim if result is some(climb) {
    climb.season == autumn and climb.weeks_saved == 8 - @spent.size
  }

  if not @notebook.candidates.has(formula) { return none }
  Climb(autumn, formula, @weeks_left())
}

// Once one formula is left, it's the secret.
pub proof fn last_candidate_is_the_secret(trial: Trial) {
  claim if trial.notebook.candidates.size == 1 { trial.notebook.candidates[0] == trial.secret }
}

// Any formula that's still in the notebook would have made the same charts, and the same notebook.
pub proof fn notebooks_agree(real: Trial, imagined: Trial, other: Formula) {
  require real.season == imagined.season and real.spent == imagined.spent
  require real.notebook.candidates.has(other) and imagined.is_judged_by(other)
  claim real.notebook == imagined.notebook

  // Each week, both charts have the same songs, and both are in the other formula's order.
  prove every at, chart in real.notebook.first_charts {
    chart == imagined.notebook.first_charts[at]
  } by {
    prove is_permutation(chart.entries, real.season.entries_after(real.spent[..at + 1]))
    one_order_fits(chart, imagined.notebook.first_charts[at], other)
  }
}
