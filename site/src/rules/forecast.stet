// What the remaining formulas expect of next week. A plan makes a good experiment when they
// disagree about it, since the chart will then prove most of them wrong.
import ./chart { Entry }
import ./figures { Figures }
import ./formula { Formula }
import ./plan { Plan, weekly_budget }

// How many of the formulas would put the single at number one, at number two, and so on.
pub fn forecast(formulas: [Formula], single: Entry, rivals: [Entry]) -> List<Int> {
  claim result.size == rivals.size + 1
  claim every at, votes in result {
    votes == formulas.count(formula => single.position_among(rivals, formula) == at + 1)
  }

  var tally = List.filled(rivals.size + 1, 0)
  for formula in formulas { tally[single.position_among(rivals, formula) - 1] += 1 }
  tally
}

// What the desk makes of a forecast. It offers to find a better plan only if they `all_agree`.
pub type Advice = one_left | good_test | weak_test | all_agree

pub fn advice_on(tally: [Int]) -> Advice {
  (formulas, most) = (tally.sum(), tally.max() else 0)
  if formulas == 1 { return :one_left }
  if most * 4 <= formulas * 3 { return :good_test }
  if most < formulas { :weak_test } else { :all_agree }
}

// Trying every plan on thousands of formulas would make the page stall.
const largest_sample = 100

// Looks for the plan that the formulas disagree about most. It's none if they agree on every plan.
pub fn most_telling_plan(formulas: [Formula], single: Entry, rivals: [Entry]) -> Plan? {
  var sample = List<Formula>()
  for at in 0..formulas.size by formulas.size / largest_sample + 1 { sample.push(formulas[at]) }
  if most_divisive(sample, single, rivals) is some(plan) { return plan }

  // The sample may have left out the few formulas that disagree.
  most_divisive(formulas, single, rivals)
}

// Agreement is measured as the number of pairs of formulas that expect the same position.
fn most_divisive(formulas: [Formula], single: Entry, rivals: [Entry]) -> Plan? {
  var best: Plan? = none
  var least_agreement = formulas.size * formulas.size
  var tried = copy single
  for plan in all_plans() {
    tried.figures = plan
    tally = forecast(formulas, tried, rivals)
    agreement = tally.sum(votes => votes * votes)
    if agreement < least_agreement { (best, least_agreement) = (plan, agreement) }
  }

  best
}

fn all_plans() -> List<Plan> {
  var plans = List<Plan>()
  for plays in 0..=weekly_budget {
    for sales in 0..=weekly_budget - plays {
      for concerts in 0..=weekly_budget - plays - sales {
        plans.push(Figures { plays, sales, concerts })
      }
    }
  }

  plans
}
