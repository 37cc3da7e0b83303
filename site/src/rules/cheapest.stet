// Finds the cheapest campaign that keeps every promise, which sets the second single's budget.
import ./campaign { Campaign, position_after, promise_for, promises_kept }
import ./figures { Channel, Figures, silence }
import ./formula { Formula }
import ./puzzle { autumn_weeks }
import ./season { Season }

// A higher score never hurts later on. So among the ways to reach a week for the same money, only
// the one with the highest score has to be kept.
pub fn cheapest_campaign(season: Season, formula: Formula) -> Campaign {
  claim promises_kept(season, result, formula) == autumn_weeks

  var best_by_cost = Map<Int, List<Figures>>()
  best_by_cost[0] = []
  for week in 1..=autumn_weeks { best_by_cost = extend(best_by_cost, week, season, formula) }

  least = best_by_cost.keys().min() else panic("a rival can't be beaten")
  found = Campaign.of(best_by_cost[least]) else panic("the campaign has the wrong length")
  if promises_kept(season, found, formula) != autumn_weeks { panic("the campaign falls short") }
  found
}

// Adds one week to each campaign in every worthwhile way that keeps that week's promise.
fn extend(
  best_by_cost: Map<Int, List<Figures>>,
  week: Int,
  season: Season,
  formula: Formula,
) -> Map<Int, List<Figures>> {
  options = best_buys(formula)
  var extended = Map<Int, List<Figures>>()
  for spent, earlier in best_by_cost {
    for price, figures in options {
      weeks = earlier + [figures]
      if extended.get(spent + price) is some(best) and formula.score(best) >= formula.score(weeks) {
        continue
      }

      if position_after(season, weeks, formula) <= promise_for(week) {
        extended[spent + price] = weeks
      }
    }
  }

  extended
}

// The figures that earn most for no bookings, for one, for two, and so on. They fill the heaviest
// channel up to its cap before starting on the next.
fn best_buys(formula: Formula) -> List<Figures> {
  var figures = silence
  var buys: List<Figures> = [figures]
  for channel in Channel.all.sorted_by(channel => -formula.weights.get(channel)) {
    for amount in 1..=formula.caps.get(channel).limit {
      figures.set(channel, amount)
      buys.push(figures)
    }
  }

  buys
}
