// How one week's budget is spent on the first single.
import ./figures { Amount, Channel, Figures, bookings }

pub const weekly_budget = 12

pub type Plan = Figures where bookings(it) <= weekly_budget

pub const even_plan: Plan = Figures { plays: 4, sales: 4, concerts: 4 }

// Sets one channel. If that goes over the budget, the money comes from whichever other channel has
// the most.
pub fn rebalance(plan: Plan, channel: Channel, amount: Amount) -> Plan {
  claim result.get(channel) == amount
  claim every other: Channel { other == channel or result.get(other) <= plan.get(other) }
  claim bookings(result) == min(bookings(plan) - plan.get(channel) + amount, weekly_budget)

  (first, second) = other_channels(channel)
  var figures: Figures = plan
  figures.set(channel, amount)
  while bookings(figures) > weekly_budget {
    donor = if figures.get(first) >= figures.get(second) { first } else { second }
    figures.set(donor, figures.get(donor) - 1)
  }

  figures
}

table other_channels(channel: Channel) -> (Channel, Channel) {
  :plays    => (:sales, :concerts)
  :sales    => (:plays, :concerts)
  :concerts => (:plays, :sales)
}

test "raising one channel takes from the larger of the others" {
  plan = Figures { plays: 1, sales: 8, concerts: 3 }
  expect rebalance(plan, :plays, 4) == Figures { plays: 4, sales: 5, concerts: 3 }
  expect rebalance(plan, :plays, 8) == Figures { plays: 8, sales: 2, concerts: 2 }
  expect rebalance(plan, :sales, 0) == Figures { plays: 1, sales: 0, concerts: 3 }
}
