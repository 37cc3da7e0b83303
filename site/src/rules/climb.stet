// The second single's climb, which is planned with the player's formula and judged by the secret.
import ./campaign { Campaign, chart_after, charts_for, cost, promises_kept, promises_shown }
import ./chart { Chart, is_in_order }
import ./cheapest { cheapest_campaign }
import ./formula { Formula }
import ./puzzle { autumn_weeks }
import ./season { Season }

// The budget is this many bookings more than the cheapest campaign, and one more for each week that
// the first single didn't need.
pub const cushion = 2

// All that the planner knows. It's worked out from the filed formula, and has no secret in it.
pub type Climb {
  cheapest: Campaign,
  pub readonly season: Season,
  pub readonly filed: Formula,
  pub readonly weeks_saved: Size,
  pub readonly budget: Int,
}
  // By the player's formula, every promise can be kept within the budget.
  claim cost(@cheapest) <= @budget and promises_kept(@season, @cheapest, @filed) == autumn_weeks

pub fn Climb.new(season: Season, filed: Formula, weeks_saved: Size) -> Climb {
  claim result.filed == filed and result.season == season and result.weeks_saved == weeks_saved
  claim result.least_cost() == cost(cheapest_campaign(season, filed))
  claim result.budget == result.least_cost() + 2 + weeks_saved

  cheapest = cheapest_campaign(season, filed)
  budget = cost(cheapest) + cushion + weeks_saved
  Climb { cheapest, season, filed, weeks_saved, budget }
}

pub fn Climb.least_cost(self) -> Int { cost(@cheapest) }

pub fn Climb.can_afford(self, campaign: Campaign) -> Bool { cost(campaign) <= @budget }

// Everything is revealed once the second single has run. `cheapest` is by the secret.
pub data Outcome {
  secret: Formula,
  filed: Formula,
  season: Season,
  campaign: Campaign,
  cheapest: Campaign,
}

pub fn Climb.outcome(self, campaign: Campaign, secret: Formula) -> Outcome {
  claim result.secret == secret and result.campaign == campaign
  claim result.filed == @filed and result.season == @season
  claim result.cheapest == cheapest_campaign(@season, secret)

  cheapest = cheapest_campaign(@season, secret)
  Outcome { secret, filed: @filed, season: @season, campaign, cheapest }
}

pub fn Outcome.is_cracked(self) -> Bool { @filed == @secret }

// The real charts, on which the filed formula has no say.
pub fn Outcome.charts(self) -> List<Chart> {
  claim result.size == 5
  claim every at, chart in result { chart == chart_after(@season, @campaign[..at + 1], @secret) }
  claim every at, chart in result {
    is_in_order(chart, @secret)
      and is_permutation(chart.entries, @season.entries_after(@campaign[..at + 1]))
  }

  charts_for(@season, @campaign, @secret)
}

pub fn Outcome.promises_kept(self) -> Int { promises_kept(@season, @campaign, @secret) }

pub type Award = platinum | gold | silver | bargain_bin

pub fn Outcome.award(self) -> Award {
  // The award follows from the charts that the player is shown.
  claim if @charts() returns charts {
    kept = promises_shown(charts, @season.single)
    is_perfect = @filed == @secret and cost(@campaign) <= cost(@cheapest)
    match result {
      :platinum => kept == 5 and is_perfect
      :gold => kept == 5 and not is_perfect
      :silver => 3 <= kept < 5
      :bargain_bin => kept < 3
    }
  }

  award_for(@promises_kept(), @is_cracked(), cost(@campaign) <= cost(@cheapest))
}

table award_for(promises_kept: Int, is_cracked: Bool, is_cheapest: Bool) -> Award {
  5      | true | true => :platinum
  5      | _    | _    => :gold
  3 or 4 | _    | _    => :silver
  _      | _    | _    => :bargain_bin
}
