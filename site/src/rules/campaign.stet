// The second single's campaign: five weeks of bookings, with a position promised for each.
import ./chart { Chart, rank }
import ./figures { Figures, bookings, silence }
import ./formula { Formula }
import ./puzzle { autumn_weeks }
import ./season { Season }

pub type Campaign = List<Figures> where it.size == autumn_weeks

pub const no_campaign: Campaign = List.filled(autumn_weeks, silence)

pub fn cost(campaign: [Figures]) -> Int { campaign.sum(bookings) }

// The label has promised a countdown: at least number five in the first week, and number one in the
// last.
pub fn promise_for(week: Int) -> Int { autumn_weeks + 1 - week }

// The single's position in the last of the given weeks.
pub fn position_after(season: Season, weeks: [Figures], formula: Formula) -> Int {
  season.single_after(weeks).position_among(season.rivals_in(weeks.size), formula)
}

pub fn promises_kept(season: Season, campaign: Campaign, formula: Formula) -> Int {
  var kept = 0
  for week in 1..=autumn_weeks {
    if position_after(season, campaign[..week], formula) <= promise_for(week) { kept += 1 }
  }

  kept
}

pub fn charts_for(season: Season, campaign: Campaign, formula: Formula) -> List<Chart> {
  List.filled_by(autumn_weeks, at => rank(season.entries_after(campaign[..at + 1]), formula))
}

// The least that the single can score in a week and still keep its promise.
pub fn score_needed(season: Season, week: Int, formula: Formula) -> Int {
  rival = rank(season.rivals_in(week), formula).entries[promise_for(week) - 1]
  rival.score(formula) + if rival.song.released < season.single.released { 1 } else { 0 }
}
