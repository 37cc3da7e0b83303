// The second single's campaign: five weeks of bookings, with a position promised for each.
import ./chart { Chart, Song, counting_gives_the_position, is_in_order, rank }
import ./figures { Figures, bookings, silence }
import ./formula { Formula, score_by_the_rules }
import ./puzzle { autumn_weeks }
import ./season { Season }

pub type Campaign = List<Figures> where it.size == autumn_weeks

pub const no_campaign: Campaign = List.filled(autumn_weeks, silence)

pub fn cost(campaign: [Figures]) -> Int { campaign.sum(bookings) }

// The label has promised a countdown: at least number five in the first week, and number one in the
// last.
pub fn promise_for(week: Int) -> Int { autumn_weeks + 1 - week }

// The chart for the last of the given weeks.
pub fn chart_after(season: Season, weeks: [Figures], formula: Formula) -> Chart {
  claim is_in_order(result, formula) and is_permutation(result.entries, season.entries_after(weeks))
  claim result.position_of(season.single) == position_after(season, weeks, formula)

  chart = rank(season.entries_after(weeks), formula)
  proof counting_gives_the_position(
    chart,
    season.single_after(weeks),
    season.rivals_in(weeks.size),
    formula,
  )
  chart
}

// The single comes below each rival that's out and has a higher score, or the same and is older.
pub spec fn position_by_the_rules(season: Season, weeks: [Figures], formula: Formula) -> Int {
  ours = score_by_the_rules(formula, weeks)
  1 + season.rivals.filter(rival => rival.debut <= weeks.size).count(rival => {
    theirs = score_by_the_rules(
      formula,
      rival.figures[..(weeks.size - rival.debut + 1).clamp(0, rival.figures.size)],
    )
    theirs > ours or (theirs == ours and rival.song.released < season.single.released)
  })
}

// The single's position in the last of the given weeks.
pub fn position_after(season: Season, weeks: [Figures], formula: Formula) -> Int {
  claim result == position_by_the_rules(season, weeks, formula)

  season.single_after(weeks).position_among(season.rivals_in(weeks.size), formula)
}

// The promises as the player would check them, by reading the charts: top 5, 4, 3, 2 and 1.
pub spec fn promises_shown(charts: [Chart], single: Song) -> Int {
  range_list(0, 5).count(at => is_in_top(5 - at, charts[at], single))
}

pub spec fn is_in_top(places: Int, chart: Chart, song: Song) -> Bool {
  chart.position_of(song) is some(position) and position <= places
}

pub fn promises_kept(season: Season, campaign: Campaign, formula: Formula) -> Int {
  claim if charts_for(season, campaign, formula) returns charts {
    result == promises_shown(charts, season.single)
  }

  var kept = 0
  for week in 1..=autumn_weeks {
    invariant if charts_for(season, campaign, formula) returns charts {
      kept == range_list(0, week - 1).count(at => is_in_top(5 - at, charts[at], season.single))
    }

    if position_after(season, campaign[..week], formula) <= promise_for(week) { kept += 1 }
  }

  kept
}

pub fn charts_for(season: Season, campaign: Campaign, formula: Formula) -> List<Chart> {
  claim result.size == autumn_weeks
  claim every at, chart in result { chart == chart_after(season, campaign[..at + 1], formula) }
  claim every at, chart in result {
    is_in_order(chart, formula)
      and is_permutation(chart.entries, season.entries_after(campaign[..at + 1]))
  }

  claim every at, chart in result {
    chart.position_of(season.single) == position_after(season, campaign[..at + 1], formula)
  }

  List.filled_by(autumn_weeks, at => chart_after(season, campaign[..at + 1], formula))
}

// What the planner shows: the real charts of the weeks that are out, and then the formula's
// forecast.
pub fn expected_charts(
  out: [Chart],
  season: Season,
  campaign: Campaign,
  formula: Formula,
) -> List<Chart> {
  require out.size <= autumn_weeks
  claim result.size == autumn_weeks
  claim every at, chart in result {
    chart == if at < out.size { out[at] } else { chart_after(season, campaign[..at + 1], formula) }
  }

  out + charts_for(season, campaign, formula)[out.size..]
}

pub fn keeps_promise(chart: Chart, single: Song, week: Int) -> Bool {
  claim result == is_in_top(6 - week, chart, single)

  chart.position_of(single) is some(position) and position <= promise_for(week)
}

// The least that the single can score in a week and still keep its promise.
pub fn score_needed(season: Season, week: Int, formula: Formula) -> Int {
  rival = rank(season.rivals_in(week), formula).entries[promise_for(week) - 1]
  rival.score(formula) + if rival.song.released < season.single.released { 1 } else { 0 }
}

// A promise is kept if, and only if, the single reaches that score.
pub proof fn the_score_needed_is_exact(season: Season, weeks: [Figures], formula: Formula) {
  require 1 <= weeks.size <= autumn_weeks
  claim if score_needed(season, weeks.size, formula) returns needed {
    (formula.score(weeks) >= needed)
      == (position_by_the_rules(season, weeks, formula) <= 6 - weeks.size)
  }

  // The rivals that outrank the single come first on their own chart.
  if score_needed(season, weeks.size, formula) returns needed {
    (single, rivals) = (season.single_after(weeks), season.rivals_in(weeks.size))
    (ranked, places) = (rank(rivals, formula).entries, 6 - weeks.size)
    prove position_after(season, weeks, formula) == position_by_the_rules(season, weeks, formula)
    prove single.score(formula) == formula.score(weeks)
    prove ranked[places - 1].outranks(single, formula) == (formula.score(weeks) < needed)
    if ranked[places - 1].outranks(single, formula) {
      prove every rival in ranked[..places] { rival.outranks(single, formula) }
      prove ranked[..places].count(rival => rival.outranks(single, formula)) == places
      prove ranked.count(rival => rival.outranks(single, formula)) >= places
    } else {
      prove every rival in ranked[places - 1..] { not rival.outranks(single, formula) }
      prove ranked[places - 1..].count(rival => rival.outranks(single, formula)) == 0
      prove ranked.count(rival => rival.outranks(single, formula)) < places
    }
  }
}
