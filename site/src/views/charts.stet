// The first single's charts, with a tab for each week.
import widgets/tabs
import ../game
import ../rules/chart { Song }
import ../rules/puzzle { spring_weeks }
import ./chart_table { ChartTable, ranked_lines, unranked_lines }
import ./help { Premise }
import ./runs { Runs }

pub view Charts() {
  live charts = game.trial.notebook.first_charts
  live weeks = List.filled_by(min(game.week, spring_weeks), at => at + 1)
  live disputed: List<Song> = match game.objection {
    some(found) if found.week == game.shown_week => [found.upper.song, found.lower.song]
    else => []
  }

  <section id="charts" class="panel charts" aria-labelledby="charts-title">
    <header>
      <h2 id="charts-title">"The weekly chart"</h2>
      <p>"Scores are secret. Ties go to the older release."</p>
    </header>
    <tabs.Tabs
      id="weeks"
      aria-label="Weeks"
      items={@weeks}
      selected={game.shown_week}
      on.select={game.show_week(value)}
    >
      view label(week) {
        if week <= @charts.size { "Wk {week}" } else { "Coming up" }
      }
    </tabs.Tabs>
    <tabs.Panel id="weeks">
      <p class="news" role="status">{news(game.shown_week)}</p>
      if game.shown_week <= @charts.size {
        <ChartTable
          key={game.shown_week}
          is_counting_down={game.publish.running}
          lines={ranked_lines(@charts, game.shown_week, none)}
          label="The chart for week {game.shown_week}"
          disputed={@disputed}
        />
      } else {
        <ChartTable
          lines={unranked_lines(game.rivals + [game.single])}
          label="What's booked for week {game.week}"
        />
      }
    </tabs.Panel>
    if @charts.is_empty() {
      <div class="wide-only"><Premise/></div>
    } else {
      <Runs
        charts={@charts}
        weeks={spring_weeks}
        weeks_out={@charts.size}
        shown_week={game.shown_week}
      />
    }
  </section>
}

fn news(week: Int) -> Text {
  song = game.trial.season.single
  charts = game.trial.notebook.first_charts
  now = charts.get(week - 1)?.position_of(song)
    else return "Here's what everyone has booked for week {week}."
  verb = match charts.get(week - 2)?.position_of(song) {
    none => "enters at"
    some(before) if before > now => "climbs to"
    some(before) if before < now => "slips to"
    some(_) => "holds at"
  }

  lesson = match game.counts[week - 1] - game.counts[week] {
    0 => "nothing new"
    1 => "1 formula"
    dropped => "{dropped.with_commas()} formulas"
  }

  "{song.title} {verb} No. {now}. This chart rules out {lesson}."
}
