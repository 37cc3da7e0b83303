// The first single's charts, with a tab for each week.
import widgets/tabs
import ../game
import ../rules/chart { Song }
import ../rules/puzzle { spring_weeks }
import ./chart_table { ChartTable, ranked_lines, unranked_lines }
import ./help { Premise }
import ./runs { Runs }

pub view Charts() {
  live charts = game.trial.notebook.charts
  live weeks = List.filled_by(min(game.week, spring_weeks), at => at + 1)
  live disputed: List<Song> = match game.objection {
    some(found) if found.week == game.shown_week => [found.upper.song, found.lower.song]
    else => []
  }

  <section id="charts" class="panel charts" aria-labelledby="charts-title">
    <header>
      <h2 id="charts-title">"The weekly chart"</h2>
      <p>"Scores are secret. Ties go to the older release."</p>
    </header>
    <tabs.Tabs
      id="weeks"
      aria-label="Weeks"
      items={@weeks}
      selected={game.shown_week}
      on.select={game.show_week(value)}
    >
      view label(week) {
        if week <= @charts.size { "Wk {week}" } else { "Coming up" }
      }
    </tabs.Tabs>
    <tabs.Panel id="weeks">
      if game.shown_week <= @charts.size {
        <ChartTable
          key={game.shown_week}
          lines={ranked_lines(@charts, game.shown_week, none)}
          label="The chart for week {game.shown_week}"
          disputed={@disputed}
        />
      } else {
        <ChartTable
          lines={unranked_lines(game.rivals + [game.single])}
          label="What's booked for week {game.week}"
        />
      }
    </tabs.Panel>
    if @charts.is_empty() {
      <Premise/>
    } else {
      <Runs charts={@charts} weeks={spring_weeks} shown_week={game.shown_week}/>
    }
  </section>
}
