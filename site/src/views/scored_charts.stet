// The second single's charts, with the scores that a formula gives.
import widgets/tabs
import ../rules/chart { Chart }
import ../rules/formula { Formula }
import ./chart_table { ChartTable, ranked_lines }
import ./runs { Runs }

pub view ScoredCharts(charts: List<Chart>, formula: Formula, title: Str, note: Str) {
  var week = 1

  <section class="panel" aria-label={title}>
    <header><h2>{title}</h2><p>{note}</p></header>
    <div class="side-by-side">
      <div>
        <tabs.Tabs
          id="scored"
          aria-label="Weeks"
          items={List.filled_by(charts.size, at => at + 1)}
          selected={@week}
          on.select={@week = value}
        >
          view label(number) { "Wk {number}" }
        </tabs.Tabs>
        <tabs.Panel id="scored">
          <ChartTable lines={ranked_lines(charts, @week, formula)} label="{title}, week {@week}"/>
        </tabs.Panel>
      </div>
      <Runs charts={charts} weeks={charts.size} shown_week={@week}/>
    </div>
  </section>
}
