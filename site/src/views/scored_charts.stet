// The second single's charts, with the scores that a formula gives. A week that's out has no
// scores until they all are.
import widgets/tabs
import ../rules/chart { Chart }
import ../rules/formula { Formula }
import ./chart_table { ChartTable, ranked_lines }
import ./runs { Runs }

pub view ScoredCharts(
  charts: List<Chart>,
  weeks_out: Int,
  formula: Formula,
  title: Str,
  note: Str,
) {
  var week = if 0 < weeks_out < charts.size { weeks_out } else { 1 }
  live is_secret = @week <= weeks_out < charts.size
  live heading: Text = if @is_secret { "The real chart" } else { title }
  live lines = ranked_lines(charts, @week, if @is_secret { none } else { formula })

  <section class="panel" aria-label={@heading}>
    <header>
      <h2>{@heading}</h2>
      <p>
        if @is_secret { "Week {@week} is out. Its scores are secret." } else { {note} }
      </p>
    </header>
    <div class="side-by-side">
      <div>
        <tabs.Tabs
          id="scored"
          aria-label="Weeks"
          items={List.filled_by(charts.size, at => at + 1)}
          selected={@week}
          on.select={@week = value}
        >
          view label(number) { "Wk {number}" }
        </tabs.Tabs>
        <tabs.Panel id="scored">
          <ChartTable lines={@lines} label="{@heading}, week {@week}"/>
        </tabs.Panel>
      </div>
      <Runs charts={charts} weeks={charts.size} weeks_out={weeks_out} shown_week={@week}/>
    </div>
  </section>
}
