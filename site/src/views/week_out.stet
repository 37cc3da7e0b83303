// A week of the second single that's out. It shows the real order, and no formula has a say in it.
import ../rules/campaign { keeps_promise }
import ../rules/chart { Chart, Song }
import ./formula_text { figures_text }
import ./promises { promise_text }
import ./sleeve { Sleeve }

pub view WeekOut(single: Song, week: Int, chart: Chart) {
  live position = chart.position_of(single) else panic("the single is on all its charts")
  live is_kept = keeps_promise(chart, single, week)

  <section class="panel week-out dark" class.broken={not @is_kept} aria-label="Week {week}">
    <header>
      <h2>"Week {week} " <span class="stamp">"Out"</span></h2>
      <p>{promise_text(week)}</p>
    </header>
    <p id="news-{week}" class="news" tabindex="-1">
      <b class="charted">"#{@position}"</b>
      <span class="promise">
        if @is_kept { "✓ Promise kept" } else { "✗ Promise broken" }
      </span>
    </p>
    <p class="booked">"Booked: {figures_text(chart.entries[@position - 1].figures)}"</p>
    <ol aria-label="The real chart">
      for at, entry in chart.entries key at {
        <li class.ours={entry.song.is_ours}>
          <b>"{at + 1}"</b>
          <Sleeve song={entry.song} size={16}/>
          <span class="listed">{entry.song.title}</span>
        </li>
      }
    </ol>
  </section>
}
