// The published charts, with a tab for each week. During the climb, they can be either single's.
import widgets/tabs
import ../final_moves
import ../game
import ../rules/chart { Song }
import ../rules/notebook { WhichSingle }
import ../rules/puzzle { autumn_weeks, spring_weeks }
import ./chart_table { ChartTable, ranked_lines, unranked_lines }
import ./help { Premise }
import ./runs { Runs }

pub view Charts() {
  live singles = WhichSingle.all.filter(single => not game.notebook.charts(single).is_empty())

  <section id="charts" class="panel charts" aria-labelledby="charts-title">
    <header>
      <h2 id="charts-title">"The weekly chart"</h2>
      <p>"Scores are secret. Ties go to the older release."</p>
    </header>
    if game.stage is :trial {
      <Weeks count={min(game.week, spring_weeks)}/>
    } else if @singles.is_empty() {
      <p class="news">"You filed before any chart was published. Release a week to see one."</p>
    } else {
      <div class="segmented" role="group" aria-label="Singles">
        for single in @singles {
          <button
            aria-pressed={single == game.shown_single}
            on.click={game.show_week(single, game.notebook.charts(single).size)}
          >
            "The {single.name} single"
          </button>
        }
      </div>
      <Weeks count={game.notebook.charts(game.shown_single).size}/>
    }
  </section>
}

// At the desk, the count takes in the week that's being planned.
view Weeks(count: Int) {
  live charts = game.notebook.charts(game.shown_single)
  live disputed: List<Song> = match game.objection {
    some(found) if (found.single, found.week) == (game.shown_single, game.shown_week) => [
      found.upper.song,
      found.lower.song,
    ]
    else => []
  }

  <tabs.Tabs
    id="weeks"
    aria-label="Weeks"
    items={List.filled_by(count, at => at + 1)}
    selected={game.shown_week}
    on.select={game.show_week(game.shown_single, value)}
  >
    view label(week) {
      if week <= @charts.size { "Wk {week}" } else { "Coming up" }
    }
  </tabs.Tabs>
  <tabs.Panel id="weeks">
    <p class="news" role="status">{news(game.shown_single, game.shown_week)}</p>
    if game.shown_week <= @charts.size {
      <ChartTable
        key={(game.shown_single, game.shown_week)}
        is_counting_down={final_moves.publish_week.running}
        lines={ranked_lines(@charts, game.shown_week, none)}
        label="The chart for week {game.shown_week}"
        disputed={@disputed}
      />
    } else {
      <ChartTable
        lines={unranked_lines(game.rivals + [game.single])}
        label="What's booked for week {game.week}"
      />
    }
  </tabs.Panel>
  if @charts.is_empty() {
    <div class="wide-only"><Premise/></div>
  } else {
    <Runs
      charts={@charts}
      weeks={if game.shown_single == :first { spring_weeks } else { autumn_weeks }}
      weeks_out={@charts.size}
      shown_week={game.shown_week}
    />
  }
}

fn news(single: WhichSingle, week: Int) -> Text {
  song = if single == :second and game.stage is :climb(climb) {
    climb.season.single
  } else {
    game.trial.season.single
  }

  charts = game.notebook.charts(single)
  now = charts.get(week - 1)?.position_of(song)
    else return "Here's what everyone has booked for week {week}."
  verb = match charts.get(week - 2)?.position_of(song) {
    none => "enters at"
    some(before) if before > now => "climbs to"
    some(before) if before < now => "slips to"
    some(_) => "holds at"
  }

  published = game.notebook.charts_by(single, week)
  lesson = match game.counts[published - 1] - game.counts[published] {
    0 => "nothing new"
    1 => "1 formula"
    dropped => "{dropped.with_commas()} formulas"
  }

  "{song.title} {verb} No. {now}. This chart rules out {lesson}."
}
