// A drawing of every song's position, week by week.
import ../rules/chart { Chart, Placing, Song, placings }
import ./sleeve { Sleeve, hue_of }

const positions = 8
const row_height = 21
const first_column = 44
const columns_width = 420

fn x_of(week: Int, weeks: Int) -> Int { first_column + (week - 1) * columns_width / (weeks - 1) }

fn y_of(position: Int) -> Int { position * row_height - 6 }

// The line levels off at each week, so that it's plain where two songs cross.
fn path_through(run: [Placing], weeks: Int) -> Text {
  var path = ""
  for at, placing in run {
    (x, y) = (x_of(placing.week, weeks), y_of(placing.position))
    if run.get(at - 1) is some(before) {
      middle = (x_of(before.week, weeks) + x) / 2
      path.add(" C{middle} {y_of(before.position)} {middle} {y} {x} {y}")
    } else {
      path.add("M{x} {y}")
    }
  }

  path
}

pub view Runs(charts: List<Chart>, weeks: Int, shown_week: Int) {
  live songs = charts.last()?.entries.map(entry => entry.song) else []

  <svg class="runs" viewBox="0 0 490 196" role="img" aria-label="Each song's position by week">
    <Grid weeks={weeks} shown_week={shown_week}/>
    // Ours is drawn last, so that it's on top.
    for song in @songs.sorted_by(song => song.is_ours) key song.title {
      <Run song={song} run={placings(song, charts)} weeks={weeks}/>
    }
  </svg>
}

view Grid(weeks: Int, shown_week: Int) {
  <rect class="shown" x={x_of(shown_week, weeks) - 22} width="44" height="196" rx="6"/>
  for position in 1..=positions {
    <line x1="22" x2="486" y1={y_of(position)} y2={y_of(position)}/>
    <text x="8" y={y_of(position)}>"{position}"</text>
  }
  for week in 1..=weeks { <text x={x_of(week, weeks)} y="185">"Wk {week}"</text> }
}

view Run(song: Song, run: List<Placing>, weeks: Int) {
  <g class="run" class.ours={song.is_ours} style.--hue={hue_of(song)}>
    <title>{song.title}</title>
    <path d={path_through(run, weeks)}/>
    for placing in run key placing.week {
      (x, y) = (x_of(placing.week, weeks), y_of(placing.position))
      if song.is_ours {
        <circle cx={x} cy={y} r="9.5"/>
        <text x={x} y={y}>"{placing.position}"</text>
      } else if placing == run.last() {
        <Sleeve song={song} size={18} x={x - 9} y={y - 9}/>
      } else {
        <circle cx={x} cy={y} r="3"/>
      }
    }
  </g>
}
