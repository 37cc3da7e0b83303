// A drawing of every song's position, week by week. Only its lines stretch to fit the width, so its
// labels are the same size on any screen.
import ../rules/chart { Chart, Placing, Song, placings }
import ./sleeve { Sleeve, hue_of }

const positions = 8
const row_height = 24
const width = 420
const height = (positions + 1) * row_height + 4

fn x_of(week: Int, weeks: Int) -> Int { (week - 1) * width / (weeks - 1) }

fn y_of(position: Int) -> Int { position * row_height - 10 }

// The line levels off at each week, so that it's plain where two songs cross.
fn path_through(run: [Placing], weeks: Int) -> Text {
  var path = ""
  for at, placing in run {
    (x, y) = (x_of(placing.week, weeks), y_of(placing.position))
    if run.get(at - 1) is some(before) {
      middle = (x_of(before.week, weeks) + x) / 2
      path.add(" C{middle} {y_of(before.position)} {middle} {y} {x} {y}")
    } else {
      path.add("M{x} {y}")
    }
  }

  path
}

// Any charts after the first `weeks_out` are forecasts, and are drawn dashed and hollow.
pub view Runs(charts: List<Chart>, weeks: Int, weeks_out: Int, shown_week: Int) {
  live songs = charts.last()?.entries.map(entry => entry.song) else []

  <svg class="runs" height={height} role="img" aria-label="Each song's position by week">
    <Grid weeks={weeks} shown_week={shown_week}/>
    // Ours is drawn last, so that it's on top.
    for song in @songs.sorted_by(song => song.is_ours) key song.title {
      <Run song={song} run={placings(song, charts)} weeks={weeks} weeks_out={weeks_out}/>
    }
  </svg>
}

view Grid(weeks: Int, shown_week: Int) {
  <Column week={shown_week} weeks={weeks}>
    <rect class="shown" x="-15" width="30" height={height} rx="6"/>
  </Column>
  for position in 1..=positions {
    <line x2="100%" y1={y_of(position)} y2={y_of(position)}/>
    <text x="-30" y={y_of(position)}>"{position}"</text>
  }
  <text x="-30" y={y_of(positions + 1)}>"Wk"</text>
  for week in 1..=weeks {
    <Column week={week} weeks={weeks}><text y={y_of(positions + 1)}>"{week}"</text></Column>
  }
}

// Draws its children around one week's place, at their own size.
view Column(week: Int, weeks: Int, children: view()) {
  <svg x="{F64(x_of(week, weeks)) * 100.0 / F64(width)}%">children()</svg>
}

view Run(song: Song, run: List<Placing>, weeks: Int, weeks_out: Int) {
  <g class="run" class.ours={song.is_ours} style.--hue={hue_of(song)}>
    <title>{song.title}</title>
    <svg class="stretched" viewBox="0 0 {width} {height}" preserveAspectRatio="none">
      <path class="real" d={path_through(run.filter(placing => placing.week <= weeks_out), weeks)}/>
      <path
        class="ahead"
        d={path_through(run.filter(placing => placing.week >= weeks_out), weeks)}
      />
    </svg>
    for placing in run key placing.week {
      y = y_of(placing.position)
      <Column week={placing.week} weeks={weeks}>
        if song.is_ours {
          <circle class.ahead={placing.week > weeks_out} cy={y} r="11"/>
          <text y={y}>"{placing.position}"</text>
        } else if placing == run.last() {
          <Sleeve song={song} size={20} x={-10} y={y - 10}/>
        } else {
          <circle class.ahead={placing.week > weeks_out} cy={y} r="3.5"/>
        }
      </Column>
    }
  </g>
}
