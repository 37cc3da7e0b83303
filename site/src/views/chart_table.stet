// One week's songs and their figures.
import fields
import time
import extra/data_table { Column }
import ../rules/chart { Chart, Entry, Song }
import ../rules/figures { Channel, Figures, max_amount }
import ../rules/formula { Formula }
import ./sleeve { Sleeve }

// A song has no position until its chart is published, and no score unless a formula is given.
pub data Line is fields.Fields {
  position: Int? = none,
  last_week: Int? = none,
  song: Song,
  figures: Figures,
  score: Int? = none,
}

pub fn ranked_lines(charts: [Chart], week: Int, formula: Formula?) -> List<Line> {
  entries = charts[week - 1].entries
  List.filled_by(entries.size, at => Line {
    position: at + 1,
    last_week: charts.get(week - 2)?.position_of(entries[at].song),
    song: entries[at].song,
    figures: entries[at].figures,
    score: formula.map(known => entries[at].score(known)),
  })
}

pub fn unranked_lines(entries: [Entry]) -> List<Line> {
  entries
    .sorted_by(entry => entry.song.released)
    .map(entry => Line { song: entry.song, figures: entry.figures })
}

fn columns_for(has_scores: Bool) -> List<Column> {
  [
    data_table.column("position", "No."),
    data_table.column("song.title", "Song", cell_class: "wrap"),
    data_table.column("figures.plays", "Plays"),
    data_table.column("figures.sales", "Sales"),
    data_table.column("figures.concerts", "Concerts"),
    data_table.column("score", "Score", hidden: not has_scores),
  ]
}

// The `disputed` songs are marked as the ones that the player's formula would swap.
pub view ChartTable(
  lines: List<Line>,
  label: Str,
  disputed: List<Song> = [],
  is_counting_down: Bool = false,
) {
  live columns = columns_for(lines.any(line => line.score is not none))
  live table = data_table.table(lines, line => line.song.title, @columns)

  <div class="chart-table" class.counting-down={is_counting_down} style.--rows={lines.size}>
    <data_table.Table table={@table} label={label} cards={false}>
      view cell(line, field) {
        match field {
          "position" => <Position line={line}/>
          "song.title" => <Billing song={line.song} is_disputed={disputed.has(line.song)}/>
          "figures.plays" => <Figure channel={:plays} line={line}/>
          "figures.sales" => <Figure channel={:sales} line={line}/>
          "figures.concerts" => <Figure channel={:concerts} line={line}/>
          else => if line.score is some(score) { <b class="score">"{score}"</b> }
        }
      }
    </data_table.Table>
  </div>
}

view Position(line: Line) {
  <span class="place">
    if line.position is some(position) {
      <b class="position">"{position}"</b>
      <Movement rise={line.last_week.map(before => before - position)}/>
    } else {
      <b class="position unknown">"?"</b>
    }
  </span>
}

view Movement(rise: Int?) {
  match rise {
    none => <small class="movement new">"new"</small>
    some(0) => <small class="movement" aria-label="no change">"="</small>
    some(places) if places > 0 => <small class="movement up">"▲{places}"</small>
    some(places) => <small class="movement down">"▼{-places}"</small>
  }
}

view Billing(song: Song, is_disputed: Bool) {
  <span class="billing" class.ours={song.is_ours} class.disputed={is_disputed}>
    <Sleeve song={song}/>
    <span>
      <b class="title">{song.title}</b>
      if is_disputed {
        <mark title="Your formula would swap these two">"⇅ swap"</mark>
      }
      <small>
        <span class="artist">"{song.artist} · "</span>
        <span class="released">"out {release_date(song)}"</span>
      </small>
    </span>
  </span>
}

view Figure(channel: Channel, line: Line) {
  amount = line.figures.get(channel)

  <span
    class="figure filled-bar channel-{channel.name}"
    style.--filled="{amount * 100 / max_amount}%"
  >
    "{amount}"
  </span>
}

// Any year without a leap day would do.
const new_year = time.Date.of(1979, 1, 1) else panic("it's a real date")

const months: List<Text> = [
  "Jan", "Feb", "Mar", "Apr", "May", "Jun", "Jul", "Aug", "Sep", "Oct", "Nov", "Dec",
]

pub fn release_date(song: Song) -> Text {
  date = new_year.plus_days(song.released) else panic("a release is within the year")
  "{date.day} {months[date.month - 1]}"
}
