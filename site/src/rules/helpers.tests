// Short ways to write the values that tests need.
import ./chart { Chart, Entry, Song }
import ./figures { Amount, Channel, Figures, PerChannel }
import ./formula { Formula }
import ./guess { Guess }

pub fn did(plays: Amount, sales: Amount, concerts: Amount) -> Figures {
  Figures { plays, sales, concerts }
}

// Every part of this differs from the others, so that mixing two up changes a score.
pub const sample_formula = Formula {
  weights: PerChannel { plays: 5, sales: 3, concerts: 2 },
  caps: PerChannel { plays: :four, sales: :uncapped, concerts: :eight },
  linger: :three_quarters,
}

// A song in its first week.
pub fn debut(title: Str, released: Int, figures: Figures) -> Entry {
  Entry { song: Song { title, artist: "Anon", released }, figures }
}

pub fn titles(chart: Chart) -> List<Text> { chart.entries.map(entry => entry.song.title) }

pub fn guess_of(formula: Formula) -> Guess {
  var guess = Guess { weights: formula.weights, linger: formula.linger }
  for channel in Channel.all { guess.pencil_in(:cap(channel, formula.caps.get(channel))) }
  guess
}
