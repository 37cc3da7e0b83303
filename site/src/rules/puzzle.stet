// Deals a puzzle from its number. A saved game holds only that number and the player's moves, so a
// change to what's dealt changes the games that people are in the middle of.
import random { Rng }
import ./chart { Song }
import ./figures { Channel, Figures, max_amount, silence }
import ./formula { Cap, Formula, all_formulas }
import ./names
import ./season { Rival, Season }

pub const last_puzzle = 999
pub type PuzzleNumber = Int where 1 <= it <= last_puzzle, "Choose a number from 1 to 999."

pub const spring_weeks = 8
pub const autumn_weeks = 5

// The first single comes out in spring, and the second in autumn. Both charts use the secret.
pub data Puzzle { secret: Formula, spring: Season, autumn: Season }

// `effort` is how much a typical rival books in its first week.
data Calendar { first_day: Int, weeks: Int, rival_days: List<Int>, effort: Int }

// Each release is on its own day of the season, so of any two songs, one is older. Our single comes
// out in the middle of the first week, so it wins some ties and loses others.
const our_day = 3

// The first charts are short, since a long one would give most of the secret away in a week.
const spring = Calendar {
  first_day: 59,
  weeks: spring_weeks,
  rival_days: [0, 2, 4, 9, 15, 22, 29],
  effort: 10,
}

// These rivals are stronger, so that beating them runs into the caps.
const autumn = Calendar {
  first_day: 243,
  weeks: autumn_weeks,
  rival_days: [0, 1, 2, 4, 5, 11, 15],
  effort: 13,
}

pub fn deal(number: PuzzleNumber) -> Puzzle {
  var rng = random.new(number)
  var cast = deal_cast(edit rng)
  Puzzle {
    secret: deal_secret(edit rng),
    spring: deal_season(edit rng, edit cast, spring, names.first_single),
    autumn: deal_season(edit rng, edit cast, autumn, names.second_single),
  }
}

// The brief says that the chart caps some of its figures.
fn deal_secret(edit rng: Rng) -> Formula {
  capped = all_formulas().filter(formula => {
    Channel.all.any(channel => formula.caps.get(channel) != :uncapped)
  })

  capped[rng.below(capped.size)]
}

data Billing { title: Text, artist: Text }

fn deal_cast(edit rng: Rng) -> List<Billing> {
  var titles = names.titles, artists = names.artists
  rng.shuffle(edit titles)
  rng.shuffle(edit artists)
  List.filled_by(titles.size, i => Billing { title: titles[i], artist: artists[i] })
}

fn deal_season(edit rng: Rng, edit cast: List<Billing>, calendar: Calendar, single: Str) -> Season {
  var rivals = List<Rival>()
  for day in calendar.rival_days {
    Billing { title, artist } = cast.pop() else panic("there are more names than rivals")
    debut = day / 7 + 1
    song = Song { title, artist, released: calendar.first_day + day }
    figures = deal_figures(edit rng, calendar.weeks - debut + 1, calendar.effort)
    rivals.push(Rival { song, debut, figures })
  }

  released = calendar.first_day + our_day
  Season {
    single: Song { title: single, artist: names.our_artist, released, is_ours: true },
    rivals,
  }
}

// A rival favors one channel and neglects another, and its effort rises, holds or fades. The
// neglected one stays below the lowest cap, so a single that does the most of everything beats
// every rival under every formula. That's why the second single can always reach number one.
fn deal_figures(edit rng: Rng, weeks: Int, typical_effort: Int) -> List<Figures> {
  var channels = List.filled_by(Channel.all.size, i => Channel.all[i])
  rng.shuffle(edit channels)
  (start, trend) = (typical_effort + rng.between(-3, 3), rng.between(-1, 1))

  var run = List<Figures>()
  for week in 0..weeks {
    effort = (start + trend * week + rng.between(-1, 1)).clamp(5, 16)
    neglected = rng.below(Cap.four.limit)
    favored = min((effort - neglected) * rng.between(50, 85) / 100, max_amount)
    var figures = silence
    figures.set(channels[0], favored)
    figures.set(channels[1], effort - neglected - favored)
    figures.set(channels[2], neglected)
    run.push(figures)
  }

  run
}
