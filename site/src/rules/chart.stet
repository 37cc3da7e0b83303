// A week's chart: how a formula ranks songs, and how a published ranking can contradict a formula.
import ./figures { Figures }
import ./formula { Formula, Score, score_by_the_rules }

pub data Song {
  title: Text,
  artist: Text,
  // The day of release, counted from the start of the year. Older songs have smaller numbers.
  released: Int,
  is_ours: Bool = false,
}

// A song in one week, with its figures for each earlier week since its release.
pub data Entry { song: Song, earlier: List<Figures> = [], figures: Figures }

pub spec fn Entry.history(self) -> [Figures] { @earlier + [@figures] }

// Whose song it is makes no difference.
pub fn Entry.score(self, formula: Formula) -> Score {
  claim result == score_by_the_rules(formula, @history())

  formula.next_score(formula.score(@earlier), @figures)
}

// Whether the formula would put this song above the other. Ties go to the older release.
pub fn Entry.outranks(self, other: Entry, formula: Formula) -> Bool {
  (score, other_score) = (@score(formula), other.score(formula))
  score > other_score or (score == other_score and @song.released < other.song.released)
}

// The entries start at number one. A chart has no scores, since those are never published.
pub data Chart { entries: List<Entry> }

// The rule of the brief, written apart from the code that it judges. No song is above one with a
// higher score, or above an older one with the same score.
pub spec fn is_in_order(chart: Chart, formula: Formula) -> Bool {
  every below in 0..chart.entries.size {
    every above in 0..below {
      may_be_above(chart.entries[above], chart.entries[below], formula)
    }
  }
}

pub spec fn may_be_above(upper: Entry, lower: Entry, formula: Formula) -> Bool {
  if upper.score(formula) == lower.score(formula) {
    upper.song.released <= lower.song.released
  } else {
    upper.score(formula) > lower.score(formula)
  }
}

pub fn rank(entries: [Entry], formula: Formula) -> Chart {
  claim is_permutation(result.entries, entries)
  claim is_in_order(result, formula)

  Chart { entries: entries.sorted_by(entry => (-entry.score(formula), entry.song.released)) }
}

// If no two songs share a release day, a formula allows them just one order.
pub proof fn one_order_fits(first: Chart, second: Chart, formula: Formula) {
  require is_permutation(first.entries, second.entries)
  require first.entries.all_distinct(entry => entry.song.released)
  require is_in_order(first, formula) and is_in_order(second, formula)
  claim first == second

  (ours, theirs) = (first.entries, second.entries)
  permutation_sorted(ours, theirs, (upper, lower) => upper.outranks(lower, formula))
}

// Returns the index of a song that the formula would swap with the one just below it. Looking at
// neighbors is enough, since a list whose neighbors are all in order is in order throughout.
pub fn Chart.find_swap(self, formula: Formula) -> Int? {
  claim (result is none) == is_in_order(self, formula)
  claim if result is some(at) {
    0 <= at < @entries.size - 1 and not may_be_above(@entries[at], @entries[at + 1], formula)
  }

  for at in 1..@entries.size {
    if @entries[at].outranks(@entries[at - 1], formula) { return at - 1 }
  }

  none
}

// Positions count from 1.
pub fn Chart.position_of(self, song: Song) -> Int? {
  claim (result is none) == every entry in @entries { entry.song != song }
  claim if result is some(position) {
    1 <= position <= @entries.size
      and @entries[position - 1].song == song
      and every entry in @entries[..position - 1] { entry.song != song }
  }

  @entries.find_where(entry => entry.song == song).map(at => at + 1)
}

// Where a song would come among its rivals, worked out without sorting them.
pub fn Entry.position_among(self, rivals: [Entry], formula: Formula) -> Int {
  1 + rivals.count(rival => rival.outranks(self, formula))
}

// Counting the rivals that outrank a song gives its position on the ranked chart.
pub proof fn counting_gives_the_position(
  chart: Chart,
  single: Entry,
  rivals: [Entry],
  formula: Formula,
) {
  require is_permutation(chart.entries, rivals + [single]) and is_in_order(chart, formula)
  require every rival in rivals { rival.song.released != single.song.released }
  claim chart.position_of(single.song) == single.position_among(rivals, formula)

  // The songs that outrank the single are just those above it, and reordering keeps their count.
  entries = chart.entries
  if chart.position_of(single.song) is some(position) {
    (above, rest) = (entries[..position - 1], entries[position - 1..])
    prove every entry in above { entry.outranks(single, formula) }
    prove every entry in rest { not entry.outranks(single, formula) }
    prove above.count(entry => entry.outranks(single, formula)) == position - 1
    prove rest.count(entry => entry.outranks(single, formula)) == 0

    // The chart is those two parts, and has the same songs as the rivals and the single.
    prove (rivals + [single]).count(entry => entry.outranks(single, formula)) == position - 1
  }
}

// A song's position in one week.
pub data Placing { week: Int, position: Int }

// The song's position on each of the charts that it's on. The first chart is week 1's.
pub fn placings(song: Song, charts: [Chart]) -> List<Placing> {
  var found = List<Placing>()
  for at, chart in charts {
    if chart.position_of(song) is some(position) { found.push(Placing { week: at + 1, position }) }
  }

  found
}
