// A season is one single's run, with the rivals that it's up against. Weeks count from 1, and every
// song that has been released is on the chart.
import ./chart { Entry, Song }
import ./figures { Figures }

// `figures` has one item for each week from the song's debut to the end of the season.
pub data Rival { song: Song, debut: Int, figures: List<Figures> }

pub data Season { single: Song, rivals: List<Rival> }

pub fn Season.rivals_in(self, week: Int) -> List<Entry> {
  @rivals.filter(rival => rival.debut <= week).map(rival => {
    age = week - rival.debut
    Entry { song: rival.song, earlier: rival.figures[..age], figures: rival.figures[age] }
  })
}

// Our single in the last of the given weeks.
pub fn Season.single_after(self, weeks: [Figures]) -> Entry {
  require not weeks.is_empty()

  Entry { song: @single, earlier: weeks[..weeks.size - 1], figures: weeks[weeks.size - 1] }
}

// Every song in the last of the given weeks, in no particular order.
pub fn Season.entries_after(self, weeks: [Figures]) -> List<Entry> {
  @rivals_in(weeks.size) + [@single_after(weeks)]
}
