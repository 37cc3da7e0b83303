// A season is one single's run, with the rivals that it's up against. Weeks count from 1, and every
// song that has been released is on the chart.
import ./chart { Entry, Song }
import ./figures { Figures }

// `figures` has one item for each week from the song's debut to the end of the season.
pub data Rival { song: Song, debut: Int, figures: List<Figures> }

pub data Season { single: Song, rivals: List<Rival> }
  // No two songs come out on the same day, so a tie always has an older release to go to.
  where rivals.all(rival => rival.song.released != single.released) and have_own_days(rivals)

fn have_own_days(rivals: [Rival]) -> Bool {
  every later in 0..rivals.size {
    every earlier in 0..later { rivals[earlier].song.released != rivals[later].song.released }
  }
}

// The rivals that are out, each with its own figures from its debut up to this week.
pub fn Season.rivals_in(self, week: Int) -> List<Entry> {
  spec out = @rivals.filter(rival => rival.debut <= week)
  claim result.size == out.size
  claim every at, rival in out {
    result[at].song == rival.song
      and result[at].history() == rival.figures[..week - rival.debut + 1]
  }

  claim every entry in result { entry.song.released != @single.released }
  claim result.all_distinct(entry => entry.song.released)

  @rivals.filter(rival => rival.debut <= week).map(rival => {
    age = week - rival.debut
    Entry { song: rival.song, earlier: rival.figures[..age], figures: rival.figures[age] }
  })
}

// Our single in the last of the given weeks.
pub fn Season.single_after(self, weeks: [Figures]) -> Entry {
  require not weeks.is_empty()
  claim result.song == @single and result.history() == weeks

  Entry { song: @single, earlier: weeks[..weeks.size - 1], figures: weeks[weeks.size - 1] }
}

// Every song in the last of the given weeks, in no particular order.
pub fn Season.entries_after(self, weeks: [Figures]) -> List<Entry> {
  claim is_permutation(result, @rivals_in(weeks.size) + [@single_after(weeks)])
  claim result.all_distinct(entry => entry.song.released)

  @rivals_in(weeks.size) + [@single_after(weeks)]
}
