import codec
import sha256
import ./helpers { did }

// Everything that's dealt, a line at a time. Figures are written as plays/sales/concerts.
fn written_out(puzzle: Puzzle) -> List<Text> {
  secret = puzzle.secret
  var lines = Channel.all.map(channel => {
    "{secret.weights.get(channel)} x {channel.name} up to {secret.caps.get(channel).limit}"
  })

  lines.push("{secret.linger.quarters}/4 lingers")
  for season in [puzzle.spring, puzzle.autumn] {
    lines.push(song_text(season.single))
    for rival in season.rivals {
      run = rival.figures.map(week => "{week.plays}/{week.sales}/{week.concerts}").join(" ")
      lines.push(song_text(rival.song))
      lines.push("  from week {rival.debut}: {run}")
    }
  }

  lines
}

fn song_text(song: Song) -> Text {
  "day {song.released}: {song.title}, by {song.artist}{if song.is_ours { " (ours)" } else { "" }}"
}

// Saved games and shared numbers rely on the next two tests. If one fails, people's games would
// change under them, so undo the change to the deal and leave the answers here as they are.
test "the first puzzle is the one that people have played" {
  expect written_out(deal(1)) == [
    "2 x plays up to 12",
    "6 x sales up to 6",
    "2 x concerts up to 4",
    "1/4 lingers",
    "day 62: Test Pressing, by The Variables (ours)",
    "day 59: Wrong Platform, by Juno Parsnip",
    "  from week 1: 3/1/3 1/2/4 2/0/5 1/3/4 2/2/2 2/3/2 2/1/5 2/3/2",
    "day 61: Launderette Waltz, by The Damp Matches",
    "  from week 1: 7/5/1 4/4/3 6/3/3 3/4/3 7/2/1 4/2/1 4/2/1 3/1/3",
    "day 63: Glitter Tax, by Gus Gramophone",
    "  from week 1: 5/6/0 8/2/1 7/6/0 6/7/0 10/4/2 11/4/1 8/7/1 9/7/0",
    "day 68: Postcard Weather, by Sister Semaphore",
    "  from week 2: 2/2/2 4/0/3 2/2/5 4/0/5 5/3/4 3/3/7 2/3/8",
    "day 74: Polite Thunder, by The Late Fees",
    "  from week 3: 2/3/7 0/3/6 2/2/4 2/3/2 0/4/4 1/2/4",
    "day 81: Velvet Kettle, by Ottoline Vex",
    "  from week 4: 4/4/1 2/6/2 3/2/3 4/4/1 4/4/0",
    "day 88: Neon Allotment, by The Spare Keys",
    "  from week 5: 3/5/2 2/4/3 1/5/2 2/3/2",
    "day 246: Told You So, by The Variables (ours)",
    "day 243: Moth to a Fridge, by Teatime Riot",
    "  from week 1: 5/1/6 3/3/5 3/1/8 2/3/7 5/1/5",
    "day 244: Second-Hand Sun, by Lulu Longwave",
    "  from week 1: 3/2/4 3/1/6 2/2/4 1/3/2 2/0/3",
    "day 245: Ring Road Romeo, by The Odd Socks",
    "  from week 1: 6/6/0 3/4/3 7/3/1 6/2/3 6/5/0",
    "day 247: Umbrella for Two, by Rex Flamingo",
    "  from week 1: 1/6/4 2/6/3 1/4/5 3/2/3 0/4/4",
    "day 248: Borrowed Bicycle, by Dot Matrix Choir",
    "  from week 1: 2/1/9 4/2/6 5/2/4 3/0/7 2/2/6",
    "day 254: Tin Foil Moon, by Soft Bollard",
    "  from week 2: 2/3/9 2/3/6 0/3/8 2/4/3",
    "day 258: Pier Pressure, by The Small Print",
    "  from week 3: 2/5/2 2/4/4 0/4/3",
  ]
}

test "all 999 puzzles are the ones that people have played" {
  var hash = sha256.Sha256()
  for number in 1..=999 { hash.add(written_out(deal(number)).join("\n")) }
  expect codec.hex(hash.digest())
    == "a4b0a0d2e46cc73f58b083542cc7a69a57073c0b527ecbfa912657dd9b481816"
}

test "a number always deals the same puzzle, and the next deals another" {
  expect deal(7) == deal(7)
  expect deal(7).spring != deal(8).spring
}

test "every puzzle caps something, and its songs have their own titles and release days" {
  for number in 1..=last_puzzle {
    puzzle = deal(number)
    expect Channel.all.any(channel => puzzle.secret.caps.get(channel) != :uncapped)

    songs = [puzzle.spring, puzzle.autumn].flat_map(season => {
      season.rivals.map(rival => rival.song) + [season.single]
    })

    expect Set.of(songs.map(song => song.title)).size == 16
    expect Set.of(songs.map(song => song.released)).size == 16
  }
}

test "a rival joins the chart in the week of its release, with no past" {
  season = deal(1).spring
  expect List.filled_by(8, i => season.rivals_in(i + 1).size) == [3, 4, 5, 6, 7, 7, 7, 7]

  (debut, next) = (season.rivals_in(3)[4], season.rivals_in(4)[4])
  expect debut.earlier.is_empty()
  expect next.earlier == [debut.figures]
}

test "our single's past is the weeks before the last" {
  single = deal(1).spring.single_after([did(1, 2, 3), did(4, 5, 6)])
  expect single.song.is_ours and single.earlier == [did(1, 2, 3)] and single.figures == did(4, 5, 6)
}
