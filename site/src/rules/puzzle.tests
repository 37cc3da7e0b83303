import ./helpers { did }

test "a number always deals the same puzzle, and the next deals another" {
  expect deal(7) == deal(7)
  expect deal(7).spring != deal(8).spring
}

test "every puzzle caps something, and its songs have their own titles and release days" {
  for number in 1..=last_puzzle {
    puzzle = deal(number)
    expect Channel.all.any(channel => puzzle.secret.caps.get(channel) != :uncapped)

    songs = [puzzle.spring, puzzle.autumn].flat_map(season => {
      season.rivals.map(rival => rival.song) + [season.single]
    })

    expect Set.of(songs.map(song => song.title)).size == 16
    expect Set.of(songs.map(song => song.released)).size == 16
  }
}

test "a rival joins the chart in the week of its release, with no past" {
  season = deal(1).spring
  expect List.filled_by(8, i => season.rivals_in(i + 1).size) == [3, 4, 5, 6, 7, 7, 7, 7]

  (debut, next) = (season.rivals_in(3)[4], season.rivals_in(4)[4])
  expect debut.earlier.is_empty()
  expect next.earlier == [debut.figures]
}

test "our single's past is the weeks before the last" {
  single = deal(1).spring.single_after([did(1, 2, 3), did(4, 5, 6)])
  expect single.song.is_ours and single.earlier == [did(1, 2, 3)] and single.figures == did(4, 5, 6)
}
