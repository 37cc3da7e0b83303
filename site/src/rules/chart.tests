import ./helpers { debut, did, sample_formula, titles }

test "songs are ranked by score, and a tie goes to the older release" {
  entries = [
    debut("Newer", 9, did(0, 5, 0)),
    debut("Last", 1, did(0, 0, 7)),
    debut("Older", 3, did(3, 0, 0)),
    debut("First", 5, did(0, 0, 8)),
  ]

  expect titles(rank(entries, sample_formula)) == ["First", "Older", "Newer", "Last"]
}

test "a good week keeps a silent song above a new one" {
  fading = Entry { ..debut("Fading", 1, did(0, 0, 0)), earlier: [did(0, 8, 0)] }
  entries = [debut("New", 8, did(0, 5, 0)), fading]
  expect titles(rank(entries, sample_formula)) == ["Fading", "New"]
  expect titles(rank(entries, Formula { ..sample_formula, linger: :half })) == ["New", "Fading"]
}

test "a tie contradicts a formula only if the newer song was put on top" {
  (older, newer) = (debut("Older", 3, did(3, 0, 0)), debut("Newer", 9, did(0, 5, 0)))
  first = debut("First", 5, did(4, 4, 4))
  expect Chart { entries: [first, older, newer] }.find_swap(sample_formula) is none
  expect Chart { entries: [first, newer, older] }.find_swap(sample_formula) == 1
  expect Chart { entries: [] }.find_swap(sample_formula) is none
}

test "counting the songs above gives the same position as ranking them" (
  formula: Formula,
  weeks: List<(Figures, Figures)>,
) {
  var entries = List<Entry>()
  for day, (before, figures) in weeks {
    entries.push(Entry { ..debut("Song {day}", -day, figures), earlier: [before] })
  }

  chart = rank(entries, formula)
  for entry in entries {
    expect chart.position_of(entry.song) == entry.position_among(entries, formula)
  }
}
