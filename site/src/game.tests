// Saving the game, and opening it again.
import test_tabs { css, open_tab }
import ./playing { book_sales, gamble, messages, open_notebook, release_anyway }
import ./rules/chart { rank }
import ./rules/helpers { did }
import ./rules/plan { even_plan }
import ./rules/puzzle { deal }
import ./saves { Save, open_on, saved_text, store }

with test_tabs

test "a game survives a reload, and a second tab follows it" {
  (tab, other) = (open_tab("/"), open_tab("/"))
  playing.publish(tab, 1)
  playing.publish(other, 2)
  playing.book(tab, 0, 9, 1)
  tab.reload()
  expect tab.is_visible("Week 3 of 8") and tab.value("Shop sales this week") == "9"
  expect other.texts(css(".title")) == tab.texts(css(".title"))
}

// A game with every key, to the letter.
const whole_save = `{"puzzle":1,"published":[{"plays":4,"sales":4,"concerts":4}],`
  + `"plan":{"plays":4,"sales":4,"concerts":4},`
  + `"guess":{"weights":{"plays":2,"sales":6,"concerts":2},`
  + `"caps":{"plays":"uncapped","sales":"six","concerts":"four"},"linger":"quarter"},`
  + `"filed":{"weights":{"plays":2,"sales":6,"concerts":2},`
  + `"caps":{"plays":"uncapped","sales":"uncapped","concerts":"four"},"linger":"quarter"},`
  + `"switched_to":{"weights":{"plays":2,"sales":6,"concerts":2},`
  + `"caps":{"plays":"uncapped","sales":"six","concerts":"four"},"linger":"quarter"},`
  + `"campaign":[{"plays":0,"sales":3,"concerts":0},{"plays":0,"sales":5,"concerts":0},`
  + `{"plays":0,"sales":5,"concerts":0},{"plays":0,"sales":6,"concerts":0},`
  + `{"plays":0,"sales":7,"concerts":0}],`
  + `"weeks_out":[{"weights":{"plays":2,"sales":6,"concerts":2},`
  + `"caps":{"plays":"uncapped","sales":"uncapped","concerts":"four"},"linger":"quarter"}],`
  + `"released":[{"plays":0,"sales":3,"concerts":0},{"plays":0,"sales":5,"concerts":0},`
  + `{"plays":0,"sales":5,"concerts":0},{"plays":0,"sales":6,"concerts":0},`
  + `{"plays":0,"sales":7,"concerts":0}],"is_release_final":true}`

test "a game opens from the form that players' browsers hold, and is saved in that form" {
  tab = open_on(whole_save)
  expect tab.is_visible("A silver disc") and tab.texts(css(".surprise")).last() == "As forecast"

  played = open_tab("/", browser: "another")
  gamble(played)
  book_sales(played, [3, 5, 5, 6, 7])
  playing.release_week(played, 1)
  open_notebook(played)
  for label in ["Cap sales at 6", "Plan with this formula"] { played.click(label) }
  release_anyway(played, "Release the single")
  expect saved_text(played) == whole_save
}

test "a saved plan that breaks the budget isn't loaded" {
  tab = open_tab("/")
  store(tab, Save { published: [did(4, 4, 4)] })
  expect tab.is_visible("Week 2 of 8")
  store(tab, Save { published: [did(12, 12, 12)] })
  tab.reload()
  expect tab.is_visible("Week 1 of 8")
}

test "a tab whose saves fail isn't mistaken for one that has fallen behind" {
  tab = open_tab("/")
  playing.publish(tab, 1)
  tab.set_storage_full(true)
  playing.book(tab, 6, 6, 0)
  for next_week in 2..=3 { playing.publish(tab, next_week) }
  expect tab.is_visible("Week 4 of 8") and messages(tab).is_empty()
}

// The tests that pin the puzzles run as native code, and the page runs as JavaScript.
test "the browser deals the puzzles that the tests have pinned" {
  tab = open_tab("/")
  for number in [2, 500, 999] {
    store(tab, Save { puzzle: number, published: List.filled(8, did(4, 4, 4)) })

    puzzle = deal(number)
    entries = rank(puzzle.spring.entries_after(List.filled(8, even_plan)), puzzle.secret).entries
    expect tab.texts(css(".title")) == entries.map(entry => entry.song.title)
    expect tab.texts(css(".figure.channel-sales")) == entries.map(entry => "{entry.figures.sales}")
  }
}
