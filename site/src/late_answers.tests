// Another tab can play on while this one is asking a question. A yes then makes no move.
import test_tabs { css, open_tab }
import ./playing {
  book_sales, crack, dropped_move, file_anyway, gamble, messages, open_notebook, pencil_in, publish,
  secret, start_next_puzzle, start_puzzle,
}
import ./saves { save_of }

with test_tabs

test "a late yes doesn't replace the formula that another tab has filed" {
  (tab, other) = (open_tab("/"), open_tab("/"))
  pencil_in(tab, secret)
  tab.click("File this formula")
  gamble(other)
  newest = save_of(other)
  tab.click("File it")
  expect save_of(tab) == newest and tab.texts(css(".filed b"))[1] == "6 × sales"
}

test "a late yes doesn't replace the campaign that another tab has released" {
  (tab, other) = (open_tab("/"), open_tab("/"))
  gamble(tab)
  tab.click("Release the single")
  book_sales(other, [3, 5, 5, 6, 7])
  other.click("Release the single")
  finished = save_of(other)
  tab.click("Release it")
  expect save_of(tab) == finished and tab.is_visible("A silver disc")
}

test "a late yes doesn't release a campaign that it wasn't asked about, and the tab says why" {
  (tab, other) = (open_tab("/"), open_tab("/"))
  gamble(tab)
  tab.click("Release the single")
  book_sales(other, [3])
  tab.click("Release it")
  expect tab.texts(css(".spent")) == ["£30 of £350"]
  expect messages(tab) == [dropped_move] and messages(other).is_empty()

  tab.type("Concerts in week 2", "1")
  expect messages(tab).is_empty() and messages(other).is_empty()
}

test "a late yes doesn't release the week after the one that another tab has released" {
  (tab, other) = (open_tab("/"), open_tab("/"))
  gamble(tab)
  tab.click("Release week 1")
  book_sales(other, [3])
  other.click("Release week 1")
  tab.click("Release it")
  expect tab.texts(css(".charted")) == ["#5"] and messages(tab) == [dropped_move]
  tab.click("Puzzle 1")
  expect tab.is_visible("The game that you're playing will be lost.")
}

test "a late yes doesn't release a week whose forecast another tab has changed" {
  (tab, other) = (open_tab("/"), open_tab("/"))
  gamble(tab)
  open_notebook(other)
  other.click("Cap sales at 6")
  tab.click("Release week 1")
  other.click("Plan with this formula")
  tab.click("Release it")
  expect tab.count(css(".week-out")) == 0 and messages(tab) == [dropped_move]
  expect tab.texts(css(".filed b"))[1] == "6 × sales up to 6"
}

test "a late yes doesn't file or release in another puzzle" {
  set_time_limit(120s)
  (tab, other) = (open_tab("/"), open_tab("/"))
  pencil_in(tab, secret)
  tab.click("File this formula")
  start_next_puzzle(other)
  pencil_in(other, secret)
  tab.click("File it")
  expect tab.is_visible("Puzzle 2") and tab.is_visible("Week 1 of 8")

  file_anyway(tab)
  tab.click("Release the single")
  start_puzzle(other, 1, from: 2)
  gamble(other)
  tab.click("Release it")
  expect tab.is_visible("Puzzle 1") and tab.is_visible("The climb")
}

test "a late yes doesn't release in a fresh game of the same puzzle" {
  set_time_limit(120s)
  (tab, other) = (open_tab("/"), open_tab("/"))
  gamble(tab)
  tab.click("Release the single")
  start_puzzle(other, 1)
  crack(other)
  tab.click("Release it")
  expect tab.is_visible("The climb") and tab.texts(css(".spent")) == ["£0 of £320"]
}

test "a formula that another tab drops during the question isn't filed" {
  (tab, other) = (open_tab("/"), open_tab("/"))
  pencil_in(tab, secret)
  tab.click("Keep ½ of last week")
  tab.click("File this formula")
  for week in 1..=2 { publish(other, week) }
  tab.click("File it")
  expect tab.is_visible("Week 3 of 8")

  tab.click("Keep ¼ of last week")
  file_anyway(tab)
  expect other.is_visible("The climb")
}
