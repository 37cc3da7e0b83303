import test_tabs { css, open_tab, wait }
import ../playing {
  book_sales, crack, file_anyway, formula_of, gamble, pencil_in, publish, release_anyway,
  start_puzzle,
}

with test_tabs

test "the right formula and the cheapest climb go platinum" {
  tab = open_tab("/")
  crack(tab)
  book_sales(tab, [3, 5, 5, 6, 6])
  tab.type("Concerts in week 5", "3")
  tab.click("Release the single")
  tab.reload()

  expect tab.is_visible("Platinum!") and tab.is_visible("You cracked it")
  expect tab.texts(css(".prize dd")) == ["6", "5 of 5", "£280", "£280"]
  expect tab.texts(css(".reached")) == ["#5", "#4", "#3", "#1", "#1"]
  expect tab.texts(css(".surprise")).all(text => text == "As forecast")
  expect tab.texts(css(".cheapest")) == ["3 sales › 5 sales › 5 sales › 6 sales › 3 plays, 6 sales"]
  expect tab.count(css(".yours")) == 0 and tab.count(css(".slip")) == 0
}

test "a wrong formula meets the real chart, which names the songs that it swaps" {
  tab = open_tab("/")
  gamble(tab)
  book_sales(tab, [3, 5, 5, 6, 7])
  tab.click("Release the single")

  expect tab.is_focused(css("h2", text: "A silver disc"))
    and tab.is_visible("Not quite the formula")
  expect tab.texts(css(".prize dd")) == ["1", "4 of 5", "£260", "£280"]
  expect tab.texts(css(".reached")) == ["#5", "#4", "#3", "#1", "#2"]
  expect tab.texts(css(".promise"))[2..] == ["✓ Be in the top 3", "✓ Be in the top 2", "✗ Be No. 1"]
  expect tab.texts(css(".surprise")).last() == "Forecast #1"
  expect tab.texts(css(".secret b"))[1] == "6 × sales up to 6"
  expect tab.texts(css(".yours b"))[1] == "6 × sales"
  expect tab.has_text(css(".slip"), "The second single's week 5 gave it away.")
  expect tab.texts(css(".named")) == ["Ring Road Romeo", "Told You So"]
  expect tab.texts(css(".total")) == ["52", "53"]

  tab.click("Wk 5")
  expect tab.texts(css(".score"))[..3] == ["52", "47", "42"]
  expect tab.texts(css(".run.ours text")) == ["5", "4", "3", "1", "2"]
}

test "a campaign over the budget can't be released" {
  tab = open_tab("/")
  crack(tab)
  book_sales(tab, [12, 12, 9])
  expect tab.is_visible("£10 over") and tab.is_disabled("Release the single")
  book_sales(tab, [11])
  expect not tab.is_disabled("Release the single") and tab.count(css(".over")) == 0
}

test "a plan that's expected to break a promise is asked about first" {
  tab = open_tab("/")
  crack(tab)
  tab.click("Release the single")
  tab.press("escape")
  expect tab.is_visible("The climb")

  release_anyway(tab, "Release the single")
  expect tab.is_visible("The bargain bin")
}

test "a wrong formula that no chart gave away gets gold, even at the lowest price" {
  tab = open_tab("/")
  tab.resize(1366, 900)
  for week in 1..=4 { publish(tab, week) }
  pencil_in(tab, formula_of([2, 6, 2], [:eight, :six, :four], :quarter))
  file_anyway(tab)
  expect tab.texts(css(".spent")) == ["£0 of £340"]

  book_sales(tab, [3, 5, 5, 6, 6])
  tab.type("Radio plays in week 5", "3")
  tab.click("Release the single")
  expect tab.texts(css(".reached")) == ["#5", "#4", "#3", "#1", "#1"]
  expect tab.is_visible("A gold disc") and tab.texts(css(".prize dd"))[2..] == ["£280", "£280"]
  expect tab.is_visible("Not quite the formula")
  expect tab.is_visible("No chart ever showed the difference.")
}

test "the secret can be filed blind and still flop, and the last puzzle leads to the first" {
  tab = open_tab("/")
  tab.resize(1366, 900)
  start_puzzle(tab, 999)
  pencil_in(tab, formula_of([1, 8, 1], [:six, :six, :six], :three_quarters))
  file_anyway(tab)
  expect tab.texts(css(".spent")) == ["£0 of £480"]

  release_anyway(tab, "Release the single")
  expect tab.texts(css(".reached")) == ["#6", "#7", "#8", "#8", "#8"]
  expect tab.is_visible("The bargain bin") and tab.is_visible("You cracked it")
  expect tab.texts(css(".prize dd")) == ["0", "0 of 5", "£0", "£380"]

  wait(2s)
  tab.click("Play puzzle 1")
  expect tab.is_visible("Puzzle 1") and tab.is_visible("Week 1 of 8")
  expect tab.texts(css(".remaining b")) == ["6,912"]
}
