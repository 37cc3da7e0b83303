import test_tabs { css, open_tab, role }
import ../playing {
  book_sales, gamble, gamble_badly, positions_out, release_anyway, release_week, secret,
}

with test_tabs

test "a week that's out shows its real chart with no scores, and can't be rebooked" {
  tab = open_tab("/")
  gamble(tab)
  book_sales(tab, [3, 5, 5, 6, 7])
  tab.double_click("Release week 1")
  expect positions_out(tab) == ["#5"] and tab.texts(css(".promise")) == ["✓ Promise kept"]
  expect tab.texts(css(".booked")) == ["Booked: 3 sales"]
  expect tab.count(css(`[aria-label="Week 1"] input`)) == 0 and tab.count(css(".fader")) == 12
  expect tab.texts(css(".spent")) == ["£260 of £350"]

  expect tab.is_visible("The real chart") and tab.count(css(".score")) == 0
  expect tab.texts(css(".title")) == tab.texts(css(".listed"))
  expect tab.texts(css(".figure.channel-sales")) == ["6", "6", "2", "1", "3", "1"]
  expect tab.count(css(".run.ours circle")) == 5 and tab.count(css(".run.ours circle.ahead")) == 4

  before = tab.screen()
  tab.reload()
  expect tab.screen() == before.replace("[Undo]", "[Undo, disabled]")

  tab.type("Shop sales in week 2", "6")
  tab.click(role(:tab, "Wk 2"))
  expect tab.is_visible("Your forecast") and tab.texts(css("tr:has(.ours) .score")) == ["40"]
}

test "a week that's out stays in its real order, whatever the formula says" {
  tab = open_tab("/")
  gamble_badly(tab)
  book_sales(tab, [2, 6, 6, 6, 6])
  expect tab.texts(css(".expected")) == ["#5", "#4", "#3", "#2", "#1"]
  release_week(tab, 1)
  expect positions_out(tab) == ["#6"] and tab.texts(css(".promise")) == ["✗ Promise broken"]
  expect tab.texts(css(".listed"))[4..] == ["Polite Thunder", "Told You So"]
  expect tab.texts(css(".title")) == tab.texts(css(".listed"))
  expect tab.texts(css(".run.ours text")) == ["6", "4", "3", "2", "1"]
  expect tab.is_visible("You expect to keep 4 of 5 promises.")

  // The promise that's already broken isn't asked about, and the results have the same chart.
  week_1 = tab.texts(css(".listed"))
  tab.click("Release the single")
  expect tab.is_visible("The bargain bin") and tab.texts(css(".title")) == week_1
}

test "the results are the same, however the weeks are released" {
  tab = open_tab("/")
  gamble(tab, secret)
  book_sales(tab, [3, 5, 5, 6, 6])
  tab.type("Radio plays in week 5", "3")

  one_by_one = each(0, 2, 4, 5)
  for week in 1..=one_by_one { release_week(tab, week) }
  if one_by_one < 5 { tab.click("Release the single") }
  expect tab.is_focused(css("h2", text: "Platinum!"))
  expect tab.texts(css(".reached")) == ["#5", "#4", "#3", "#1", "#1"]
  expect tab.texts(css(".surprise")) == List.filled(5, "As forecast")
  expect tab.texts(css(".prize dd")) == ["1", "5 of 5", "£280", "£280"]
}

test "a week is asked about just if its own forecast breaks its promise" {
  tab = open_tab("/")
  gamble(tab)

  // In week 2 the single scores 28, behind 57, 48, 38, 32 and 30.
  book_sales(tab, [3, 4])
  tab.click("Release week 1")
  tab.click("Release week 2")
  expect tab.has_text(css("dialog"), "Your forecast is No. 6, which breaks this week's promise.")
  tab.press("escape")
  expect positions_out(tab) == ["#5"]

  tab.click("Release the single")
  expect tab.has_text(css("dialog"), "This releases weeks 2 to 5 at once")
  tab.press("escape")
  release_anyway(tab, "Release week 2")
  expect positions_out(tab) == ["#5", "#6"]
}

test "nothing is released while a later week takes the total over the budget" {
  tab = open_tab("/")
  gamble(tab)
  book_sales(tab, [3, 5, 5, 10, 12])
  tab.click("Release week 1")
  tab.type("Concerts in week 5", "1")
  expect tab.is_disabled("Release week 2") and tab.is_disabled("Release the single")
}

test "weeks that fall short are asked about in turn, and the page says which are left" {
  tab = open_tab("/")
  tab.resize(1366, 900)
  gamble(tab)
  book_sales(tab, [2, 4])
  tab.type("Radio plays in week 1", "1")
  tab.type("Concerts in week 2", "2")
  expect tab.texts(css(".spent")) == ["£90 of £350"]
  expect tab.texts(css(".expected"))[..2] == ["#6", "#5"]
  expect tab.texts(css(".margin"))[..2] == ["4 points short", "1 point short"]

  for week in 1..=3 { release_anyway(tab, "Release week {week}") }
  expect positions_out(tab) == ["#6", "#5", "#8"]
  expect tab.texts(css(".booked"))
    == ["Booked: 1 play, 2 sales", "Booked: 4 sales, 2 concerts", "Booked: nothing"]
  expect tab.is_visible("This releases weeks 4 and 5 at once, and ends the game.")
  release_anyway(tab, "Release week 4")
  expect tab.is_visible("This releases week 5, and ends the game.")
}
