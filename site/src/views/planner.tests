import test_tabs { BrowserTab, css, open_tab, role }
import ../playing {
  bad_formula, book_sales, crack, dear_formula, formula_of, gamble, gamble_badly, last_six,
  open_notebook, open_plan, pencil_in, release_anyway, release_week, secret, shortlist, style_of,
}

with test_tabs

test "the planner forecasts each week's position and margin" {
  tab = open_tab("/")
  crack(tab)
  expect tab.texts(css(".filed b"))
    == ["2 × plays", "6 × sales up to 6", "2 × concerts up to 4", "¼ of last week"]
  expect tab.has_text(css(".terms"), "done for £280") and tab.has_text(css(".terms"), "£20 for the")

  // The single scores 24, 30, 43, 34 and 8, and needs 18, 32, 38, 42 and 53.
  book_sales(tab, [4, 4, 4, 4])
  tab.type("Concerts in week 3", "5")
  tab.type("Radio plays in week 3", "2")
  expect tab.texts(css(".points.ours")) == ["24", "30", "43", "34", "8"]
  expect tab.texts(css(".expected")) == ["#5", "#5", "#3", "#6", "#8"]
  expect tab.texts(css(".margin"))
    == ["✓ 6 to spare", "2 points short", "✓ 5 to spare", "8 points short", "45 points short"]
  expect tab.is_visible("You expect to keep 2 of 5 promises.") and tab.count(css(".kept")) == 2
  expect tab.texts(css(".spent")) == ["£230 of £320"]
}

test "a tower is stacked to scale" {
  tab = open_tab("/")
  crack(tab)

  // The top score is 64, so with a point of headroom each point is 2 high.
  book_sales(tab, [4])
  for label in ["Radio plays", "Shop sales", "Concerts"] { tab.type("{label} in week 2", "7") }
  week = `[aria-label="Week 2"]`
  for (name, height) in [("lingering", 12), ("plays", 40), ("sales", 112), ("concerts", 128)] {
    expect tab.attribute(css("{week} .layer.channel-{name}"), "height") == "{height}"
  }

  expect tab.attribute(css("{week} .needed"), "y1") == "{144 - 2 * 32}"
  expect tab.texts(css("{week} .points")) == ["38", "26", "48", "64", "57", "32", "30"]

  // The towers are 25 apart, and the oldest song is fourth of seven with 38 points.
  expect tab.attribute(css("{week} .tower:first-of-type .rival"), "height") == "76"
  expect style_of(tab, css("{week} .tower:first-of-type")).contains("78px")
  expect style_of(tab, css("{week} .tower:has(.ours)")).contains("153px")

  // That's 25 bookings out of 32.
  expect style_of(tab, css(".meter")).contains("78%")
}

test "the forecast follows the filed formula, even when it's wrong" {
  tab = open_tab("/")
  gamble(tab)
  book_sales(tab, [3, 5, 5, 6, 7])
  expect tab.texts(css(".expected")) == ["#5", "#4", "#3", "#1", "#1"]
}

test "the forecast charts list every song's figures and score" {
  tab = open_tab("/")
  crack(tab)
  book_sales(tab, [3, 5])
  tab.click(role(:tab, "Wk 2"))
  expect tab.texts(css(".title"))[..4]
    == ["Umbrella for Two", "Ring Road Romeo", "Moth to a Fridge", "Told You So"]
  expect tab.texts(css(".score")) == ["57", "48", "38", "34", "32", "30", "26"]
  expect tab.texts(css(".figure.channel-sales")) == ["6", "4", "3", "5", "2", "3", "1"]
  expect tab.texts(css(".run.ours text")) == ["5", "4", "8", "8", "8"]
}

test "the planner prices a wrong formula's own climb, and the real price waits for the results" {
  tab = open_tab("/")
  gamble(tab)
  expect tab.has_text(css(".terms"), "done for £260") and tab.texts(css(".spent")) == ["£0 of £350"]
  expect not tab.screen().contains("£280")

  book_sales(tab, [3, 5, 5, 6, 7])
  tab.click("Release the single")
  expect tab.texts(css(".reached")) == ["#5", "#4", "#3", "#1", "#2"]
  expect tab.is_visible("A silver disc") and tab.texts(css(".prize dd")).last() == "£280"
}

test "a right gamble is priced in the same words as a wrong one, and can go platinum" {
  (tab, wrong) = (open_tab("/"), open_tab("/", browser: "another"))
  gamble(wrong)
  gamble(tab, secret)
  expect tab.has_text(css(".terms"), "By your formula it can be done for £280.")
  expect tab.texts(css(".spent")) == ["£0 of £370"]
  expect tab.texts(css(".terms"))[0].replace("£280", "£260") == wrong.texts(css(".terms"))[0]

  book_sales(tab, [3, 5, 5, 6, 6])
  tab.type("Radio plays in week 5", "3")
  tab.click("Release the single")
  expect tab.is_visible("Platinum!")
}

test "a formula that needs more than the real chart gets more, and all of it can be spent" {
  tab = open_tab("/")
  gamble(tab, dear_formula)
  expect tab.has_text(css(".terms"), "done for £490") and tab.texts(css(".spent")) == ["£0 of £580"]

  book_sales(tab, [12, 12, 12, 12, 10])
  release_anyway(tab, "Release the single")
  tab.reload()
  expect tab.texts(css(".prize dd")) == ["1", "4 of 5", "£580", "£280"]
}

test "a wrong formula's budget may be too small for the real chart" {
  tab = open_tab("/")
  gamble_badly(tab)
  expect tab.has_text(css(".terms"), "done for £260") and tab.texts(css(".spent")) == ["£0 of £350"]

  book_sales(tab, [2, 6, 6, 6, 6])
  expect tab.is_visible("You expect to keep 5 of 5 promises.")
  tab.click("Release the single")
  expect tab.texts(css(".reached")) == ["#6", "#5", "#5", "#6", "#5"]
  expect tab.is_visible("The bargain bin") and tab.texts(css(".prize dd")).last() == "£380"
}

// The odds of each coming week, and then of them all.
fn odds(tab: BrowserTab) -> List<Text> { tab.texts(css(".odds")) + tab.texts(css(".overall-odds")) }

test "the odds count the notebook's formulas, and follow the charts that come out" {
  tab = open_tab("/")
  gamble(tab)
  book_sales(tab, [3, 5, 5, 6, 7])
  expect odds(tab) == [54, 54, 30, 84, 16, 4].map(count => "{count} of 1,368")
  tab.click("Release week 1")
  expect odds(tab) == [18, 18, 12, 4, 4].map(count => "{count} of 18")
  expect style_of(tab, css(`[aria-label="Week 4"] .chance`)).contains("66%")
}

test "pencil marks change no forecast, but planning with them does, and the filed formula stands" {
  tab = open_tab("/")
  gamble(tab)
  book_sales(tab, [3, 5, 5, 6, 7])
  for week in 1..=4 { release_week(tab, week) }
  expect tab.texts(css(".charted")) == ["#5", "#4", "#3", "#1"]
  open_notebook(tab)
  expect shortlist(tab) == last_six and tab.is_visible("The forecasts are using this formula.")
  tab.click(last_six[3])
  open_plan(tab)
  expect tab.texts(css(".expected")) == ["#1"] and odds(tab) == ["4 of 6", "4 of 6"]

  open_notebook(tab)
  tab.click("Plan with this formula")
  expect tab.texts(css(".expected")) == ["#2"] and tab.texts(css(".margin")) == ["6 points short"]
  tab.reload()
  expect tab.texts(css(".filed .formula")) == [last_six[3]]
  expect tab.texts(css(".spent")) == ["£260 of £350"] and odds(tab) == ["4 of 6", "4 of 6"]
  expect tab.has_text(css(".terms"), "By the formula that you filed it can be done for £260.")

  tab.type("Radio plays in week 5", "3")
  tab.type("Shop sales in week 5", "6")
  expect odds(tab) == ["6 of 6", "6 of 6"]
  tab.click("Release week 5")
  expect tab.texts(css(".reached")) == ["#5", "#4", "#3", "#1", "#1"]
  expect tab.is_visible("A gold disc") and tab.texts(css(".prize dd"))[2..] == ["£280", "£280"]
}

test "the player can switch back to the filed formula, while it's in the notebook" {
  tab = open_tab("/")
  gamble(tab)
  book_sales(tab, [3, 5, 5, 6, 7])
  for (cap, last_week) in [("Cap sales at 6", "#2"), ("Count all sales", "#1")] {
    open_notebook(tab)
    tab.click(cap)
    tab.click("Plan with this formula")
    expect tab.texts(css(".expected")).last() == last_week
  }

  open_notebook(tab)
  tab.click("Erase")
  expect tab.is_disabled("Plan with this formula")
}

test "a formula that's dropped is owned up to, and forecasts until the player switches" {
  tab = open_tab("/")
  gamble_badly(tab)
  book_sales(tab, [2, 6, 6, 6, 6])
  expect tab.count(css(".dropped-formula")) == 0 and not tab.is_visible("Ruled out")
  tab.click("Release week 1")
  expect tab.has_text(css(".dropped-formula"), "Your formula is out. In the second single's week 1")
  expect tab.texts(css(".rank")) == ["#5", "#6"] and tab.texts(css(".total")) == ["11", "16"]
  expect tab.texts(css(".named")) == ["Polite Thunder", "Told You So"]
    and tab.is_visible("Ruled out")
  expect tab.texts(css(".expected")) == ["#4", "#3", "#2", "#1"]
  expect odds(tab) == [3, 0, 0, 0, 0].map(count => "{count} of 63")
  expect not tab.is_disabled("Release week 2")

  tab.click("choose another")
  expect tab.is_visible("6,912 › 2,664 › 63")
  pencil_in(tab, formula_of([2, 6, 2], [:six, :uncapped, :six], :half))
  tab.click("Plan with this formula")
  expect tab.count(css(".dropped-formula")) == 0 and tab.texts(css(".spent")) == ["£260 of £350"]
  expect tab.texts(css(".charted")) == ["#6"]

  open_notebook(tab)
  pencil_in(tab, bad_formula)
  expect tab.is_disabled("Plan with this formula")

  open_plan(tab)
  for at, sales in [8, 9, 8, 0] { tab.type("Shop sales in week {at + 2}", "{sales}") }
  expect tab.texts(css(".expected")) == ["#4", "#3", "#2", "#7"]
  release_anyway(tab, "Release the single")
  tab.reload()
  expect tab.texts(css(".reached")) == ["#6", "#4", "#3", "#2", "#7"]
  expect tab.is_visible("A silver disc") and tab.texts(css(".prize dd"))[2..] == ["£270", "£380"]
  expect tab.texts(css(".surprise"))
    == ["Forecast #5", "As forecast", "As forecast", "As forecast", "As forecast"]
  expect tab.texts(css(".yours"))
    == ["1 × plays up to 4 + 8 × sales up to 6 + 1 × concerts + ½ of last week"]
}

test "the briefing says whether the forecasts use the filed formula" {
  tab = open_tab("/")
  tab.resize(1366, 900)
  gamble(tab)
  switches = [
    ("Cap sales at 6", "Every forecast now uses", "By the formula that you filed"),
    ("Count all sales", "Every forecast uses your formula", "By your formula"),
  ]

  for (cap, heading, terms) in switches {
    open_notebook(tab)
    expect tab.texts(css(".spent")) == ["£0 of £350"]
    for label in [cap, "Plan with this formula"] { tab.click(label) }
    expect tab.texts(css(".filed h3")) == [heading] and tab.texts(css(".spent")) == ["£0 of £350"]
    expect tab.texts(css(".terms"))[0].starts_with("{terms} it can be done for £260.")
  }
}
