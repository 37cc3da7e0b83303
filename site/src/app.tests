import test_tabs { BrowserTab, css, open_tab, role, wait }
import ./playing {
  book, dear_formula, find_the_secret, gamble, gamble_badly, near_miss, open_notebook, publish,
  release_anyway, style_of,
}
import ./rules/figures { Amount, Figures }
import ./rules/formula { Formula }
import ./rules/guess { Guess }
import ./rules/helpers { did }
import ./saves { Save, store }

with test_tabs

test "the first screen shows what every song has booked, with no positions yet" {
  tab = open_tab("/")
  book(tab, 1, 7, 3)
  expect tab.is_visible("£110 of £120")
  expect tab.texts(css(".position")) == ["?", "?", "?", "?"]
  expect tab.texts(css(".released")) == ["out 1 Mar", "out 3 Mar", "out 4 Mar", "out 5 Mar"]
  expect tab.texts(css(".figure.channel-plays")) == ["3", "7", "1", "5"]
  expect tab.texts(css(".figure.channel-sales")) == ["1", "5", "7", "6"]
  expect tab.texts(css(".figure.channel-concerts")) == ["3", "1", "3", "0"]
  expect style_of(tab, css("tr:has(.ours) .figure.channel-concerts")).contains("25%")
}

test "a fader that goes over the budget pulls the others down" {
  tab = open_tab("/")
  tab.type("Radio plays this week", "10")
  expect [tab.value("Shop sales this week"), tab.value("Concerts this week")] == ["1", "1"]
  expect tab.is_visible("£120 of £120")
}

test "a tie with our single goes to the older release" {
  tab = open_tab("/")

  // Launderette Waltz, our single and Glitter Tax all score 46, and came out in that order.
  book(tab, 5, 6, 0)
  publish(tab, 1)
  expect tab.texts(css(".title"))
    == ["Launderette Waltz", "Test Pressing", "Glitter Tax", "Wrong Platform"]
  expect tab.texts(css(".position")) == ["1", "2", "3", "4"]
  expect tab.count(css(".score")) == 0
}

test "each week's chart shows how the songs moved, and stays on its tab" {
  tab = open_tab("/")
  publish(tab, 1)
  book(tab, 6, 6, 0)
  publish(tab, 2)

  // The scores are 58, 49, 41, 26 and 20.
  expect tab.texts(css(".title"))[..3] == ["Test Pressing", "Launderette Waltz", "Glitter Tax"]
  expect tab.texts(css(".movement")) == ["▲2", "▼1", "▼1", "=", "new"]

  tab.click(role(:tab, "Wk 1"))
  expect tab.texts(css(".title"))[2] == "Test Pressing"
  expect tab.texts(css(".movement")).all(movement => movement == "new")

  tab.click("Coming up")
  expect tab.texts(css(".title")).last() == "Polite Thunder"
  publish(tab, 3)
  expect tab.attribute(role(:tab, "Wk 3"), "aria-selected") == "true"
}

test "a double click publishes only one week" {
  tab = open_tab("/")
  tab.double_click(css(".desk .primary"))
  wait(1s)
  expect tab.is_visible("Week 2 of 8")
}

test "the desk closes after the eighth week" {
  tab = open_tab("/")
  for week in 1..=8 { publish(tab, week) }
  expect tab.is_visible("Week 8 of 8") and tab.count(css(".fader")) == 0
  expect tab.texts(role(:tab)).last() == "Wk 8"
}

fn sales_only(amounts: [Amount]) -> List<Figures> { amounts.map(sales => did(0, sales, 0)) }

// Opens a gamble in puzzle 1, as the first versions saved it. They gave any formula £370.
fn open_old_save(formula: Formula, sales: [Amount], is_released: Bool = false) -> BrowserTab {
  var save = Save {
    puzzle: 1,
    published: [did(4, 4, 4)],
    plan: did(4, 4, 4),
    guess: Guess.of(formula),
    filed: formula,
    campaign: sales_only(sales),
  }

  if is_released { save.released = save.campaign }
  tab = open_tab("/")
  store(tab, save)
  tab.reload()
  tab
}

test "a finished game that the first version saved opens on the same result" {
  tab = open_old_save(near_miss, [3, 5, 5, 6, 7], is_released: true)
  expect tab.is_visible("A silver disc")
  expect tab.texts(css(".prize dd")) == ["1", "4 of 5", "£260", "£280"]
  expect tab.texts(css(".reached")) == ["#5", "#4", "#3", "#1", "#2"]
  expect tab.texts(css(".surprise"))[3..] == ["As forecast", "Forecast #1"]
}

test "a single that was out stays out, though it cost more than its budget now is" {
  tab = open_old_save(near_miss, [5, 6, 6, 8, 12], is_released: true)
  expect tab.is_visible("A silver disc")
  expect tab.texts(css(".prize dd")) == ["1", "4 of 5", "£370", "£280"]
}

test "a climb that was being planned keeps its bookings, and gets its own formula's budget" {
  tab = open_old_save(near_miss, [5, 6, 6, 8, 12])
  expect List.filled_by(5, at => tab.value("Shop sales in week {at + 1}"))
    == ["5", "6", "6", "8", "12"]
  expect tab.is_visible("£370 of £350") and tab.is_visible("£20 over")
  for sales in ["12", "11"] {
    tab.type("Shop sales in week 5", sales)
    expect tab.is_disabled("Release the single") and tab.is_disabled("Release week 1")
  }

  tab.type("Shop sales in week 5", "10")
  expect tab.count(css(".week-out")) == 0 and not tab.is_disabled("Release week 1")
  tab.click("Release the single")
  expect tab.texts(css(".prize dd")) == ["1", "4 of 5", "£350", "£280"]
}

// In the first version, a frozen tab could release a campaign that was over the budget.
test "a release that didn't count doesn't end the game, now that the budget is larger" {
  tab = open_old_save(dear_formula, [6, 6, 6, 8, 12], is_released: true)
  expect tab.is_visible("The climb") and tab.texts(css(".spent")) == ["£380 of £580"]
  release_anyway(tab, "Release week 1")
  expect tab.count(css(".week-out")) == 1
  release_anyway(tab, "Release the single")
  expect tab.texts(css(".prize dd")) == ["1", "4 of 5", "£380", "£280"]
}

// In the first version, a frozen tab could release its campaign into the next puzzle's save.
test "a release that was saved before any filing doesn't skip the climb" {
  tab = open_tab("/")
  store(tab, Save { released: sales_only([3, 3, 3, 3, 3]) })
  gamble(tab)
  expect tab.is_visible("The climb") and tab.texts(css(".spent")) == ["£0 of £350"]
}

test "the drawing follows each song from its first chart" {
  tab = open_tab("/")
  expect tab.count(css(".run")) == 0
  publish(tab, 1)
  book(tab, 6, 6, 0)
  publish(tab, 2)
  book(tab, 0, 0, 0)
  publish(tab, 3)

  // The weeks are 60 apart from 0, and the positions are 24 apart from 14.
  expect tab.texts(css(".run.ours text")) == ["3", "1", "6"]
  expect tab.attribute(css(".run.ours .real"), "d")
    == "M0 62 C30 62 30 14 60 14 C90 14 90 134 120 134"

  // Polite Thunder comes in third in week 3, with 30 points behind 60 and 48.
  expect tab.count(css(".run")) == 6
  expect tab.count(css(`.run .real[d="M120 62"]`)) == 1
}

test "each chart has a headline, with the formulas that it ruled out" {
  tab = open_tab("/")
  expect tab.texts(css(".news")) == ["Here's what everyone has booked for week 1."]
  headlines = [
    "enters at No. 3. This chart rules out 5,544 formulas.",
    "climbs to No. 1. This chart rules out 1,308 formulas.",
    "slips to No. 2. This chart rules out 42 formulas.",
    "holds at No. 2. This chart rules out 12 formulas.",
    "holds at No. 2. This chart rules out nothing new.",
  ]

  for at, headline in headlines {
    publish(tab, at + 1)
    expect tab.texts(css(".news")) == ["Test Pressing {headline}"]
  }
}

test "every stage fits a phone, with no column of a chart cut off" {
  tab = open_tab("/")
  tab.resize(360, 740)
  expect fits_the_width(tab)
  gamble(tab)
  expect fits_the_width(tab) and tab.texts(css(".running-total")) == ["£0 of £350"]
  for week in 1..=2 { release_anyway(tab, "Release week {week}") }
  expect fits_the_width(tab)
  open_notebook(tab)
  expect fits_the_width(tab)
  release_anyway(tab, "Release the single")
  wait(3s)
  expect fits_the_width(tab)
}

fn fits_the_width(tab: BrowserTab) -> Bool {
  (column, frame) = (tab.bounding_box(css("th:last-child")), tab.bounding_box(css(".chart-table")))
  not tab.overflows_horizontally(css("html"))
    and column.x + column.width <= frame.x + frame.width + 1.0
}

test "at every stage, each tooltip is on something that the keyboard can reach" {
  out_of_reach = css(`[data-tip]:not(input, button, a[href], [tabindex="0"])`)
  tab = open_tab("/")
  expect tab.count(css("[data-tip]")) > 0 and tab.count(out_of_reach) == 0
  gamble(tab)
  expect tab.count(out_of_reach) == 0
  release_anyway(tab, "Release the single")
  expect tab.is_visible("The bargain bin") and tab.count(out_of_reach) == 0
}

test "a chart can be sorted by a figure, and keeps its positions" {
  tab = open_tab("/")
  publish(tab, 1)
  tab.click(role(:button, "Concerts"))
  expect tab.texts(css(".figure.channel-concerts")) == ["0", "1", "3", "4"]
  expect tab.texts(css(".position")) == ["2", "1", "4", "3"]
}

// Whichever screen the steps lead to, the browser's tab keeps the game's name.
fn wander(tab: BrowserTab) {
  always(() => tab.title() == "Cracking the Weekly Chart", () => tab.run_random_steps(60))
}

test "random clicks and reloads break neither the notebook nor the planner" {
  set_time_limit(120s)
  tab = open_tab("/")
  wander(tab)

  planner = open_tab("/", browser: "another")
  gamble(planner)
  wander(planner)
}

test "nor a climb that's under way, with a formula that has been dropped" {
  set_time_limit(120s)
  tab = open_tab("/")
  gamble_badly(tab)
  release_anyway(tab, "Release week 1")
  if each(false, true) { open_notebook(tab) }
  wander(tab)
}

test "Publish rests while the chart counts down, and then takes a press again" {
  tab = open_tab("/")
  tab.resize(1366, 900)
  for (week, left) in [(2, "1,368"), (2, "1,368"), (3, "60")] {
    tab.click(css(".desk .primary"))
    expect tab.is_visible("Week {week} of 8") and tab.texts(css(".remaining b")) == [left]
    wait(650ms)
  }
}

test "a run of all eight weeks saves nothing for the climb, and its last formula is no gamble" {
  tab = open_tab("/")
  tab.resize(1366, 900)
  find_the_secret(tab)
  expect tab.texts(css(".news"))
    == ["Test Pressing climbs to No. 2. This chart rules out 1 formula."]

  for week in 7..=8 { publish(tab, week) }
  expect tab.has_text(css(".desk"), "The single has run its course.")
  tab.click("File this formula")
  expect tab.count(css("dialog")) == 0 and tab.texts(css(".spent")) == ["£0 of £300"]
  expect tab.has_text(css(".terms"), " £0 for the weeks that you saved")
}
