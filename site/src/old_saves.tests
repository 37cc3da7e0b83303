// Games that earlier versions saved.
import test_tabs { BrowserTab, css, open_tab }
import ./playing { dear_formula, gamble, near_miss, release_anyway }
import ./rules/figures { Amount, Figures }
import ./rules/formula { Formula }
import ./rules/guess { Guess }
import ./rules/helpers { did }
import ./saves { Save, store }

with test_tabs

fn sales_only(amounts: [Amount]) -> List<Figures> { amounts.map(sales => did(0, sales, 0)) }

// Opens a gamble in puzzle 1, as the first versions saved it. They gave any formula £370.
fn open_old_save(formula: Formula, sales: [Amount], is_released: Bool = false) -> BrowserTab {
  var save = Save {
    puzzle: 1,
    published: [did(4, 4, 4)],
    plan: did(4, 4, 4),
    guess: Guess.of(formula),
    filed: formula,
    campaign: sales_only(sales),
  }

  if is_released { save.released = save.campaign }
  tab = open_tab("/")
  store(tab, save)
  tab.reload()
  tab
}

test "a finished game that the first version saved opens on the same result" {
  tab = open_old_save(near_miss, [3, 5, 5, 6, 7], is_released: true)
  expect tab.is_visible("A silver disc")
  expect tab.texts(css(".prize dd")) == ["1", "4 of 5", "£260", "£280"]
  expect tab.texts(css(".reached")) == ["#5", "#4", "#3", "#1", "#2"]
  expect tab.texts(css(".surprise"))[3..] == ["As forecast", "Forecast #1"]
}

test "a single that was out stays out, though it cost more than its budget now is" {
  tab = open_old_save(near_miss, [5, 6, 6, 8, 12], is_released: true)
  expect tab.is_visible("A silver disc")
  expect tab.texts(css(".prize dd")) == ["1", "4 of 5", "£370", "£280"]
}

test "a climb that was being planned keeps its bookings, and gets its own formula's budget" {
  tab = open_old_save(near_miss, [5, 6, 6, 8, 12])
  expect List.filled_by(5, at => tab.value("Shop sales in week {at + 1}"))
    == ["5", "6", "6", "8", "12"]
  expect tab.is_visible("£370 of £350") and tab.is_visible("£20 over")
  for sales in ["12", "11"] {
    tab.type("Shop sales in week 5", sales)
    expect tab.is_disabled("Release the single") and tab.is_disabled("Release week 1")
  }

  tab.type("Shop sales in week 5", "10")
  expect tab.count(css(".week-out")) == 0 and not tab.is_disabled("Release week 1")
  tab.click("Release the single")
  expect tab.texts(css(".prize dd")) == ["1", "4 of 5", "£350", "£280"]
}

// In the first version, a frozen tab could release a campaign that was over the budget.
test "a release that didn't count doesn't end the game, now that the budget is larger" {
  tab = open_old_save(dear_formula, [6, 6, 6, 8, 12], is_released: true)
  expect tab.is_visible("The climb") and tab.texts(css(".spent")) == ["£380 of £580"]
  release_anyway(tab, "Release week 1")
  expect tab.count(css(".week-out")) == 1
  release_anyway(tab, "Release the single")
  expect tab.texts(css(".prize dd")) == ["1", "4 of 5", "£380", "£280"]
}

// In the first version, a frozen tab could release its campaign into the next puzzle's save.
test "a release that was saved before any filing doesn't skip the climb" {
  tab = open_tab("/")
  store(tab, Save { released: sales_only([3, 3, 3, 3, 3]) })
  gamble(tab)
  expect tab.is_visible("The climb") and tab.texts(css(".spent")) == ["£0 of £350"]
}
