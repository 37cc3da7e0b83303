import test_tabs { css, open_tab, role }
import ../playing { find_the_secret, publish }

with test_tabs

test "a fader that goes over the budget pulls the others down" {
  tab = open_tab("/")
  tab.type("Radio plays this week", "10")
  expect [tab.value("Shop sales this week"), tab.value("Concerts this week")] == ["1", "1"]
  expect tab.is_visible("£120 of £120")
}

test "the desk closes after the eighth week" {
  tab = open_tab("/")
  for week in 1..=8 { publish(tab, week) }
  expect tab.is_visible("Week 8 of 8") and tab.count(css(".fader")) == 0
  expect tab.texts(role(:tab)).last() == "Wk 8"
}

test "a run of all eight weeks saves nothing for the climb, and its last formula is no gamble" {
  tab = open_tab("/")
  tab.resize(1366, 900)
  find_the_secret(tab)
  expect tab.texts(css(".news"))
    == ["Test Pressing climbs to No. 2. This chart rules out 1 formula."]

  for week in 7..=8 { publish(tab, week) }
  expect tab.has_text(css(".desk"), "The single has run its course.")
  tab.click("File this formula")
  expect tab.count(css("dialog")) == 0 and tab.texts(css(".spent")) == ["£0 of £300"]
  expect tab.has_text(css(".terms"), " £0 for the weeks that you saved")
}
