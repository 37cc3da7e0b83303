import test_tabs { css, open_tab }
import ../playing { last_six, publish, shortlist }

with test_tabs

test "the last few formulas are listed, and picking one fills in every blank but files nothing" {
  tab = open_tab("/")
  for week in 1..=3 { publish(tab, week) }
  expect tab.texts(css(".remaining b")) == ["18"] and tab.count(css(".shortlist")) == 0
  publish(tab, 4)
  expect shortlist(tab) == last_six

  tab.click("Keep ½ of last week")
  tab.click(last_six[1])
  tab.reload()
  marks = ["Plays 2, sales 6, concerts 2", "Cap plays at 8", "Cap sales at 8", "Cap concerts at 4"]
  expect marks.all(mark => tab.is_checked(mark)) and tab.is_checked("Keep ¼ of last week")
  expect tab.is_visible("The desk") and not tab.is_disabled("File this formula")

  // The list follows the pencil too.
  expect tab.is_checked(last_six[1])
  tab.click("Count all plays")
  expect last_six.filter(formula => tab.is_checked(formula)) == [last_six[4]]
}
