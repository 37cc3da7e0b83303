import test_tabs { css, open_tab, role, wait }
import ../playing { book, publish, style_of }

with test_tabs

test "the heading No. sits over the positions" {
  tab = open_tab("/")
  tab.resize(each(360, 800, 1366), 800)
  publish(tab, 1)
  wait(1s)
  heading = tab.bounding_box(css("th:first-child button > :first-child"))
  expect tab.texts(css("th:first-child button > :first-child")) == ["No."]
  for position in tab.bounding_boxes(css(".position")) {
    expect (position.x - heading.x).abs() <= 2.0
  }
}

test "the first screen shows what every song has booked, with no positions yet" {
  tab = open_tab("/")
  book(tab, 1, 7, 3)
  expect tab.is_visible("£110 of £120")
  expect tab.texts(css(".position")) == ["?", "?", "?", "?"]
  expect tab.texts(css(".released")) == ["out 1 Mar", "out 3 Mar", "out 4 Mar", "out 5 Mar"]
  expect tab.texts(css(".figure.channel-plays")) == ["3", "7", "1", "5"]
  expect tab.texts(css(".figure.channel-sales")) == ["1", "5", "7", "6"]
  expect tab.texts(css(".figure.channel-concerts")) == ["3", "1", "3", "0"]
  expect style_of(tab, css("tr:has(.ours) .figure.channel-concerts")).contains("25%")
}

test "a tie with our single goes to the older release" {
  tab = open_tab("/")

  // Launderette Waltz, our single and Glitter Tax all score 46, and came out in that order.
  book(tab, 5, 6, 0)
  publish(tab, 1)
  expect tab.texts(css(".title"))
    == ["Launderette Waltz", "Test Pressing", "Glitter Tax", "Wrong Platform"]
  expect tab.texts(css(".position")) == ["1", "2", "3", "4"]
  expect tab.count(css(".score")) == 0
}

test "a chart can be sorted by a figure, and keeps its positions" {
  tab = open_tab("/")
  publish(tab, 1)
  tab.click(role(:button, "Concerts"))
  expect tab.texts(css(".figure.channel-concerts")) == ["0", "1", "3", "4"]
  expect tab.texts(css(".position")) == ["2", "1", "4", "3"]
}
