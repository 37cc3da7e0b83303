import test_tabs { css, open_tab, wait }
import ../playing { publish }

with test_tabs

test "the heading No. sits over the positions" {
  tab = open_tab("/")
  tab.resize(each(360, 800, 1366), 800)
  publish(tab, 1)
  wait(1s)
  heading = tab.bounding_box(css("th:first-child button > :first-child"))
  expect tab.texts(css("th:first-child button > :first-child")) == ["No."]
  for position in tab.bounding_boxes(css(".position")) {
    expect (position.x - heading.x).abs() <= 2.0
  }
}
