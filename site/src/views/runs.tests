import test_tabs { BrowserTab, css, open_tab, wait }
import ../playing { book, book_sales, gamble, publish }

with test_tabs

// A line of 14-pixel type is at least that tall.
fn has_readable_labels(tab: BrowserTab) -> Bool {
  labels = tab.bounding_boxes(css(".runs text"))
  labels.size > 8
    and labels.all(label => label.height >= 14.0 and labels.count(it => it.overlaps(label)) == 1)
}

test "the drawing's labels can be read on any screen, and none covers another" {
  width = each(320, 1366)
  (tab, climbing) = (open_tab("/"), open_tab("/", browser: "another"))
  tab.resize(width, 800)
  for week in 1..=8 { publish(tab, week) }
  expect has_readable_labels(tab)

  climbing.resize(width, 800)
  gamble(climbing)
  book_sales(climbing, [3, 5, 5, 6, 7])
  climbing.click("Release the single")
  wait(3s)
  expect climbing.is_visible("A silver disc") and has_readable_labels(climbing)
}

test "the drawing follows each song from its first chart" {
  tab = open_tab("/")
  expect tab.count(css(".run")) == 0
  publish(tab, 1)
  book(tab, 6, 6, 0)
  publish(tab, 2)
  book(tab, 0, 0, 0)
  publish(tab, 3)

  // The weeks are 60 apart from 0, and the positions are 24 apart from 14.
  expect tab.texts(css(".run.ours text")) == ["3", "1", "6"]
  expect tab.attribute(css(".run.ours .real"), "d")
    == "M0 62 C30 62 30 14 60 14 C90 14 90 134 120 134"

  // Polite Thunder comes in third in week 3, with 30 points behind 60 and 48.
  expect tab.count(css(".run")) == 6
  expect tab.count(css(`.run .real[d="M120 62"]`)) == 1
}
