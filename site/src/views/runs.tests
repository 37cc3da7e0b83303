import test_tabs { BrowserTab, css, open_tab, wait }
import ../playing { book_sales, gamble, publish }

with test_tabs

// A line of 14-pixel type is at least that tall.
fn has_readable_labels(tab: BrowserTab) -> Bool {
  labels = tab.bounding_boxes(css(".runs text"))
  labels.size > 8
    and labels.all(label => label.height >= 14.0 and labels.count(it => it.overlaps(label)) == 1)
}

test "the drawing's labels can be read on any screen, and none covers another" {
  width = each(320, 1366)
  (tab, climbing) = (open_tab("/"), open_tab("/", browser: "another"))
  tab.resize(width, 800)
  for week in 1..=8 { publish(tab, week) }
  expect has_readable_labels(tab)

  climbing.resize(width, 800)
  gamble(climbing)
  book_sales(climbing, [3, 5, 5, 6, 7])
  climbing.click("Release the single")
  wait(3s)
  expect climbing.is_visible("A silver disc") and has_readable_labels(climbing)
}
