import test_tabs { BrowserTab, css, open_tab, wait }
import ../playing { book_sales, dear_formula, gamble, release_anyway }

with test_tabs

fn has_uncut_scores(tab: BrowserTab) -> Bool {
  wait(1s)
  (scores, lines) = (tab.bounding_boxes(css(".points")), tab.bounding_boxes(css(".needed")))
  scores.size == 37 and lines.size == 5 and scores.all(score => {
    scores.count(other => other.overlaps(score)) == 1 and not lines.any(line => {
      line.x <= score.x + score.width / 2.0 <= line.x + line.width
        and score.y < line.y < score.y + score.height
    })
  })
}

test "the towers' scores can be read on a phone, and neither the dashed line nor another cuts one" {
  set_time_limit(120s)
  tab = open_tab("/")
  if each(false, true) {
    gamble(tab)
    book_sales(tab, [3, 5, 5, 6, 7])
  } else {
    // These scores run to three digits.
    gamble(tab, dear_formula)
    for week in 1..=5 { tab.type("Radio plays in week {week}", "8") }
  }

  for screen in [320, 360, 430, 667, 844, 932, 1366] {
    tab.resize(screen, 740)
    expect has_uncut_scores(tab)

    // A line of 12-pixel type is at least 13 tall. The last width is no phone's.
    expect screen == 1366 or tab.bounding_boxes(css(".points")).all(score => score.height >= 13.0)
  }
}

test "the plan leaves the browser's tab its name, and each tower names its own song" {
  name = "Cracking the Weekly Chart"
  tab = open_tab("/")
  gamble(tab)
  expect tab.title() == name
  tab.reload()
  expect tab.title() == name
  for sheet in ["Notebook and charts", "The plan"] {
    tab.click(sheet)
    expect tab.title() == name
  }

  // A browser's tooltip is the title that's directly inside a group.
  expect tab.count(css(".tower")) == 37 and tab.count(css(".tower > title")) == 37
  expect tab.name_of(css(`[aria-label="Week 1"] .tower`, showing: "48")) == "Ring Road Romeo"
  expect tab.name_of(css(`[aria-label="Week 1"] .tower:has(.ours)`)) == "Told You So"

  for release in ["Release week 1", "Release the single"] {
    release_anyway(tab, release)
    expect tab.title() == name
  }

  expect tab.is_visible("The bargain bin")
}
