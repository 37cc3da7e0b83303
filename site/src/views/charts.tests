import test_tabs { css, open_tab, role }
import ../playing {
  book, book_sales, file_anyway, gamble, last_six, open_notebook, open_plan, pencil_in, publish,
  release_anyway, release_week, secret, shortlist,
}
import ../saves { save_of, store }

with test_tabs

test "each week's chart shows how the songs moved, and stays on its tab" {
  tab = open_tab("/")
  publish(tab, 1)
  book(tab, 6, 6, 0)
  publish(tab, 2)

  // The scores are 58, 49, 41, 26 and 20.
  expect tab.texts(css(".title"))[..3] == ["Test Pressing", "Launderette Waltz", "Glitter Tax"]
  expect tab.texts(css(".movement")) == ["▲2", "▼1", "▼1", "=", "new"]

  tab.click(role(:tab, "Wk 1"))
  expect tab.texts(css(".title"))[2] == "Test Pressing"
  expect tab.texts(css(".movement")).all(movement => movement == "new")

  tab.click("Coming up")
  expect tab.texts(css(".title")).last() == "Polite Thunder"
  publish(tab, 3)
  expect tab.attribute(role(:tab, "Wk 3"), "aria-selected") == "true"
}

test "each chart has a headline, with the formulas that it ruled out" {
  tab = open_tab("/")
  expect tab.texts(css(".news")) == ["Here's what everyone has booked for week 1."]
  headlines = [
    "enters at No. 3. This chart rules out 5,544 formulas.",
    "climbs to No. 1. This chart rules out 1,308 formulas.",
    "slips to No. 2. This chart rules out 42 formulas.",
    "holds at No. 2. This chart rules out 12 formulas.",
    "holds at No. 2. This chart rules out nothing new.",
  ]

  for at, headline in headlines {
    publish(tab, at + 1)
    expect tab.texts(css(".news")) == ["Test Pressing {headline}"]
  }
}

// During the climb

test "the notebook goes on, and each week that's out drops formulas" {
  tab = open_tab("/")
  gamble(tab)
  book_sales(tab, [3, 5, 5, 6, 7])
  release_week(tab, 1)
  open_notebook(tab)
  expect tab.texts(css(".remaining b")) == ["18"] and tab.count(css(".shortlist")) == 0
  expect tab.is_checked("Count all sales") and not tab.is_visible("File this formula")
  expect tab.texts(css(".news"))
    == ["Told You So enters at No. 5. This chart rules out 1,350 formulas."]

  tab.click("The first single")
  expect tab.texts(css(".news"))
    == ["Test Pressing enters at No. 3. This chart rules out 5,544 formulas."]
  expect tab.texts(css("#charts [role=tab]")) == ["Wk 1"]

  open_plan(tab)
  tab.click("Release week 2")
  open_notebook(tab)
  expect shortlist(tab) == last_six and tab.is_visible("6,912 › 1,368 › 18 › 6")
  expect tab.texts(css(".news"))
    == ["Told You So climbs to No. 4. This chart rules out 12 formulas."]
  expect tab.count(css(".score")) == 0
}

test "an objection leads to the chart of the single that it means" {
  tab = open_tab("/")
  gamble(tab)
  book_sales(tab, [3])
  tab.click("Release week 1")
  open_notebook(tab)
  tab.click("Plays 1, sales 1, concerts 8")
  expect tab.has_text(css(".verdict"), "in the first single's week 1:")
  expect tab.count(css(".disputed")) == 0
  tab.click("week 1")
  expect tab.is_visible("Test Pressing") and tab.count(css(".disputed")) == 2

  tab.click("Plays 3, sales 5, concerts 2")
  expect tab.has_text(css(".verdict"), "in the second single's week 1:")
  expect tab.count(css(".disputed")) == 0
  tab.click("week 1")
  expect tab.texts(css(".disputed .title")) == tab.texts(css(".named"))
  expect tab.attribute("The second single", "aria-pressed") == "true"
}

test "a climb that was filed blind has no chart until a week is out" {
  tab = open_tab("/")
  pencil_in(tab, secret)
  for label in ["Coming up", "File this formula", "File it"] { tab.click(label) }
  open_notebook(tab)
  expect tab.has_text(css(".news"), "You filed before any chart was published.")

  open_plan(tab)
  release_anyway(tab, "Release week 1")
  open_notebook(tab)
  expect tab.texts(css(".segmented button")) == ["The second single"]
}

test "a week that was never published isn't left on show, whichever tab files" {
  (tab, other) = (open_tab("/"), open_tab("/", browser: "elsewhere"))
  publish(tab, 1)
  pencil_in(tab, secret)
  tab.click("Coming up")
  if each(false, true) {
    gamble(other)
    store(tab, save_of(other), is_heard: false)
    tab.click("Erase")
  } else {
    file_anyway(tab)
  }

  open_notebook(tab)
  expect tab.attribute(role(:tab, "Wk 1"), "aria-selected") == "true"
  expect tab.texts(css(".position")) == ["1", "2", "3", "4"]
}
