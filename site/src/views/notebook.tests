import test_tabs { BrowserTab, css, open_tab, wait }
import ../playing { ask_to_gamble, book, file_anyway, pencil_in, publish, secret, style_of }
import ../rules/formula { all_weights }
import ../saves { Save, store }

with test_tabs

// The counts in these tests were worked out by a separate program.
test "the notebook starts with every formula, and counts them down" {
  tab = open_tab("/")
  expect tab.texts(css(".remaining b")) == ["6,912"]
  expect tab.count(css(".record")) == 36 and tab.count(css(".dropped")) == 0

  for week in 1..=3 { publish(tab, week) }
  expect tab.texts(css(".remaining b")) == ["18"]
  expect tab.is_visible("6,912 › 1,368 › 60 › 18")
}

test "before the first chart, the notebook is the same whatever the secret is" {
  tab = open_tab("/")
  first = notebook_contents(tab)
  expect first.has("Plays 2, sales 6, concerts 2: 192 left")
  for number in 2..=6 {
    store(tab, Save { puzzle: number })
    expect tab.is_visible("Puzzle {number}") and notebook_contents(tab) == first
  }

  // A tooltip of the browser's own would get past that comparison.
  expect tab.count(css(".notebook[title], .notebook [title], .notebook title")) == 0
}

fn notebook_contents(tab: BrowserTab) -> List<Text> {
  var contents = tab.texts(css(".notebook"))
  for weights in all_weights() {
    name = "Plays {weights.plays}, sales {weights.sales}, concerts {weights.concerts}"
    contents.push(tab.attribute(css(".record [data-tip^=\"{name}\"]"), "data-tip") else "")
  }

  contents
}

test "each record and each choice shows how many formulas still have it" {
  tab = open_tab("/")
  for week in 1..=2 { publish(tab, week) }

  expect tab.texts(css(".record:not(.dropped) text")) == ["5·3·2", "4·4·2", "3·5·2", "2·6·2"]
  rim = css(`[aria-label="Plays 2, sales 6, concerts 2"] + svg .rim`)
  expect tab.attribute(rim, "pathLength") == "192"
  expect style_of(tab, rim).replace(",", "").contains("24 192")

  // These are the caps on plays, sales and concerts, and then the lingering.
  expect tab.texts(css(".left")).join(" ") == "0 36 12 12 0 20 20 20 15 15 15 15 60 0 0"
  expect tab.texts(css(".choice.dropped b")) == ["4", "4", "½", "¾"]
}

test "pencil marks fill in the formula, and are kept" {
  tab = open_tab("/")
  expect tab.texts(css(".weight")) == ["?", "?", "?"]
  tab.click("Plays 5, sales 3, concerts 2")
  tab.click("Cap sales at 4")
  tab.click("Cap sales at 6")
  tab.reload()

  expect tab.texts(css(".weight")) == ["5", "3", "2"]
  expect tab.is_checked("Cap sales at 6") and tab.is_checked("Plays 5, sales 3, concerts 2")
  expect not tab.is_checked("Cap sales at 4") and not tab.is_checked("Cap plays at 6")
}

test "a record's count shows for the keyboard, as it does for the mouse" {
  tab = open_tab("/")
  for week in 1..=2 { publish(tab, week) }
  tab.hover("Plays 5, sales 3, concerts 2")
  wait(1s)
  expect tab.is_visible("Plays 5, sales 3, concerts 2: 12 left")

  tab.hover("How to play")
  tab.press_in("Plays 2, sales 7, concerts 1", "right")
  wait(1s)
  expect tab.is_visible("Plays 2, sales 6, concerts 2: 24 left")
}

// Filing

test "only a whole formula that's still in the notebook can be filed" {
  tab = open_tab("/")
  publish(tab, 1)
  tab.click("Plays 2, sales 6, concerts 2")
  expect tab.is_disabled("File this formula")
  pencil_in(tab, secret)
  expect not tab.is_disabled("File this formula")

  tab.click("Keep ½ of last week")
  publish(tab, 2)
  expect tab.is_disabled("File this formula")
}

test "a gamble is asked about first, and can be called off" {
  tab = open_tab("/")
  ask_to_gamble(tab, secret)
  expect tab.has_text(css("dialog"), "It's one of 1,368 that still fit.")
  expect tab.has_text(css("dialog"), "you can plan with another, but you can't file again")
  expect tab.has_text(css("dialog"), "The budget will come from your formula")
  tab.press("escape")
  expect tab.is_visible("Week 2 of 8")

  file_anyway(tab)
  expect tab.is_focused(css("h2", text: "The climb"))
  expect tab.texts(css(".spent")) == ["£0 of £370"]
}

test "filing is a gamble until the very last formula" {
  tab = open_tab("/")
  for week in 1..=4 { publish(tab, week) }
  book(tab, 0, 8, 0)
  publish(tab, 5)
  pencil_in(tab, secret)
  expect tab.is_visible("Nothing rules this out, but that goes for 1 other too.")
  tab.click("File this formula")
  expect tab.has_text(css("dialog"), "It's one of 2 that still fit.")
  tab.press("escape")

  book(tab, 0, 6, 4)
  publish(tab, 6)
  expect tab.is_visible("This is the only formula that fits every chart. You've cracked it!")
  tab.click("File this formula")
  expect tab.is_visible("The climb")
}
