// Steps that the page tests share. Unless they say otherwise, they play the first puzzle.
import test_tabs { BrowserTab, css, open_blank_tab, wait }
import ./rules/figures { PerChannel }
import ./rules/formula { Cap, Formula, Linger, Weight }
import ./saves { Save, store }

// The weights and the caps are for plays, sales and concerts.
pub fn formula_of(weights: [Weight], caps: [Cap], linger: Linger) -> Formula {
  Formula {
    weights: PerChannel { plays: weights[0], sales: weights[1], concerts: weights[2] },
    caps: PerChannel { plays: caps[0], sales: caps[1], concerts: caps[2] },
    linger,
  }
}

pub const secret = formula_of([2, 6, 2], [:uncapped, :six, :four], :quarter)

// These two fit one even week. The first is wrong only in having no cap on sales, and gets a budget
// of £350. The second gets £580.
pub const near_miss = formula_of([2, 6, 2], [:uncapped, :uncapped, :four], :quarter)
pub const dear_formula = formula_of([4, 4, 2], [:eight, :six, :uncapped], :three_quarters)

// This fits one even week of puzzle 2, and the second single's first chart drops it.
pub const bad_formula = formula_of([1, 8, 1], [:four, :six, :uncapped], :half)

pub fn open_touch_tab(width: Int, height: Int, browser: Str = "tab") -> BrowserTab {
  tab = open_blank_tab(browser: browser)
  tab.add_touch_screen()
  tab.resize(width, height)
  tab.visit("/")
  tab
}

// What the faders show, as in "4, 4, 4".
pub fn desk(tab: BrowserTab) -> Text { faders(tab, "this week") }

pub fn climb_week(tab: BrowserTab, week: Int) -> Text { faders(tab, "in week {week}") }

fn faders(tab: BrowserTab, when: Str) -> Text {
  ["Radio plays", "Shop sales", "Concerts"].map(name => tab.value("{name} {when}")).join(", ")
}

// The plan has to fit the budget. Clearing the faders first stops one from pulling another down.
pub fn book(tab: BrowserTab, plays: Int, sales: Int, concerts: Int) {
  for label in ["Radio plays this week", "Shop sales this week", "Concerts this week"] {
    tab.type(label, "0")
  }

  tab.type("Radio plays this week", "{plays}")
  tab.type("Shop sales this week", "{sales}")
  tab.type("Concerts this week", "{concerts}")
}

pub fn pencil_in(tab: BrowserTab, formula: Formula) {
  (weights, caps) = (formula.weights, formula.caps)
  tab.click("Plays {weights.plays}, sales {weights.sales}, concerts {weights.concerts}")
  tab.click(cap_label("plays", caps.plays))
  tab.click(cap_label("sales", caps.sales))
  tab.click(cap_label("concerts", caps.concerts))
  tab.click(linger_label(formula.linger))
}

// The labels are spelled out here, so that a slip in the rules' tables can't change them too.
fn cap_label(channel: Str, cap: Cap) -> Text {
  match cap {
    :four => "Cap {channel} at 4"
    :six => "Cap {channel} at 6"
    :eight => "Cap {channel} at 8"
    :uncapped => "Count all {channel}"
  }
}

table linger_label(linger: Linger) -> Str {
  :quarter        => "Keep ¼ of last week"
  :half           => "Keep ½ of last week"
  :three_quarters => "Keep ¾ of last week"
}

pub fn publish(tab: BrowserTab, week: Int) {
  tab.click("Publish week {week}")
  wait(1s)
}

// This is for a week that isn't asked about.
pub fn release_week(tab: BrowserTab, week: Int) {
  tab.click("Release week {week}")
  wait(1s)
}

// Presses a button that releases, and says yes to its question.
pub fn release_anyway(tab: BrowserTab, button: Str) {
  tab.click(button)
  tab.click("Release it")
}

pub fn file_anyway(tab: BrowserTab) {
  tab.click("File this formula")
  tab.click("File it")
}

// Narrows the notebook to one formula in six weeks, and pencils it in.
pub fn find_the_secret(tab: BrowserTab) {
  for week in 1..=4 { publish(tab, week) }
  book(tab, 0, 8, 0)
  publish(tab, 5)
  book(tab, 0, 6, 4)
  publish(tab, 6)
  pencil_in(tab, secret)
}

pub fn crack(tab: BrowserTab) {
  find_the_secret(tab)
  tab.click("File this formula")
}

// Publishes one even week, and leaves open the question about filing the formula.
pub fn ask_to_gamble(tab: BrowserTab, formula: Formula = near_miss) {
  publish(tab, 1)
  pencil_in(tab, formula)
  tab.click("File this formula")
}

pub fn gamble(tab: BrowserTab, formula: Formula = near_miss) {
  ask_to_gamble(tab, formula)
  tab.click("File it")
}

pub fn gamble_badly(tab: BrowserTab) {
  store(tab, Save { puzzle: 2 })
  gamble(tab, bad_formula)
}

// The chooser's button is named for the puzzle that's being played.
pub fn start_puzzle(tab: BrowserTab, number: Int, from: Int = 1) {
  tab.click("Puzzle {from}")
  tab.type("Puzzle number", "{number}")
  tab.click("Start")
}

pub fn start_next_puzzle(tab: BrowserTab) {
  tab.click("Puzzle 1")
  tab.click("Start")
}

pub fn open_notebook(tab: BrowserTab) { tab.click("Notebook and charts") }

pub fn open_plan(tab: BrowserTab) { tab.click("The plan") }

pub fn book_sales(tab: BrowserTab, sales: [Int]) {
  for at, amount in sales { tab.type("Shop sales in week {at + 1}", "{amount}") }
}

// The formulas that four even weeks leave. The fourth is the secret.
pub const last_six: List<Text> = [
  "2 × plays up to 8 + 6 × sales up to 6 + 2 × concerts up to 4 + ¼ of last week",
  "2 × plays up to 8 + 6 × sales up to 8 + 2 × concerts up to 4 + ¼ of last week",
  "2 × plays up to 8 + 6 × sales + 2 × concerts up to 4 + ¼ of last week",
  "2 × plays + 6 × sales up to 6 + 2 × concerts up to 4 + ¼ of last week",
  "2 × plays + 6 × sales up to 8 + 2 × concerts up to 4 + ¼ of last week",
  "2 × plays + 6 × sales + 2 × concerts up to 4 + ¼ of last week",
]

pub fn shortlist(tab: BrowserTab) -> List<Text> { tab.texts(css(".shortlist .formula")) }

pub fn positions_out(tab: BrowserTab) -> List<Text> { tab.texts(css(".charted")) }

pub fn style_of(tab: BrowserTab, target: Str) -> Text { tab.attribute(target, "style") else "" }

pub const lost_save = "Your saved game couldn't be read, so this is a fresh one."
pub const dropped_move = "Another tab changed the game, so your move wasn't made."

// The messages that are on show, in a place where a screen reader announces them.
pub fn messages(tab: BrowserTab) -> List<Text> { tab.texts(css(`[role="alert"] .toast`)) }
