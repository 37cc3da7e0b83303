// Steps that the page tests share. They play the first puzzle, whose secret weights plays by 2,
// sales by 6 and concerts by 2, caps sales at 6 and concerts at 4, and keeps a quarter of a score.
import test_tabs { BrowserTab, css, open_blank_tab, wait }

pub fn open_touch_tab(width: Int, height: Int, browser: Str = "tab") -> BrowserTab {
  tab = open_blank_tab(browser: browser)
  tab.add_touch_screen()
  tab.resize(width, height)
  tab.visit("/")
  tab
}

// What the faders show, as in "4, 4, 4".
pub fn desk(tab: BrowserTab) -> Text { faders(tab, "this week") }

pub fn climb_week(tab: BrowserTab, week: Int) -> Text { faders(tab, "in week {week}") }

fn faders(tab: BrowserTab, when: Str) -> Text {
  ["Radio plays", "Shop sales", "Concerts"].map(name => tab.value("{name} {when}")).join(", ")
}

// The plan has to fit the budget. Clearing the faders first stops one from pulling another down.
pub fn book(tab: BrowserTab, plays: Int, sales: Int, concerts: Int) {
  for label in ["Radio plays this week", "Shop sales this week", "Concerts this week"] {
    tab.type(label, "0")
  }

  tab.type("Radio plays this week", "{plays}")
  tab.type("Shop sales this week", "{sales}")
  tab.type("Concerts this week", "{concerts}")
}

// Fills in the first puzzle's secret, apart from the cap on sales.
pub fn pencil_in(tab: BrowserTab, sales_cap: Str = "Cap sales at 6") {
  tab.click("Plays 2, sales 6, concerts 2")
  tab.click("Count all plays")
  tab.click(sales_cap)
  tab.click("Cap concerts at 4")
  tab.click("Keep ¼ of last week")
}

pub fn publish(tab: BrowserTab, week: Int) {
  tab.click("Publish week {week}")
  wait(1s)
}

// This is for a week that isn't asked about.
pub fn release_week(tab: BrowserTab, week: Int) {
  tab.click("Release week {week}")
  wait(1s)
}

// Narrows the notebook to one formula in six weeks, and files it.
pub fn crack(tab: BrowserTab) {
  for week in 1..=4 { publish(tab, week) }
  book(tab, 0, 8, 0)
  publish(tab, 5)
  book(tab, 0, 6, 4)
  publish(tab, 6)
  pencil_in(tab)
  tab.click("File this formula")
}

// Files a formula that's wrong only in having no cap on sales, after one week.
pub fn gamble(tab: BrowserTab) {
  publish(tab, 1)
  pencil_in(tab, sales_cap: "Count all sales")
  tab.click("File this formula")
  tab.click("File it")
}

// Publishes one even week, and files this formula.
pub fn gamble_on(tab: BrowserTab, weights: Str, caps: [Str], linger: Str) {
  publish(tab, 1)
  pencil_in_all(tab, weights, caps, linger)
  tab.click("File this formula")
  tab.click("File it")
}

pub fn pencil_in_all(tab: BrowserTab, weights: Str, caps: [Str], linger: Str) {
  tab.click(weights)
  for cap in caps { tab.click(cap) }
  tab.click("Keep {linger} of last week")
}

// Files a formula in puzzle 2 that its second single's first chart will drop.
pub fn gamble_badly(tab: BrowserTab) {
  tab.store(:local, "weekly-chart", `{"puzzle":2}`)
  caps = ["Cap plays at 4", "Cap sales at 6", "Count all concerts"]
  gamble_on(tab, "Plays 1, sales 8, concerts 1", caps, "½")
}

pub fn open_notebook(tab: BrowserTab) { tab.click("Notebook and charts") }

pub fn open_plan(tab: BrowserTab) { tab.click("The plan") }

pub fn book_sales(tab: BrowserTab, sales: [Int]) {
  for at, amount in sales { tab.type("Shop sales in week {at + 1}", "{amount}") }
}

// The formulas that four even weeks leave. The fourth is the secret.
pub const last_six: List<Text> = [
  "2 × plays up to 8 + 6 × sales up to 6 + 2 × concerts up to 4 + ¼ of last week",
  "2 × plays up to 8 + 6 × sales up to 8 + 2 × concerts up to 4 + ¼ of last week",
  "2 × plays up to 8 + 6 × sales + 2 × concerts up to 4 + ¼ of last week",
  "2 × plays + 6 × sales up to 6 + 2 × concerts up to 4 + ¼ of last week",
  "2 × plays + 6 × sales up to 8 + 2 × concerts up to 4 + ¼ of last week",
  "2 × plays + 6 × sales + 2 × concerts up to 4 + ¼ of last week",
]

pub fn shortlist(tab: BrowserTab) -> List<Text> { tab.texts(css(".shortlist .formula")) }

pub fn style_of(tab: BrowserTab, target: Str) -> Text { tab.attribute(target, "style") else "" }

pub const lost_save = "Your saved game couldn't be read, so this is a fresh one."
pub const dropped_move = "Another tab changed the game, so your move wasn't made."

// The messages that are on show, in a place where a screen reader announces them.
pub fn messages(tab: BrowserTab) -> List<Text> { tab.texts(css(`[role="alert"] .toast`)) }
