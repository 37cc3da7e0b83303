// How the page tests read and make saved games.
import json { Json }
import test_tabs { BrowserTab, open_blank_tab }
import ./rules/figures { Figures, PerChannel }
import ./rules/formula { Formula }
import ./rules/guess { Guess }

// The key and the fields' names are written apart from the game's own, since players' saves have
// them. Any field can be left out, as the versions from before it did.
pub const save_key = "weekly-chart"

pub data Save is Json {
  puzzle: Int? = none,
  published: List<Figures>? = none,
  plan: Figures? = none,
  guess: Guess? = none,
  filed: Formula? = none,
  switched_to: Formula? = none,
  campaign: List<Figures>? = none,
  weeks_out: List<Formula>? = none,
  released: List<Figures>? = none,
  is_release_final: Bool? = none,
}

pub fn saved_text(tab: BrowserTab) -> Text? { tab.stored(:local, save_key) }

pub fn save_of(tab: BrowserTab) -> Save {
  text = saved_text(tab) else panic("nothing has been saved")
  json.decode_strict<Save>(text) catch e { panic("the save has changed its form: {e}") }
}

// The page takes these for another tab's saves. A tab that's frozen doesn't hear of them.
pub fn store(tab: BrowserTab, save: Save, is_heard: Bool = true) {
  store_text(tab, json.encode(save), is_heard: is_heard)
}

pub fn store_text(tab: BrowserTab, text: Str?, is_heard: Bool = true) {
  tab.store(:local, save_key, text, is_heard: is_heard)
}

pub fn open_on(text: Str?) -> BrowserTab {
  tab = open_blank_tab()
  store_text(tab, text)
  tab.visit("/")
  tab
}

pub type Part = puzzle | published | plan | guess | campaign

// A save that another tab could have left, which differs from this one in just that part.
pub fn Save.differing_in(take self, part: Part) -> Save {
  match part {
    :puzzle => @puzzle = @puzzle.map(number => number + 1)
    :published => if edit @published is some(weeks) { nudge(edit weeks[0]) }
    :plan => if edit @plan is some(plan) { nudge(edit plan) }
    :guess => if edit @guess is some(guess) {
      guess.weights = PerChannel { plays: 3, sales: 5, concerts: 2 }
    }
    :campaign => if edit @campaign is some(weeks) { nudge(edit weeks[0]) }
  }

  self
}

// This takes a play away, so as to keep within the budget, or else books the first.
fn nudge(edit week: Figures) { week.plays = (week.plays - 1).abs() }
