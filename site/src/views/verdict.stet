// What the notebook makes of the player's pencil marks.
import ../game
import ../rules/formula { Formula }
import ../rules/notebook { Objection }
import ./formula_text { FormulaText }
import ./objection { Evidence }

pub view VerdictNote() {
  <div class="verdict edged-note" class.refuted={game.objection is not none} role="status">
    match game.verdict {
      :possible(count) => <p>{encouragement(count)}</p>
      :ruled_out(example, objection) => <Refutation example={example} objection={objection}/>
    }
  </div>
}

fn encouragement(count: Int) -> Text {
  others = game.notebook.candidates.size - 1
  if game.guess.marks().is_empty() {
    "The small numbers count the formulas that are left. Pick anything crossed out to see why."
  } else if game.guess.formula() is none {
    "So far, so good. Your marks match {count.with_noun("formula", "formulas")}."
  } else if others > 0 {
    "Nothing rules this out, but that goes for {others.with_noun("other", "others")} too."
  } else {
    "This is the only formula that fits every chart. You've cracked it!"
  }
}

view Refutation(example: Formula, objection: Objection) {
  <p>
    <b class="danger">"Ruled out. "</b>
    if game.guess.formula() is none {
      "However you finish it, it fails. The best try is "
      <FormulaText formula={example}/>
      ". "
    }
    "It would swap these two in the {objection.single.name} single's "
    <button class="link" on.click={show(objection)}>"week {objection.week}"</button>
    ":"
  </p>
  <Evidence objection={objection} formula={example}/>
}

fn show(objection: Objection) {
  game.show_week(objection.single, objection.week)
  Window.scroll_into_view("charts")
}
