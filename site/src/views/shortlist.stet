// The last few formulas, written out to pick from.
import ../game
import ./formula_text { FormulaText }

pub view Shortlist() {
  live formulas = game.notebook.shortlist()

  if not @formulas.is_empty() {
    <div class="shortlist" role="radiogroup" aria-labelledby="shortlist-title">
      <h3 id="shortlist-title">"What's left. Pick one to pencil it in."</h3>
      for formula in @formulas key formula {
        <label>
          <input
            type="radio"
            name="shortlist"
            checked={game.guess.formula() == formula}
            on.change={game.pick(formula)}
          />
          <FormulaText formula={formula}/>
        </label>
      }
    </div>
  }
}
