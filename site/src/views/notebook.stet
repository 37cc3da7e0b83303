// The notebook shows what's still possible, and is also the form that the formula is filled in on.
import ../final_moves { Question }
import ../game
import ./blanks { Blanks }
import ./shortlist { Shortlist }
import ./verdict { VerdictNote }
import ./weights { WeightTriangle }

// During the climb, `on.switch` hears when the penciled formula has taken over the forecasts.
pub view NotebookPanel(on.switch) {
  <section class="panel notebook" aria-labelledby="notebook-title" tabindex="-1">
    <header>
      <h2 id="notebook-title">"The notebook"</h2>
      <p class="trail">{game.counts.map(count => count.with_commas()).join(" › ")}</p>
    </header>
    <div class="spread">
      <Remaining count={game.notebook.candidates.size}/>
      <p class="hint">"Pick a record for the weights. Its gold rim wears away as formulas drop."</p>
      <WeightTriangle/>
    </div>
    <Blanks/>
    <VerdictNote/>
    <Shortlist/>
    <footer>
      <button disabled={game.guess.marks().is_empty()} on.click={game.erase()}>"Erase"</button>
      if game.stage is :trial {
        <button
          class="primary big"
          disabled={not game.is_guess_usable}
          on.click={final_moves.file_or_release(:file, event.time_stamp, gamble_question())}
        >
          "File this formula"
        </button>
      } else if game.guess.formula() == game.formula_in_use {
        <p class="in-use">"The forecasts are using this formula."</p>
      } else {
        <button
          class="primary big"
          disabled={not game.is_guess_usable}
          on.click={if game.switch_formula() { on.switch() }}
        >
          "Plan with this formula"
        </button>
      }
    </footer>
  </section>
}

fn gamble_question() -> Question? {
  left = game.notebook.candidates.size
  if left <= 1 { return none }
  detail = "It's one of {left.with_commas()} that still fit. Filing ends the first single's run. "
    + "The second's charts will drop more, and you can plan with another, but you can't file again. "
    + "The budget will come from your formula, so a wrong one may leave you short, and can't go "
    + "platinum."
  Question { title: "Take the gamble?", detail, accept: "File it" }
}

view Remaining(count: Int) {
  <p class="remaining" role="status">
    <b key={count}>{count.with_commas()}</b>
    if count == 1 { " formula fits" } else { " formulas fit" }
  </p>
}
