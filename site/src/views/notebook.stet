// The notebook shows what's still possible, and is also the form that the formula is filled in on.
import ../game
import ./blanks { Blanks }
import ./verdict { VerdictNote }
import ./weights { WeightTriangle }

pub view Notebook() {
  <section class="panel notebook" aria-labelledby="notebook-title" tabindex="-1">
    <header>
      <h2 id="notebook-title">"The notebook"</h2>
      <p class="trail">{game.counts.map(count => count.with_commas()).join(" › ")}</p>
    </header>
    <div class="spread">
      <Remaining count={game.trial.notebook.candidates.size}/>
      <p class="hint">"Pick a record for the weights. Its gold rim wears away as formulas drop."</p>
      <WeightTriangle/>
    </div>
    <Blanks/>
    <VerdictNote/>
    <footer>
      <button disabled={game.guess.marks().is_empty()} on.click={game.erase()}>"Erase"</button>
    </footer>
  </section>
}

view Remaining(count: Int) {
  <p class="remaining" role="status">
    <b key={count}>{count.with_commas()}</b>
    if count == 1 { " formula fits" } else { " formulas fit" }
  </p>
}
