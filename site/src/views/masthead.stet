// The bar across the top, with the stage that the game has reached.
import icons { Icon }
import widgets/dialog
import ../game
import ../rules/puzzle { PuzzleNumber, last_puzzle }
import ./help { Help }

pub view Masthead() {
  var is_helping = false
  var is_choosing = false

  <header class="masthead dark">
    <h1>"Cracking the " <span>"Weekly Chart"</span></h1>
    <ol aria-label="Stages">
      <Step label="Crack it" is_current={game.stage is :trial}/>
      <Step label="Plan the climb" is_current={game.stage is :climb(_)}/>
      <Step label="Results" is_current={game.stage is :results(_)}/>
    </ol>
    <div class="row">
      <button class="ghost" on.click={@is_helping = true}>
        <Icon name={icons.book_open}/>"How to play"
      </button>
      <button class="ghost" aria-haspopup="dialog" on.click={@is_choosing = true}>
        <Icon name={icons.disc_3}/>"Puzzle {game.number}"
      </button>
    </div>
  </header>
  if @is_helping { <Help on.close={@is_helping = false}/> }
  if @is_choosing { <Chooser on.close={@is_choosing = false}/> }
}

view Step(label: Str, is_current: Bool) {
  <li aria-current={if is_current { "step" } else { "false" }}>
    {label}
  </li>
}

view Chooser(on.close) {
  var chosen: PuzzleNumber? = game.next_number

  // If another tab has played on, this stays open to warn about the game as it now is.
  fn start() {
    if game.start(@chosen else return) { on.close() }
  }

  <dialog.Dialog aria-labelledby="chooser-title" on.close={on.close()}>
    <h2 id="chooser-title">"Start a puzzle"</h2>
    <form on.submit={start()}>
      // The warning takes the focus, so that a second Enter starts nothing.
      if game.has_begun and game.stage is not :results(_) {
        <p class="alert warning" tabindex="-1" autofocus>
          "The game that you're playing will be lost."
        </p>
      }
      <label>
        "Puzzle number"
        <input aria-label="Puzzle number" inputmode="numeric" value={edit @chosen}/>
        <small>
          "From 1 to {last_puzzle}. A friend who picks the same number gets the same chart."
        </small>
      </label>
      <footer>
        <button type="button" on.click={on.close()}>"Cancel"</button>
        <button class="primary" disabled={@chosen is none}>"Start"</button>
      </footer>
    </form>
  </dialog.Dialog>
}
