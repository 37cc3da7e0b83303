// One button serves the desk, the notebook and the plan, so it stays at the foot of the window.
import icons { Icon }
import ../game

pub view Undo() {
  <div class="undo dark">
    <button disabled={not game.can_undo} on.click={game.undo()}>
      <Icon name={icons.undo_2}/>"Undo"
    </button>
  </div>
}
