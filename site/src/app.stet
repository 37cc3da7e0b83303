import widgets/dialog
import widgets/tooltips
import ./game
import ./views/charts { Charts }
import ./views/desk { Desk }
import ./views/notebook { Notebook }
import ./views/planner { Planner }
import ./views/results { Results }

view Page() {
  <div class="page">
    <header class="masthead dark">
      <h1>"Cracking the " <span>"Weekly Chart"</span></h1>
    </header>
    if game.outcome is some(outcome) {
      <Results outcome={outcome}/>
    } else if game.climb is some(climb) {
      <Planner climb={climb}/>
    } else {
      <main class="workbench"><Desk/><Charts/><Notebook/></main>
    }
    <tooltips.Tooltips/>
    <dialog.ConfirmDialog/>
  </div>
}
