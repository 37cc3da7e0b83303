import widgets/dialog
import widgets/tooltips
import ./game
import ./presses
import ./views/charts { Charts }
import ./views/desk { Desk }
import ./views/help { Premise }
import ./views/masthead { Masthead }
import ./views/messages { Messages }
import ./views/notebook { NotebookPanel }
import ./views/planner { Planner }
import ./views/results { Results }
import ./views/undo { Undo }

view Page() {
  <div
    class="page"
    on.pointerup={presses.note_lift(event)}
    on.mousedown={presses.stop_second_half(event)}
  >
    <Masthead/>
    if game.stage is not :results(_) { <Undo/> }
    match game.stage {
      :trial => <Workbench/>
      :climb(climb) => <Planner climb={climb}/>
      :results(outcome) => <Results outcome={outcome}/>
    }
    <Messages/>
    <tooltips.Tooltips/>
    <dialog.ConfirmDialog/>
  </div>
}

view Workbench() {
  <main class="workbench">
    // On a phone, the premise's place beside the chart is far down the page.
    if game.week == 1 { <div class="narrow-only"><Premise/></div> }
    <Desk/>
    <Charts/>
    <NotebookPanel/>
  </main>
}
