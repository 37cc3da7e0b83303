import widgets/tooltips
import ./views/charts { Charts }
import ./views/desk { Desk }
import ./views/notebook { Notebook }

view Page() {
  <div class="page">
    <header class="masthead dark">
      <h1>"Cracking the " <span>"Weekly Chart"</span></h1>
    </header>
    <main class="workbench">
      <Desk/>
      <Charts/>
      <Notebook/>
    </main>
    <tooltips.Tooltips/>
  </div>
}
