// The Dollhouse Plumber: stack rooms, watch the drains go in, and follow a lost ring down them.
import widgets/dialog
import ./commissions { Verdict }
import ./notebook { Notebook }
import ./rings { Commentary }
import ./stage { Stage }
import ./tray { Tray }

view Page() {
  <main class="workshop light">
    <header class="masthead"><h1>"The Dollhouse Plumber"</h1></header>
    <Tray/>
    <div class="stage" tabindex="-1">
      <Stage/>
      <Commentary/>
      <Verdict/>
    </div>
    <Notebook/>
    <dialog.ConfirmDialog/>
  </main>
}
