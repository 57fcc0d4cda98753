import widgets/dialog
import ./board { Board }
import ./desk { Desk }

view Page() {
  <div class="page light">
    <header class="masthead">
      <h1>"Towels Before Dawn"</h1>
    </header>
    <main>
      <Board/>
      <Desk/>
    </main>
    <dialog.ConfirmDialog/>
  </div>
}
