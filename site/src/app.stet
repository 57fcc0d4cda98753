import widgets/dialog
import widgets/tabs
import ./board { Board }
import ./casebook_dialog { CasebookDialog }
import ./desk { Desk }
import ./double_presses
import ./game
import ./helping
import ./hotels { Hotel }
import ./how_to_play { HowToPlay }
import ./keys
import ./replay
import ./saves

// A save replaces a puzzle's notes, so no move makes one without first reading what's there.
claim before saves.save_notes() { saves.read_again called }
claim never uses Storage.set except [saves.save_notes, saves.enter]

// The answer never shows before the casebook has been told.
claim before replay.start(_) { saves.enter(_, :answer) called }

// Nor does Check's message.
claim before helping.show_check() { saves.enter(_, :hint) called }

view Page() {
  <div class="page light" on.keydown={keys.press(event)}>
    <header class="masthead">
      <h1>"Towels Before Dawn"</h1>
      <tabs.Tabs
        id="hotels"
        aria-label="Hotels"
        items={Hotel.all}
        selected={game.case.hotel}
        on.select={game.visit(value)}
      >
        view label(hotel) { "{hotel.title} "<small>"{hotel.wave_count} waves"</small> }
      </tabs.Tabs>
      <HowToPlay/>
    </header>
    <main>
      <tabs.Panel id="hotels" class="poolside">
        <Board/>
        <Desk/>
      </tabs.Panel>
    </main>
    if casebook_dialog.is_open { <CasebookDialog/> }
    <dialog.ConfirmDialog/>
  </div>
}
