// The keyboard's shortcuts.
import widgets/shortcuts { Command, Keys, Listener }
import ./game
import ./replay

pub type Shortcut =
  | move(Int)
  | deselect
  | pick(wave: Int)
  | cross(wave: Int)
  | hint
  | undo
  | redo
  | leave_replay

var listener = Listener()

pub fn press(event: KeyEvent) {
  shortcut = @listener.press(event, available()) else return
  if not event.repeat or repeats(shortcut) { run(shortcut) }
}

// Whether it acts again and again while its key is held.
table repeats(shortcut: Shortcut) -> Bool {
  :move(_) or :undo or :redo or :deselect or :leave_replay => true
  :pick(_) or :cross(_) or :hint                           => false
}

fn available() -> List<Command<Shortcut>> {
  if replay.time is none { return commands(game.puzzle.wave_count) }
  [command(:leave_replay, "Back to the puzzle", "escape")]
}

pub fn commands(wave_count: Size) -> List<Command<Shortcut>> {
  var all: List<Command<Shortcut>> = [
    command(:move(1), "Select the next lounger", "n"),
    command(:move(-1), "Select the previous lounger", "p"),
    command(:deselect, "Select nothing, and hide the hint", "escape"),
    command(:hint, "Show a hint, or follow it", "h"),
    command(:undo, "Undo", "mod+z"),
    command(:redo, "Redo", "mod+shift+z"),
  ]
  for wave in 1..=wave_count {
    all.push(command(:pick(wave), "Came in wave {wave}", "{wave}"))
    all.push(command(:cross(wave), "Cross out wave {wave}", "x {wave}"))
  }

  all
}

fn command(id: Shortcut, label: Str, keys: Keys) -> Command<Shortcut> {
  Command { id, label, keys }
}

fn run(shortcut: Shortcut) {
  match shortcut {
    :move(step) =>
      game.select(game.selected.map(it => (it + step).floor_mod(game.deck.size())) else 0)
    :deselect => {
      game.select(none)
      game.dismiss_hint()
      game.drop_trail()
    }
    :pick(wave) => if game.selected is some(lounger) { game.pick_wave(lounger, wave) }
    :cross(wave) => if game.selected is some(lounger) { game.toggle_cross(lounger, wave) }
    :hint => game.advance_hint()
    :undo => game.undo()
    :redo => game.redo()
    :leave_replay => replay.close()
  }
}
