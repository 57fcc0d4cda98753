// The keyboard's shortcuts.
import browser
import widgets/shortcuts { Command, Keys, Listener, keys_of }
import ./dialogs { open_dialog }
import ./game
import ./helping
import ./replay
import ./selection

pub type Shortcut =
  | move(Int)
  | deselect
  | pick(wave: Int)
  | await_cross
  | cross(wave: Int)
  | hint
  | check
  | undo
  | redo
  | leave_replay

// These are the browser's names for them.
const modifiers: List<Text> = [
  "Alt", "AltGraph", "CapsLock", "Control", "Fn", "FnLock", "Hyper", "Meta", "NumLock",
  "ScrollLock", "Shift", "Super", "Symbol", "SymbolLock",
]

var listener = Listener()

// Whether the latest key to go down did so in the casebook. `press` would still hear it if the
// focus had been lost there, or if it were held until the casebook had closed.
var is_for_casebook = false

// This hears every key first, even those that a dialog keeps from `press`.
task overhear_keys { window.on_keydown(event => overhear(event), capture: true) }

fn overhear(event: KeyboardEvent) {
  if event.repeat { return }
  dialog = open_dialog()
  @is_for_casebook = dialog == :casebook
  if dialog is none { return }
  end_wait(KeyEvent {
    key: event.key,
    shift: event.shift_key,
    ctrl: event.ctrl_key,
    alt: event.alt_key,
    meta: event.meta_key,
  })
}

pub fn press(event: KeyEvent) {
  if @is_for_casebook { return }
  follows_x = selection.is_awaiting_cross
  end_wait(event)
  shortcut = @listener.press(event, available()) else return
  if event.repeat and not repeats(shortcut) { return }
  run(if follows_x and shortcut is :pick(wave) { :cross(wave) } else { shortcut })
}

// X waits for the next key to go down, other than a modifier or a second X.
fn end_wait(event: KeyEvent) {
  if event.repeat or modifiers.has(event.key) or keys_of(event) == "x" { return }
  selection.set_awaiting_cross(false)
}

// Whether it acts again and again while its key is held.
table repeats(shortcut: Shortcut) -> Bool {
  :move(_) or :undo or :redo or :deselect or :leave_replay => true
  :pick(_) or :await_cross or :cross(_) or :hint or :check => false
}

fn available() -> List<Command<Shortcut>> {
  if replay.time is not none {
    return [command(:leave_replay, "Back to the puzzle", "escape")]
  }

  // The listener soon gives up on a sequence, so it's given X as a key by itself.
  commands(game.puzzle.wave_count).filter(it => it.id is not :cross(_))
    + [command(:await_cross, "Cross out a wave", "x")]
}

pub fn commands(wave_count: Size) -> List<Command<Shortcut>> {
  var all: List<Command<Shortcut>> = [
    command(:move(1), "Select the next lounger", "n"),
    command(:move(-1), "Select the previous lounger", "p"),
    command(:deselect, "Select nothing, and hide the hint or the check", "escape"),
    command(:hint, "Show a hint, or follow it", "h"),
    command(:check, "Check your notes", "c"),
    command(:undo, "Undo", "mod+z"),
    command(:redo, "Redo", "mod+shift+z"),
  ]
  for wave in 1..=wave_count {
    all.push(command(:pick(wave), "Came in wave {wave}", "{wave}"))
    all.push(command(:cross(wave), "Cross out wave {wave}", "x {wave}"))
  }

  all
}

fn command(id: Shortcut, label: Str, keys: Keys) -> Command<Shortcut> {
  Command { id, label, keys }
}

fn run(shortcut: Shortcut) {
  match shortcut {
    :move(step) =>
      selection.select(selection.lounger.map(it => (it + step).floor_mod(game.deck.size())) else 0)
    :deselect => {
      selection.select(none)
      helping.dismiss()
      game.cancel_drag()
    }
    :pick(wave) => if selection.lounger is some(lounger) { game.pick_wave(lounger, wave) }
    :await_cross => selection.set_awaiting_cross(true)
    :cross(wave) => if selection.lounger is some(lounger) { game.toggle_cross(lounger, wave) }
    :hint => helping.advance_hint()
    :check => helping.check()
    :undo => game.undo()
    :redo => game.redo()
    :leave_replay => replay.close()
  }
}
