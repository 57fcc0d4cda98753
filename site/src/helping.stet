// Gives help, which is a hint, a check or the answer. Only this file puts a hint or Check's message
// up, or takes it away.
import ./advice { choose_remark }
import ./game
import ./hints { Hint, choose_hint, rest_of }
import ./mistakes { count_mistakes }
import ./notes { Notes }
import ./outlook { Outlook }
import ./replay
import ./saves

// The notes that Check was asked about, and how often it's been asked again since it answered.
data Check { notes: Notes, repeats: Int = 0 }

// What the game has just done to the notes on show, even if that has left them as they were.
pub type Change =
  // The player has drawn, picked, crossed out or cleared.
  | move(before: Notes)
  // A drag has gone on, gone back or been given up. Nothing has been written down.
  | drag
  // Undo, Redo or another tab has put other notes in their place.
  | replacement
  | other_puzzle

pub var hint: Hint? = none
var checked: Check? = none

pub live so_far = saves.casebook.help_on(game.case)

// A hint gives way as soon as a drag has drawn something, since that may be trouble of its own.
pub live remark =
  choose_remark(game.puzzle, game.notes, if game.trail.size < 2 { @hint } else { none })

pub live can_check =
  not game.notes.is_empty() and @hint is none and not game.is_solved and replay.time is none

pub live wrong_count = @checked.map(it => count_mistakes(game.morning, it.notes))
pub live check_repeats = @checked?.repeats else 0

// The proofs about hints take it for granted that the one on show was made for these notes. Page
// tests check that after every event.
tested claim @hint is none or is_hint_current()

// Check's message is about the notes that are on show, and is only up while Check can be used.
tested claim @checked is none or (@checked?.notes == game.notes and @can_check)

// Until there's a result, no help is on show that the casebook doesn't have.
tested claim game.result is not none or @hint is none or @so_far.hints > 0
tested claim game.result is not none or @checked is none or @so_far.hints > 0
tested claim game.result is not none or replay.time is none or @so_far.has_seen_answer

// A step that's been followed in part may no longer be the one that would be chosen. It still has
// to be just what its own reason gives.
fn is_hint_current() -> Bool {
  chosen = choose_hint(game.morning, game.written)
  some(:step(step)) = @hint else return @hint == chosen
  conclusion = step.reason.conclusion(game.puzzle, Outlook.on(game.puzzle, game.written))
  chosen is some(:step(_)) and step.conclusion == conclusion and not conclusion.is_empty()
}

// The game reports every change, and this decides what outlasts it.
pub fn heed(change: Change) {
  match (change, @hint) {
    (:drag, _) => {}
    (:move(before), some(:step(step))) => @hint = rest_of(step, game.puzzle, before, game.written)
    else => @hint = none
  }

  if @checked is some(shown) and (shown.notes != game.notes or change == :other_puzzle) {
    @checked = none
  }
}

pub fn dismiss() {
  @hint = none
  @checked = none
}

// Shows a hint in place of any message, or follows the one that's showing.
pub fn advance_hint() {
  saves.read_again()
  @checked = none
  if @hint.take() is some(followed) {
    game.follow(followed)
    return
  }

  @hint = choose_hint(game.morning, game.written)
  if @hint is not none { saves.enter([game.case], :hint) }
}

// A check uses the answer, so it counts as a hint. Asking again tells nothing new, and is free.
pub fn check() {
  saves.read_again()
  if not @can_check { return }
  if edit @checked is some(shown) {
    shown.repeats += 1
    return
  }

  saves.enter([game.case], :hint)
  show_check()
}

// This is a function of its own so that app.stet can claim what comes before it.
fn show_check() { @checked = Check { notes: game.notes } }

// Starts the replay, in place of any message.
pub fn show_answer() {
  saves.read_again()
  saves.enter([game.case], :answer)
  game.cancel_drag()
  @checked = none
  replay.start(game.puzzle.wave_count)
}
