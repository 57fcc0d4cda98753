// The two saves, which every tab shares. The logbook has the notes, and the casebook has the help
// and the results.
import storage
import ./casebook { Casebook, Event }
import ./game
import ./logbook { Case, Logbook }

live logbook_slot = storage.slot("logbook", Logbook {}, on.outside_change: take_in_logbook())

// This has a slot of its own, so that most moves needn't save it, and an older version of the page
// can't strip it. What's `:unsent` outlasts a browser that's killed.
live casebook_slot = storage.slot("casebook", Casebook(), area: :unsent)

pub live logbook = @logbook_slot.value
pub live casebook = @casebook_slot.value

// Page tests check after every event that the notes are all saved, along with whether they solve
// the puzzle, and that every win has a result.
tested claim game.written == @logbook.notes_on(game.case, game.puzzle)
tested claim game.is_solved == @logbook.entries.any(it => it.case == game.case and it.is_solved)

tested claim @logbook.entries.all(
  it => not it.is_solved or @casebook.result_on(it.case) is not none
)

task load {
  read_again()
  take_in_logbook()

  // Opening a puzzle saves it, which marks a win that an older save didn't. The first puzzle is
  // there without being opened.
  if game.is_solved { save_notes() }
}

// A tab that's frozen, or is in the back/forward cache, doesn't hear of another tab's saves. So it
// reads them when it wakes, and again before each move, in case that comes first.
task read_on_waking {
  loop {
    await Window.wait_for(["visibilitychange", "pageshow"])
    read_again()
  }
}

// This runs take_in_logbook if there's a save that this tab hasn't heard of.
pub fn read_again() {
  @casebook_slot.read_again()
  @logbook_slot.read_again()
}

fn take_in_logbook() {
  game.catch_up(@logbook.notes_on(game.case, game.puzzle))
  enter_old_wins()
}

// Saves the present puzzle's notes, and makes it the player's place.
pub fn save_notes() {
  enter_old_wins()

  // What the casebook couldn't save gets another try, ahead of the notes that it helped with.
  if @casebook_slot.has_failed {
    @casebook_slot.change(_ => {})
  }

  (case, notes, is_solved) = (game.case, game.written, game.is_solved)
  @logbook_slot.change(it => it.record(case, notes, is_solved: is_solved))
}

// A large casebook is slow to save, so that's only done for a morning that has no result.
pub fn enter(cases: [Case], event: Event) {
  unsolved = cases.filter(it => @casebook.result_on(it) is none)
  if unsolved.is_empty() { return }
  @casebook_slot.change(it => for case in unsolved { it.enter(case, event) })
}

// An old win is one that's in the notes and has no result, as a version with no casebook left it.
// They're looked for as the logbook comes in and before it goes out, so each has its result before
// its notes can change or go. The oldest saves don't mark their wins, which only show on the deck.
fn enter_old_wins() {
  // Another tab saves a result ahead of its notes, so a win of its own isn't taken for an old one.
  @casebook_slot.read_again()
  var won = @logbook.entries.filter(it => it.is_solved).map(it => it.case)
  if game.is_solved { won.push(game.case) }
  enter(won, :old_win)
}
