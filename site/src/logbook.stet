// What's kept between visits: the notes on the puzzles that were played most recently.
import json { Json }
import ./hotels { Hotel }
import ./notes { Notes }
import ./puzzle { Puzzle }

// The whole logbook is saved after each move, so it's kept short.
const max_puzzles_with_notes = 100

pub type MorningNumber = Int where it >= 1
pub data Case { hotel: Hotel, number: MorningNumber }

// A puzzle takes too long to make for `is_solved` to be worked out when it's needed. It's false in
// older saves.
pub data Entry { case: Case, notes: Notes, is_solved: Bool = false }

// The latest entry is last. A blank one is only there to mark the player's place at its hotel.
pub data Logbook { entries: List<Entry> = [] }

pub Case is Json
pub Entry is Json
pub Logbook is Json

pub fn Logbook.record(edit self, case: Case, notes: Notes, is_solved: Bool = false) {
  claim @entries.last() == Entry { case, notes, is_solved }

  // No other puzzle's notes are altered.
  claim every entry in @entries {
    entry == Entry { case, notes, is_solved } or (entry.case != case and (old @entries).has(entry))
  }

  // None are dropped, unless these are notes on a 101st puzzle. Even then, only one puzzle's are.
  spec others = (old @entries).filter(it => it.case != case and not it.notes.is_empty())
  claim if notes.is_empty() or others.size < 100 {
    every entry in others { @entries.has(entry) }
  }

  claim every a in others {
    every b in others { a == b or @entries.has(a) or @entries.has(b) }
  }

  // No unfinished puzzle loses its notes while a solved one could go in its place.
  claim if others.any(it => not it.is_solved and not @entries.has(it)) {
    every entry in others {
      not entry.is_solved or entry.case == @latest_at(entry.case.hotel)
    }
  }

  // A blank entry may mark the player's place, so it only gives way to another at its own hotel.
  claim every entry in old @entries {
    if entry.notes.is_empty() and entry.case.hotel != case.hotel { @entries.has(entry) }
  }

  @entries.retain(
    it => it.case != case and (it.case.hotel != case.hotel or not it.notes.is_empty())
  )
  prove @entries.count(it => not it.notes.is_empty()) == others.size
  is_full = @entries.count(it => not it.notes.is_empty()) >= max_puzzles_with_notes
  @entries.push(Entry { case, notes, is_solved })
  prove every entry in others { @entries.has(entry) }
  if is_full and not notes.is_empty() { @make_room() }
}

// Drops the oldest solved puzzle's notes, or the oldest unfinished one's if no solved one can go.
fn Logbook.make_room(edit self) {
  spec was = old self
  claim @entries.last() == was.entries.last()
  claim every entry in @entries { was.entries.has(entry) }
  claim every entry in was.entries { @entries.has(entry) or was.can_drop(entry) }
  claim every a in was.entries {
    every b in was.entries { a == b or @entries.has(a) or @entries.has(b) }
  }

  claim if was.entries.any(it => it.is_solved and was.can_drop(it)) {
    every entry in was.entries { entry.is_solved or @entries.has(entry) }
  }

  claim every hotel: Hotel { @latest_at(hotel) == was.latest_at(hotel) }

  oldest_solved = @entries.find_where(it => it.is_solved and @can_drop(it))
  oldest = oldest_solved else @entries.find_where(it => @can_drop(it)) else return
  _ = @entries.remove(oldest)
}

// The notes at the player's place in a hotel stay, however old they are.
fn Logbook.can_drop(self, entry: Entry) -> Bool {
  not entry.notes.is_empty() and entry.case != @latest_at(entry.case.hotel)
}

pub fn Logbook.latest(self) -> Case { @latest_at(@entries.last()?.case.hotel else :motel) }

pub fn Logbook.latest_at(self, hotel: Hotel) -> Case {
  @entries.last_where(entry => entry.case.hotel == hotel)?.case else Case { hotel, number: 1 }
}

// Saved text can say anything, so this leaves out any note that couldn't be made on the puzzle.
pub fn Logbook.notes_on(self, case: Case, puzzle: Puzzle) -> Notes {
  claim result.belong_on(puzzle)

  // Notes that could be made come back whole, in their order.
  claim match @entries.last_where(it => it.case == case) {
    some(saved) => if saved.notes.belong_on(puzzle) { result == saved.notes }
    none => result.is_empty()
  }

  var notes = Notes {}
  entry = @entries.last_where(it => it.case == case) else return notes
  for arrow in entry.notes.arrows {
    if puzzle.deck.neighbors.get(arrow.earlier) is some(near) and near.has(arrow.later) {
      notes.draw(arrow)
    }
  }

  notes.crosses = entry.notes.crosses.filter(
    it => 0 <= it.lounger < puzzle.size() and 1 <= it.wave <= puzzle.wave_count
  )
  notes
}
