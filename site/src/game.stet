// The puzzle that's being played, and the moves that change its notes. Each change is reported to
// helping.stet, and then saved by saves.stet.
import extra/undo { History }
import ./chains { arrows_along }
import ./helping { Change }
import ./hints { Hint }
import ./hotels { Hotel }
import ./logbook { Case, MorningNumber }
import ./morning { Morning }
import ./notes { Arrow, Cross, Notes }
import ./outlook { Outlook }
import ./replay
import ./routes { find_routes }
import ./saves
import ./selection

// These need saves.stet to have started, so a file that imports both has to name this one first.
pub var case = saves.logbook.latest()
pub var morning = Morning(@case.hotel, @case.number)
pub var written = saves.logbook.notes_on(@case, @morning.puzzle)
var history = History<Notes>.new()

// The loungers that a drag has passed through. Its arrows show at once, but they're only written
// down when it ends.
pub var trail: List<Int> = []

pub live puzzle = @morning.puzzle
pub live deck = @puzzle.deck
pub live notes = with_chain(@written, @trail)
pub live outlook = Outlook.on(@puzzle, @notes)
pub live guest_routes = find_routes(@deck)
pub live is_solved = @morning.is_solved(Outlook.on(@puzzle, @written))
pub live result = saves.casebook.result_on(@case)
pub live can_undo = @history.can_undo()
pub live can_redo = @history.can_redo()

fn with_chain(take changed: Notes, chain: [Int]) -> Notes {
  for arrow in arrows_along(chain) { changed.draw(arrow) }

  changed
}

pub fn visit(hotel: Hotel) {
  if hotel == @case.hotel { return }
  saves.read_again()
  open(saves.logbook.latest_at(hotel))
}

pub fn skip_mornings(count: Int) { go_to(MorningNumber.of(@case.number + count) else return) }

// Going to the present morning leaves it as it is, with its Undo.
pub fn go_to(number: MorningNumber) {
  if number == @case.number { return }
  saves.read_again()
  open(Case { ..@case, number })
}

pub fn next_morning() {
  saves.read_again()
  open(saves.casebook.next_unsolved(@case))
}

fn open(chosen: Case) {
  celebrate.stop()
  replay.close()
  @case = chosen
  @morning = Morning(chosen.hotel, chosen.number)
  @written = saves.logbook.notes_on(chosen, @morning.puzzle)
  selection.select(none)
  @history.clear()
  report_and_save(:other_puzzle)
}

// Takes over what another tab has written on this puzzle. Undo would erase that, so it starts
// afresh.
pub fn catch_up(latest: Notes) {
  if latest == @written { return }
  @written = latest
  @history.clear()
  @trail.clear()
  helping.heed(:replacement)
}

// Going back to the lounger before takes the last arrow away again.
pub fn drag_to(lounger: Int) {
  if @trail.get(@trail.size - 2) == lounger {
    _ = @trail.pop()
  } else if @trail.is_empty() or @deck.neighbors[@trail[@trail.size - 1]].has(lounger) {
    @trail.push(lounger)
  }

  helping.heed(:drag)
}

pub fn cancel_drag() {
  @trail.clear()
  helping.heed(:drag)
}

pub fn finish_drag() {
  chain = copy @trail
  write(it => it = with_chain(it, chain))
}

pub fn cycle_arrow(earlier: Int, later: Int) { write(it => it.cycle(Arrow { earlier, later })) }

pub fn pick_wave(lounger: Int, wave: Int) {
  write(it => it.pick(lounger, wave, @puzzle.wave_count))
}

pub fn toggle_cross(lounger: Int, wave: Int) { write(it => it.toggle(Cross { lounger, wave })) }

pub fn follow(hint: Hint) { write(it => hint.apply(edit it)) }

pub fn clear() { write(it => it = Notes {}) }

pub fn undo() {
  saves.read_again()
  @history.undo(edit @written)
  report_and_save(:replacement)
}

pub fn redo() {
  saves.read_again()
  @history.redo(edit @written)
  report_and_save(:replacement)
}

fn write(make_change: fn(edit Notes)) {
  saves.read_again()
  was_solved = @is_solved
  before = copy @written
  make_change(edit @written)
  if @written != before { @history.record(before) }
  is_win = @is_solved and not was_solved
  if is_win { saves.enter([@case], :win) }
  report_and_save(:move(before))
  if is_win { celebrate() }
}

// A drag doesn't outlast a change to the written notes.
fn report_and_save(change: Change) {
  @trail.clear()
  helping.heed(change)
  saves.save_notes()
}

// The last towel has time to unroll before night falls.
action celebrate() {
  restart if running

  selection.select(none)
  await sleep(1s)
  if @is_solved and replay.time is none { helping.show_answer() }
}
