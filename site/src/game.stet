// The puzzle that's being played, and all that the player has done to it.
import extra/undo { History }
import ./advice { choose_remark }
import ./chains { arrows_along }
import ./hints { Hint, choose_hint, rest_of }
import ./hotels { Hotel }
import ./logbook { Case, MorningNumber }
import ./mistakes { count_mistakes }
import ./morning { Morning }
import ./notes { Arrow, Cross, Notes }
import ./outlook { Outlook }
import ./remarks { Remark }
import ./replay
import ./routes { find_routes }
import ./saves
import ./selection

// The notes that Check was asked about, and how often it's been asked again since it answered.
data Check { notes: Notes, repeats: Int = 0 }

pub var case = saves.logbook.latest()
pub var morning = Morning(@case.hotel, @case.number)
pub var written = saves.logbook.notes_on(@case, @morning.puzzle)
var history = History<Notes>.new()
pub var hint: Hint? = none
var checked: Check? = none

// The loungers that a drag has passed through. Its arrows show at once, but they're only written
// down when it ends.
pub var trail: List<Int> = []

pub live puzzle = @morning.puzzle
pub live deck = @puzzle.deck
pub live notes = with_chain(@written, @trail)
pub live outlook = Outlook.on(@puzzle, @notes)
pub live remark = current_remark()
pub live guest_routes = find_routes(@deck)
pub live is_solved = @morning.is_solved(Outlook.on(@puzzle, @written))
pub live result = saves.casebook.result_on(@case)
pub live help = saves.casebook.help_on(@case)
pub live can_undo = @history.can_undo()
pub live can_redo = @history.can_redo()

pub live can_check =
  not @notes.is_empty() and @hint is none and not @is_solved and replay.time is none

pub live wrong_count = @checked.map(it => count_mistakes(@morning, it.notes))
pub live check_repeats = @checked?.repeats else 0

// The proofs about hints take it for granted that the one on show was made for these notes. Page
// tests check that after every event.
tested claim @hint is none or @hint == fresh_hint()

// Check's message is about the notes that are on show, and is only up while Check can be used.
tested claim @checked is none or (@checked?.notes == @notes and @can_check)

// Until there's a result, no help is on show that the casebook doesn't have.
tested claim @result is not none or @hint is none or @help.hints > 0
tested claim @result is not none or @checked is none or @help.hints > 0
tested claim @result is not none or replay.time is none or @help.has_seen_answer

fn fresh_hint() -> Hint? {
  chosen = choose_hint(@morning, @written)
  if chosen is some(:step(_)) and @hint is some(:step(step)) {
    return rest_of(step, @puzzle, @written, @written)
  }

  chosen
}

// A hint gives way as soon as a drag has drawn something, since that may be trouble of its own.
fn current_remark() -> Remark? {
  choose_remark(@puzzle, @notes, if @trail.size < 2 { @hint } else { none })
}

fn with_chain(take changed: Notes, chain: [Int]) -> Notes {
  for arrow in arrows_along(chain) { changed.draw(arrow) }

  changed
}

pub fn visit(hotel: Hotel) {
  if hotel == @case.hotel { return }
  saves.read_again()
  open(saves.logbook.latest_at(hotel))
}

pub fn skip_mornings(count: Int) { go_to(MorningNumber.of(@case.number + count) else return) }

// Going to the present morning leaves it as it is, with its Undo.
pub fn go_to(number: MorningNumber) {
  if number == @case.number { return }
  saves.read_again()
  open(Case { ..@case, number })
}

pub fn next_morning() {
  saves.read_again()
  open(saves.casebook.next_unsolved(@case))
}

fn open(chosen: Case) {
  celebrate.stop()
  replay.close()
  @case = chosen
  @morning = Morning(chosen.hotel, chosen.number)
  @written = saves.logbook.notes_on(chosen, @morning.puzzle)
  selection.select(none)
  dismiss_check()
  @history.clear()
  after_change()
}

// Takes over what another tab has written on this puzzle. Undo would erase that, so it starts
// afresh.
pub fn catch_up(latest: Notes) {
  if latest == @written { return }
  @written = latest
  @history.clear()
  drop_trail()
  dismiss_hint()
}

// Going back to the lounger before takes the last arrow away again.
pub fn extend_trail(lounger: Int) {
  if @trail.get(@trail.size - 2) == lounger {
    _ = @trail.pop()
  } else if @trail.is_empty() or @deck.neighbors[@trail[@trail.size - 1]].has(lounger) {
    @trail.push(lounger)
  }

  dismiss_stale_check()
}

pub fn finish_trail() {
  chain = copy @trail
  write(it => it = with_chain(it, chain))
}

// Every change to the written notes ends with this.
pub fn drop_trail() {
  @trail.clear()
  dismiss_stale_check()
}

pub fn cycle_arrow(earlier: Int, later: Int) { write(it => it.cycle(Arrow { earlier, later })) }

pub fn pick_wave(lounger: Int, wave: Int) {
  write(it => it.pick(lounger, wave, @puzzle.wave_count))
}

pub fn toggle_cross(lounger: Int, wave: Int) { write(it => it.toggle(Cross { lounger, wave })) }

pub fn dismiss_hint() { @hint = none }

// Shows a hint, or follows the one that's showing.
pub fn advance_hint() {
  saves.read_again()
  dismiss_check()
  followed = @hint.take() else {
    @hint = choose_hint(@morning, @written)
    if @hint is not none { saves.enter([@case], :hint) }
    return
  }

  write(it => followed.apply(edit it))
}

// A check uses the answer, so it counts as a hint. Asking again tells nothing new, and is free.
pub fn check() {
  saves.read_again()
  if not @can_check { return }
  if edit @checked is some(shown) {
    shown.repeats += 1
    return
  }

  saves.enter([@case], :hint)
  show_check()
}

pub fn show_check() { @checked = Check { notes: @notes } }

pub fn dismiss_check() { @checked = none }

fn dismiss_stale_check() {
  if @checked is some(shown) and shown.notes != @notes { dismiss_check() }
}

pub fn show_answer() {
  saves.read_again()
  saves.enter([@case], :answer)
  drop_trail()
  dismiss_check()
  replay.start(@puzzle.wave_count)
}

pub fn clear() { write(it => it = Notes {}) }

pub fn undo() {
  saves.read_again()
  @history.undo(edit @written)
  after_change()
}

pub fn redo() {
  saves.read_again()
  @history.redo(edit @written)
  after_change()
}

fn write(make_change: fn(edit Notes)) {
  saves.read_again()
  was_solved = @is_solved
  before = copy @written
  make_change(edit @written)
  if @written != before { @history.record(before) }
  is_win = @is_solved and not was_solved
  if is_win { saves.enter([@case], :win) }
  shown = @hint.take()
  after_change()
  if shown is some(:step(step)) { @hint = rest_of(step, @puzzle, before, @written) }
  if is_win { celebrate() }
}

// The last towel has time to unroll before night falls.
action celebrate() {
  restart if running

  selection.select(none)
  await sleep(1s)
  if @is_solved and replay.time is none { show_answer() }
}

fn after_change() {
  drop_trail()
  dismiss_hint()
  saves.save_notes()
}
