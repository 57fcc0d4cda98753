// The puzzle that's being played, and all that the player has done to it.
import storage
import extra/undo { History }
import ./advice { choose_remark }
import ./casebook { Casebook, Event, State }
import ./chains { arrows_along }
import ./hints { Hint, choose_hint, rest_of }
import ./hotels { Hotel }
import ./logbook { Case, Logbook, MorningNumber }
import ./mistakes { count_mistakes }
import ./morning { Morning }
import ./notes { Arrow, Cross, Notes }
import ./outlook { Outlook }
import ./remarks { Remark }
import ./replay
import ./routes { find_routes }
import ./selection

// The notes that Check was asked about, and how often it's been asked again since it answered.
data Check { notes: Notes, repeats: Int = 0 }

live saved = storage.slot("logbook", Logbook {}, on.outside_change: catch_up())

// This has a slot of its own, so that most moves needn't save it, and an older version of the page
// can't strip it. What's `:unsent` outlasts a browser that's killed.
live filed = storage.slot("casebook", Casebook(), area: :unsent)

pub var case = @saved.value.latest()
pub var morning = Morning(@case.hotel, @case.number)
var written = @saved.value.notes_on(@case, @morning.puzzle)
var history = History<Notes>.new()
pub var hint: Hint? = none
var checked: Check? = none

// The loungers that a drag has passed through. Its arrows show at once, but they're only written
// down when it ends.
pub var trail: List<Int> = []

pub live puzzle = @morning.puzzle
pub live deck = @puzzle.deck
pub live notes = with_chain(@written, @trail)
pub live outlook = Outlook.on(@puzzle, @notes)
pub live remark = current_remark()
pub live guest_routes = find_routes(@deck)
pub live is_solved = @morning.is_solved(Outlook.on(@puzzle, @written))
pub live result = @filed.value.result_on(@case)
pub live help = @filed.value.help_on(@case)
pub live totals = @filed.value.totals_at(@case.hotel)
pub live begun = @filed.value.begun_at(@case.hotel, @saved.value)
pub live can_undo = @history.can_undo()
pub live can_redo = @history.can_redo()

pub live can_check =
  not @notes.is_empty() and @hint is none and not @is_solved and replay.time is none

pub live wrong_count = @checked.map(it => count_mistakes(@morning, it.notes))
pub live check_repeats = @checked?.repeats else 0

// The proofs about hints take it for granted that the one on show was made for these notes. Page
// tests check that after every event, and that the notes are all saved, along with whether they
// solve the puzzle.
tested claim @hint is none or @hint == fresh_hint()
tested claim @written == @saved.value.notes_on(@case, @puzzle)
tested claim @is_solved == @saved.value.entries.any(it => it.case == @case and it.is_solved)

// Check's message is about the notes that are on show, and is only up while Check can be used.
tested claim @checked is none or (@checked?.notes == @notes and @can_check)

// Every win has a result.
tested claim @saved.value.entries.all(
  it => not it.is_solved or @filed.value.result_on(it.case) is not none
)

// Until there's a result, no help is on show that the casebook doesn't have.
tested claim @result is not none or @hint is none or @help.hints > 0
tested claim @result is not none or @checked is none or @help.hints > 0
tested claim @result is not none or replay.time is none or @help.has_seen_answer

fn fresh_hint() -> Hint? {
  chosen = choose_hint(@morning, @written)
  if chosen is some(:step(_)) and @hint is some(:step(step)) {
    return rest_of(step, @puzzle, @written, @written)
  }

  chosen
}

// A hint gives way as soon as a drag has drawn something, since that may be trouble of its own.
fn current_remark() -> Remark? {
  choose_remark(@puzzle, @notes, if @trail.size < 2 { @hint } else { none })
}

fn with_chain(take changed: Notes, chain: [Int]) -> Notes {
  for arrow in arrows_along(chain) { changed.draw(arrow) }

  changed
}

pub fn visit(hotel: Hotel) {
  if hotel == @case.hotel { return }
  read_saved()
  open(@saved.value.latest_at(hotel))
}

pub fn skip_mornings(count: Int) { go_to(MorningNumber.of(@case.number + count) else return) }

pub fn state_of(number: MorningNumber) -> State {
  @filed.value.state_of(Case { ..@case, number }, @saved.value)
}

// Going to the present morning leaves it as it is, with its Undo.
pub fn go_to(number: MorningNumber) {
  if number == @case.number { return }
  read_saved()
  open(Case { ..@case, number })
}

pub fn next_morning() {
  read_saved()
  open(@filed.value.next_unsolved(@case))
}

fn open(chosen: Case) {
  celebrate.stop()
  replay.close()
  @case = chosen
  @morning = Morning(chosen.hotel, chosen.number)
  @written = @saved.value.notes_on(chosen, @morning.puzzle)
  selection.select(none)
  dismiss_check()
  @history.clear()
  after_change()
}

// The page loads its first puzzle without `open`, and an older save doesn't say that it's solved.
task mark_old_win {
  read_saved()
  if @is_solved { after_change() } else { enter_old_wins() }
}

// Gives a result to each win in the notes that has none, before those notes can change or go.
// Another tab saves a result ahead of its notes, so that's read first.
fn enter_old_wins() {
  @filed.read_again()
  var won = @saved.value.entries.filter(it => it.is_solved).map(it => it.case)
  if @is_solved { won.push(@case) }
  enter(won, :old_win)
}

// A tab that's frozen, or is in the back/forward cache, doesn't hear of another tab's saves. So it
// reads them when it wakes, and again before each move, in case that comes first.
task read_on_waking {
  loop {
    await Window.wait_for(["visibilitychange", "pageshow"])
    read_saved()
  }
}

// This runs catch_up if there's a save that this tab hasn't heard of.
pub fn read_saved() {
  @filed.read_again()
  @saved.read_again()
}

// Takes over what another tab has written on this puzzle. Undo would erase that, so it starts
// afresh.
fn catch_up() {
  latest = @saved.value.notes_on(@case, @puzzle)
  if latest != @written {
    @written = latest
    @history.clear()
    drop_trail()
    dismiss_hint()
  }

  enter_old_wins()
}

// Going back to the lounger before takes the last arrow away again.
pub fn extend_trail(lounger: Int) {
  if @trail.get(@trail.size - 2) == lounger {
    _ = @trail.pop()
  } else if @trail.is_empty() or @deck.neighbors[@trail[@trail.size - 1]].has(lounger) {
    @trail.push(lounger)
  }

  dismiss_stale_check()
}

pub fn finish_trail() {
  chain = copy @trail
  write(it => it = with_chain(it, chain))
}

// Every change to the written notes ends with this.
pub fn drop_trail() {
  @trail.clear()
  dismiss_stale_check()
}

pub fn cycle_arrow(earlier: Int, later: Int) { write(it => it.cycle(Arrow { earlier, later })) }

pub fn pick_wave(lounger: Int, wave: Int) {
  write(it => it.pick(lounger, wave, @puzzle.wave_count))
}

pub fn toggle_cross(lounger: Int, wave: Int) { write(it => it.toggle(Cross { lounger, wave })) }

pub fn dismiss_hint() { @hint = none }

// Shows a hint, or follows the one that's showing.
pub fn advance_hint() {
  read_saved()
  dismiss_check()
  followed = @hint.take() else {
    @hint = choose_hint(@morning, @written)
    if @hint is not none { enter([@case], :hint) }
    return
  }

  write(it => followed.apply(edit it))
}

// A check uses the answer, so it counts as a hint. Asking again tells nothing new, and is free.
pub fn check() {
  read_saved()
  if not @can_check { return }
  if edit @checked is some(shown) {
    shown.repeats += 1
    return
  }

  enter([@case], :hint)
  show_check()
}

pub fn show_check() { @checked = Check { notes: @notes } }

pub fn dismiss_check() { @checked = none }

fn dismiss_stale_check() {
  if @checked is some(shown) and shown.notes != @notes { dismiss_check() }
}

pub fn show_answer() {
  read_saved()
  enter([@case], :answer)
  drop_trail()
  dismiss_check()
  replay.start(@puzzle.wave_count)
}

pub fn clear() { write(it => it = Notes {}) }

pub fn undo() {
  read_saved()
  @history.undo(edit @written)
  after_change()
}

pub fn redo() {
  read_saved()
  @history.redo(edit @written)
  after_change()
}

fn write(make_change: fn(edit Notes)) {
  read_saved()
  was_solved = @is_solved
  before = copy @written
  make_change(edit @written)
  if @written != before { @history.record(before) }
  is_win = @is_solved and not was_solved
  if is_win { enter([@case], :win) }
  shown = @hint.take()
  after_change()
  if shown is some(:step(step)) { @hint = rest_of(step, @puzzle, before, @written) }
  if is_win { celebrate() }
}

// The last towel has time to unroll before night falls.
action celebrate() {
  restart if running

  selection.select(none)
  await sleep(1s)
  if @is_solved and replay.time is none { show_answer() }
}

fn after_change() {
  drop_trail()
  dismiss_hint()
  enter_old_wins()

  // What the casebook couldn't save gets another try, ahead of the notes that it helped with.
  if @filed.has_failed {
    @filed.change(_ => {})
  }

  (played, kept, is_won) = (@case, @written, @is_solved)
  @saved.change(it => it.record(played, kept, is_solved: is_won))
}

// A large casebook is slow to save, so that's only done for a morning that has no result.
fn enter(cases: [Case], event: Event) {
  unsolved = cases.filter(it => @filed.value.result_on(it) is none)
  if unsolved.is_empty() { return }
  @filed.change(it => for played in unsolved { it.enter(played, event) })
}
