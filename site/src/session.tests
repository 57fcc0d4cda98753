// Plays a long session on the real page, and compares it with a plain model after every move.
import random { Rng }
import test_tabs { css, role }
import ./deck { letter }
import ./hints { choose_hint }
import ./morning { Morning }
import ./notes { Arrow, Cross, Notes }
import ./outlook { Outlook }
import ./paint/day { tone_color }
import ./playing { Player, Screen, open_game }

with test_tabs

type Move = drag | click_link | cross | pick | hint | undo | redo | clear | reload

// Drags come up most, so that chains have time to grow.
const moves: List<Move> = [
  :drag, :drag, :drag, :click_link, :cross, :pick, :hint, :hint, :undo, :undo, :redo,
]

// This is written from README.md, and calls none of the methods of Notes.
type Model { notes: Notes = Notes {}, past: List<Notes> = [], future: List<Notes> = [] }

fn Model.write(edit self, notes: Notes) {
  if notes == @notes { return }
  @past.push(replace(edit @notes, notes))
  @future.clear()
}

fn without_link(notes: Notes, a: Int, b: Int) -> Notes {
  Notes {
    ..notes,
    arrows: notes.arrows.filter(
      it => (it.earlier, it.later) != (a, b) and (it.earlier, it.later) != (b, a)
    ),
  }
}

fn with_arrow(notes: Notes, earlier: Int, later: Int) -> Notes {
  if notes.arrows.has(Arrow { earlier, later }) { return notes }
  var changed = without_link(notes, earlier, later)
  changed.arrows.push(Arrow { earlier, later })
  changed
}

// Whether the arrows can be followed through more loungers than there are waves.
fn demands_too_many(arrows: [Arrow], wave_count: Int) -> Bool {
  var ends = arrows.map(arrow => arrow.later)
  for _ in 1..wave_count {
    ends = arrows.filter(it => ends.has(it.earlier)).map(it => it.later)
  }

  not ends.is_empty()
}

fn any_of(choices: [Int], edit rng: Rng) -> Int { choices[rng.below(choices.size)] }

fn drag(player: Player, notes: Notes, start: Int, edit rng: Rng) -> Notes {
  var path: List<Int> = [start], changed = notes
  for _ in 0..1 + rng.below(3) {
    last = path[path.size - 1]
    onward = player.deck.neighbors[last].filter(it => path.get(path.size - 2) != it)
    next = any_of(onward, edit rng)
    changed = with_arrow(changed, last, next)
    path.push(next)
  }

  player.draw(path.map(letter).join(""))
  changed
}

fn click_link(player: Player, notes: Notes, a: Int, b: Int) -> Notes {
  player.click(letter(a) + letter(b))
  if notes.arrows.has(Arrow { earlier: a, later: b }) { return with_arrow(notes, b, a) }
  if notes.arrows.has(Arrow { earlier: b, later: a }) { return without_link(notes, a, b) }
  with_arrow(notes, a, b)
}

fn press_on(player: Player, lounger: Int, keys: Str) {
  player.tab.press("escape")
  player.click(letter(lounger))
  player.press_all(keys)
}

fn cross(player: Player, take notes: Notes, lounger: Int, wave: Int) -> Notes {
  press_on(player, lounger, "x {wave}")
  match notes.crosses.find(Cross { lounger, wave }) {
    some(at) => _ = notes.crosses.remove(at)
    none => notes.crosses.push(Cross { lounger, wave })
  }

  notes
}

fn pick(player: Player, notes: Notes, lounger: Int, wave: Int) -> Notes {
  press_on(player, lounger, "{wave}")
  rest = List.filled_by(player.hotel.wave_count, it => Int(it) + 1).filter(it => it != wave)
  was_picked = notes.crosses.filter(it => it.lounger == lounger).map(it => it.wave).sorted() == rest
  elsewhere = notes.crosses.filter(it => it.lounger != lounger)
  added = rest.filter(_ => not was_picked).map(it => Cross { lounger, wave: it })
  Notes { ..notes, crosses: elsewhere + added }
}

fn mistakes(notes: Notes, answer: [Int]) -> Int {
  notes.arrows.count(it => answer[it.earlier] > answer[it.later])
    + notes.crosses.count(it => answer[it.lounger] == it.wave)
}

// Presses C, and gives whether that put Check's message up. Some moves press Escape as they begin.
fn check_after(move: Move, before: Notes, notes: Notes, player: Player, answer: [Int]) -> Bool {
  was_up = player.checked() != ""
  expect was_up == (notes == before and notes != Notes {} and move is :drag | :undo | :redo)
  player.tab.press("c")
  expect player.checked() == match mistakes(notes, answer) {
    0 => if notes == Notes {} { "" } else { "Nothing wrong so far." }
    1 => "1 of your notes is wrong."
    count => "{count} of your notes are wrong."
  }

  not was_up and notes != Notes {}
}

// The model doesn't choose hints, but one has to remove a single mistake or else add only truths.
fn follow_hint(player: Player, notes: Notes, answer: [Int]) -> Notes {
  player.press_all("escape h h")
  changed = player.saved_notes()
  added = changed.arrows.size + changed.crosses.size - notes.arrows.size - notes.crosses.size
  expect mistakes(changed, answer) == max(mistakes(notes, answer) - 1, 0)
  expect if mistakes(notes, answer) > 0 { added == -1 } else { added > 0 }
  changed
}

fn make(move: Move, player: Player, answer: [Int], edit model: Model, edit rng: Rng) {
  notes = copy model.notes
  lounger = rng.below(player.deck.size())
  other = any_of(player.deck.neighbors[lounger], edit rng)
  wave = 1 + rng.below(player.hotel.wave_count)
  match move {
    :drag => model.write(drag(player, notes, lounger, edit rng))
    :click_link => model.write(click_link(player, notes, min(lounger, other), max(lounger, other)))
    :cross => model.write(cross(player, notes, lounger, wave))
    :pick => model.write(pick(player, notes, lounger, wave))
    :hint => model.write(follow_hint(player, notes, answer))
    :undo => {
      player.tab.press("ctrl+z")
      if model.past.pop() is some(older) { model.future.push(replace(edit model.notes, older)) }
    }
    :redo => {
      player.tab.press("ctrl+shift+z")
      if model.future.pop() is some(newer) { model.past.push(replace(edit model.notes, newer)) }
    }
    :clear => {
      if notes != Notes {} { player.tab.click("Clear") }
      model.write(Notes {})
    }
    :reload => {
      player.tab.reload()
      model = Model { notes }
    }
  }
}

test "through a long session, the notes, Check, the help and the highlight follow a plain model" {
  set_time_limit(300s)
  morning = Morning(:villa, 1)
  player = open_game(hotel: :villa, screen: Screen { frame_rate: 5 })
  tab = player.tab
  var model = Model {}, rng = random.new(each(1, 2)), highlights = 0, hints = 0
  for turn in 1..=60 {
    move = match turn {
      20 => Move.reload
      35 => :clear
      else => moves[rng.below(moves.size)]
    }

    before = copy model.notes
    make(move, player, morning.answer, edit model, edit rng)
    if check_after(move, before, model.notes, player, morning.answer) { hints += 1 }
    expect player.saved_notes() == model.notes
    expect tab.is_disabled("Undo") == model.past.is_empty()
    expect tab.is_disabled("Redo") == model.future.is_empty()
    if move == :hint { hints += 1 }
    expect player.standing()
      == if hints == 0 { "" } else { "Help so far: " + hints.with_noun("hint", "hints") }
    is_too_long = demands_too_many(model.notes.arrows, 4)
    expect tab.texts(css(".attendant h2"))[0].starts_with("That chain") == is_too_long
    if is_too_long {
      expect player.outlined(tone_color(:alarm)).size >= 3
      highlights += 1
    }
  }

  expect 5 <= highlights <= 55
}

// Draws the arrow or toggles the cross with no Escape, which would hide the hint.
fn write_by_hand(player: Player, note: Notes) {
  for arrow in note.arrows { player.draw(letter(arrow.earlier) + letter(arrow.later)) }
  for crossed in note.crosses {
    if not player.tab.is_visible(role(:region, "Lounger {letter(crossed.lounger)}")) {
      player.click(letter(crossed.lounger))
    }

    player.tab.click("Cross out wave {crossed.wave}")
  }
}

fn one_by_one(notes: Notes) -> List<Notes> {
  notes.arrows.map(it => Notes { arrows: [it] }) + notes.crosses.map(it => Notes { crosses: [it] })
}

// Any arrow or cross, right or wrong, or else one that's there already.
fn any_note(player: Player, notes: Notes, edit rng: Rng) -> Notes {
  lounger = rng.below(player.deck.size())
  written = one_by_one(notes)
  match rng.below(if written.is_empty() { 2 } else { 3 }) {
    0 => Notes {
      arrows: [Arrow { earlier: lounger, later: any_of(player.deck.neighbors[lounger], edit rng) }],
    }
    1 => Notes { crosses: [Cross { lounger, wave: 1 + rng.below(player.hotel.wave_count) }] }
    else => written[rng.below(written.size)]
  }
}

test "through a whole game, a hint stays up just while the notes that it suggests are added" {
  set_time_limit(300s)
  morning = Morning(:villa, 1)
  player = open_game(hotel: :villa, screen: Screen { frame_rate: 2 })
  tab = player.tab
  var rng = random.new(1), hints = 0, stays = 0, right_strays = 0, wrong_strays = 0
  while choose_hint(morning, player.saved_notes()) is some(:step(step)) {
    tab.click("Hint")
    hints += 1
    var suggested = one_by_one(step.conclusion)
    while not suggested.is_empty() {
      before = player.saved_notes()
      is_following = rng.chance(0.6)
      note = if is_following {
        suggested[rng.below(suggested.size)]
      } else {
        any_note(player, before, edit rng)
      }

      write_by_hand(player, note)
      after = player.saved_notes()
      if after == before or suggested.has(note) {
        suggested =
          one_by_one(step.reason.conclusion(morning.puzzle, Outlook.on(morning.puzzle, after)))
      } else {
        suggested.clear()
        if mistakes(after, morning.answer) == 0 { right_strays += 1 } else { wrong_strays += 1 }
      }

      expect tab.is_visible("Do it for me") == not suggested.is_empty()
      if not suggested.is_empty() { stays += 1 }
      if mistakes(after, morning.answer) > 0 { tab.click("Undo") }
    }
  }

  expect player.standing() == "Solved with {hints} hints"
  expect stays >= 5 and right_strays >= 5 and wrong_strays >= 3
}
