import ./hints { choose_hint }
import ./hotels { Hotel }
import ./samples { arrows, scribbled }

// The answer is 2 3 1 1 2 2 3 1 3.
fn at_motel(notes: Notes) -> Int { count_mistakes(Morning(:motel, 1), notes) }

expect at_motel(Notes {}) == 0
expect at_motel(Notes { arrows: arrows("DAB") }) == 0
expect at_motel(Notes { arrows: arrows("BAD HG") }) == 2

test "a wave that an arrow narrows away isn't a note" {
  // This takes the true wave from both B and C.
  expect at_motel(Notes { arrows: arrows("BC") }) == 1
}

test "a wrong pick is one wrong note, however many waves it crosses out" {
  morning = Morning(:palace, 1)
  wave = each(1..=6)
  var notes = Notes {}
  notes.pick(0, wave, 6)
  expect count_mistakes(morning, notes) == if wave == morning.answer[0] { 0 } else { 1 }
}

test "a cross that a save has twice is still one note" {
  cross = Cross { lounger: 1, wave: 3 }
  expect at_motel(Notes { crosses: [cross, cross] }) == 1
}

test "the count is how many notes the hints would take back" (
  hotel: Hotel,
  number: u8,
  scribbles: List<(u8, u8, Bool)>,
) {
  set_time_limit(300s)
  morning = Morning(hotel, Int(number) + 1)
  var notes = scribbled(morning.puzzle, scribbles)
  counted = count_mistakes(morning, notes)
  var taken_back = 0
  while choose_hint(morning, notes) is some(hint) and hint is not :step(_) {
    hint.apply(edit notes)
    taken_back += 1
  }

  expect counted == taken_back
}
