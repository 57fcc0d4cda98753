import ./remarks { explain_trouble }
import ./samples { arrows, diamond, loungers }

test "blank notes are no trouble" {
  expect find_trouble(diamond(3, clues: [0, 1, 1, 3]), Notes {}) is none
}

test "a chain that's too long is reported ahead of the clue that it breaks" {
  puzzle = diamond(3, clues: [0, none, none, none])
  expect find_trouble(puzzle, Notes { arrows: arrows("BADC") }) == :too_long(loungers("BADC"))
}

test "a wave that contradicts an arrow strands both of its ends" {
  var notes = Notes { arrows: arrows("AB") }
  notes.pick(1, 1, 3)
  expect find_trouble(diamond(3), notes) == :no_wave_left(loungers("AB"))
}

test "neighbors can't share a wave, though others can" {
  var notes = Notes {}
  notes.pick(1, 2, 3)
  notes.pick(2, 2, 3)
  expect find_trouble(diamond(3), notes) is none
  notes.pick(3, 2, 3)
  expect find_trouble(diamond(3), notes) == :shared_wave(1, 3, 2)
}

test "a clue can be broken either way" {
  puzzle = diamond(4, clues: [1, none, none, none])
  expect find_trouble(puzzle, Notes { arrows: arrows("BA AC AD") }) is none
  expect find_trouble(puzzle, Notes { arrows: arrows("BA CA") }) == :too_many_earlier(0, 1, 2)
  expect find_trouble(puzzle, Notes { arrows: arrows("AB AC AD") }) == :too_few_earlier(0, 1, 0)
}

fn warning(puzzle: Puzzle, notes: Notes) -> Text {
  trouble = find_trouble(puzzle, notes) else return ""
  explain_trouble(puzzle, Outlook.on(puzzle, notes), trouble).text
}

test "a clue is broken by waves alone too, and its warning has each number in its place" {
  var notes = Notes {}
  for (lounger, wave) in [(0, 1), (1, 2), (2, 2), (3, 3)] { notes.pick(lounger, wave, 4) }

  expect warning(diamond(4, clues: [none, none, none, 2]), notes)
    == "D found 2 towels, but you have 3 of its neighbors there before it."
  expect warning(diamond(4, clues: [none, none, 2, none]), notes)
    == "C found 2 towels, but now only 1 of its neighbors can have come before it."
  expect warning(diamond(4, clues: [0, 1, 1, 3]), notes) == ""
}
