import ./samples { arrows, diamond }

fn conclude(reason: Reason, puzzle: Puzzle, drawn: Str) -> Notes {
  reason.conclusion(puzzle, Outlook.on(puzzle, Notes { arrows: arrows(drawn) }))
}

fn crosses(notes: Notes) -> List<(Int, Int)> { notes.crosses.map(it => (it.lounger, it.wave)) }

test "once a clue is met, its other neighbors came later" {
  puzzle = diamond(4, clues: [1, none, none, none])
  expect conclude(:clue_is_met(0), puzzle, "").is_empty()
  expect conclude(:clue_is_met(0), puzzle, "BA").arrows == arrows("AC AD")
}

test "a clue may need all of the neighbors that are left" {
  puzzle = diamond(4, clues: [2, none, none, none])
  expect conclude(:clue_needs_all(0), puzzle, "").is_empty()
  expect conclude(:clue_needs_all(0), puzzle, "AB").arrows == arrows("CA DA")
}

test "two chains can leave room for only one order" {
  expect conclude(:no_room(0, 3), diamond(3), "AB CD").arrows == arrows("AD")
  expect conclude(:no_room(0, 3), diamond(4), "AB CD").is_empty()
}

test "a settled wave is closed to neighbors only" {
  outlook = Outlook { arrows: [], possible: [[1, 2], [2], [2, 3], [1, 3]] }
  expect crosses(wave_is_taken(diamond(3), outlook, 1)) == [(0, 2)]
}

test "a guest who found some towels but not all was neither in the first wave nor the last" {
  puzzle = diamond(4, clues: [1, none, none, none])
  expect crosses(conclude(:too_soon(0), puzzle, "")) == [(0, 1)]
  expect crosses(conclude(:too_late(0), puzzle, "")) == [(0, 4)]
}

test "a pair closes its two waves to whoever is next to both" {
  outlook = Outlook { arrows: [], possible: [[1, 2], [1, 2], [1, 2, 3], [1, 2, 3]] }
  expect crosses(pair(diamond(3), outlook, 0, 1)) == [(3, 1), (3, 2)]
}
