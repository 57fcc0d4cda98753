import ./samples { diamond }

test "a puzzle that has one answer is solved" {
  expect solve(diamond(3, clues: [0, none, none, 3])) == [1, 2, 2, 3]
}

test "a puzzle that has two answers isn't" {
  expect solve(diamond(3, clues: [0, none, none, none])) is none
}

test "nor is a puzzle that has none" { expect solve(diamond(3, clues: [0, 0, none, none])) is none }

test "counting a clue comes before harder steps" {
  puzzle = diamond(3, clues: [1, none, none, 3])
  expect next_step(puzzle, Outlook.on(puzzle, Notes {}))?.reason == :clue_needs_all(3)
}
