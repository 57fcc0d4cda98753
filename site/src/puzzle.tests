import ./samples { diamond }

test "only loungers that aren't adjacent may share a wave" {
  expect diamond(3).is_solved_by([1, 2, 2, 3])
  expect not diamond(3).is_solved_by([1, 2, 3, 1])
}

test "a clue counts exactly the neighbors from earlier waves" {
  expect diamond(4, clues: [0, 1, 2, 2]).is_solved_by([1, 2, 4, 3])
  expect not diamond(4, clues: [none, none, none, each(0, 1, 3)]).is_solved_by([1, 2, 4, 3])
}

test "each lounger needs a wave that exists" {
  expect not diamond(3).is_solved_by([1, 2, 2, 4])
  expect not diamond(3).is_solved_by([0, 2, 2, 3])
  expect not diamond(3).is_solved_by([1, 2, 2])
}
