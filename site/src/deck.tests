const plan = """
   L L *
  L L L
   L L ~ o
  """

test "a lounger has up to six neighbors: two beside it, two above and two below" {
  deck = Deck(plan)
  expect deck.size() == 7
  expect deck.neighbors[3] == [0, 1, 2, 4, 5, 6]
  expect deck.neighbors[0] == [1, 2, 3]
  expect deck.neighbors[6] == [3, 4, 5]
}

test "scenery is read from the plan" {
  deck = Deck(plan)
  expect deck.palms == [Spot { column: 5, row: 0 }]
  expect deck.water == [Spot { column: 5, row: 2 }]
  expect deck.parasols == [Spot { column: 7, row: 2 }]
}

test "loungers that face each other across the water aren't neighbors" {
  expect Deck("L ~ L").neighbors.all(found => found.is_empty())
}

expect letter(0) == "A" and letter(25) == "Z"
