test "every deck gives puzzles that keep the rules, measured from where the loungers stand" {
  set_time_limit(120s)
  hotel = each(Hotel.motel, Hotel.villa, Hotel.resort, Hotel.palace)
  morning = Morning(hotel, each(1..7))
  spots = morning.puzzle.deck.loungers
  expect spots.size <= 26
  expect morning.answer.min() == 1 and morning.answer.max() == hotel.wave_count
  expect morning.puzzle.clues.has(none)
  for lounger, spot in spots {
    var found = 0
    for other, near in spots {
      if (spot.column - near.column).pow(2) + 3 * (spot.row - near.row).pow(2) != 4 { continue }
      expect morning.answer[other] != morning.answer[lounger]
      if morning.answer[other] < morning.answer[lounger] { found += 1 }
    }

    if morning.puzzle.clues[lounger] is some(clue) { expect clue == found }
  }
}

test "a morning is the same each time, and differs from the next on its deck" {
  expect Morning(:villa, 1) == Morning(:villa, 1)
  expect Morning(:villa, 1).answer != Morning(:villa, 4).answer
}
