import ./hotels { Hotel }

test "on every deck, each guest walks a paver at a time to their lounger, and treads on nothing" {
  deck = Hotel.all[each(0..4)].deck(each(1..4))
  for lounger, route in find_routes(deck) {
    expect route.size >= 2
    for i in 1..route.size { expect route[i - 1].sides().has(route[i]) }
    expect route[route.size - 1].sides().has(paver_under(deck.loungers[lounger]))
    expect not deck.things().any(spot => route.has(paver_under(spot)))
  }
}

test "nobody wades between two patches of water" {
  deck = Deck("L ~ ~")
  expect is_blocked(deck, Paver { column: 3, half_row: 0 })
  expect not is_blocked(deck, Paver { column: 1, half_row: 0 })
}

test "nor cuts the corner of a pool that runs aslant" {
  expect is_blocked(Deck("L ~\n L ~"), Paver { column: each(2, 3), half_row: 1 })
}
