import ./hotels { Hotel }

test "every lounger is on the canvas, and it and its links can be pointed at" {
  deck = Hotel.all[each(0..4)].deck(each(1..4))
  size = each(Point(900.0, 700.0), Point(320.0, 560.0))
  layout = Layout(deck, size)
  half = Point(lounger_width, lounger_height) / 2.0
  for lounger, spot in deck.loungers {
    center = layout.center(spot)
    (first, last) = (layout.to_pixels(center - half), layout.to_pixels(center + half))
    expect first.x > 0.0 and first.y > 0.0 and last.x < size.x and last.y < size.y
    expect layout.target_at(deck, layout.from_pixels(first.toward(last, 0.99))) == :lounger(lounger)
    for other in deck.neighbors[lounger] {
      middle = center.toward(layout.center(deck.loungers[other]), 0.5)
      expect layout.target_at(deck, middle) == :link(min(lounger, other), max(lounger, other))
    }
  }

  expect deck.water.all(spot => layout.target_at(deck, layout.center(spot)) is none)
}

// A lounger that was typed one column off in a plan would look adjacent, and not count as it.
test "on the screen, a lounger's neighbors are just the loungers that stand close to it" {
  deck = Hotel.all[each(0..4)].deck(each(1..4))
  layout = Layout(deck, each(Point(900.0, 700.0), Point(320.0, 560.0)))
  for lounger, spot in deck.loungers {
    for other, near in deck.loungers {
      if other == lounger { continue }
      distance = (layout.center(near) - layout.center(spot)).length()
      if deck.neighbors[lounger].has(other) {
        expect 120.0 < distance < 150.0
      } else {
        expect distance > 210.0
      }
    }
  }
}

test "a wide deck is turned on a tall screen" {
  expect Layout(Hotel.palace.deck(1), Point(390.0, 680.0)).is_turned
  expect not Layout(Hotel.palace.deck(1), Point(900.0, 700.0)).is_turned
}
