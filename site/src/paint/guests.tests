import test_tabs { wait }
import ../deck { letter }
import ../playing { Player, open_game }
import ../routes { find_routes }

with test_tabs

// The loungers that have a guest beside them. Nothing else on the night's deck is as bright.
fn attended(player: Player) -> Text {
  wait(200ms)
  var found = ""
  for lounger, route in find_routes(player.deck) {
    side = center(player.layout, route[route.size - 1])
    around = [Point(9.0, 0.0), Point(-9.0, 0.0), Point(0.0, 9.0), Point(0.0, -9.0)]
    if around.any(offset => player.color_at(side + offset).r > 190) { found.add(letter(lounger)) }
  }

  found
}

test "each wave's guests stand by their loungers while their towels unroll, and then go" {
  player = open_game()
  player.watch_answer()
  for (time, expected) in [(3100, "CDH"), (4499, ""), (6800, "AEF"), (10_500, "BGI")] {
    player.tab.type("Time of night", "{time}")
    expect attended(player) == expected
  }
}
