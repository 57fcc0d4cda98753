import test_tabs { wait }
import ../deck { letter }
import ../lettering { clues_on, sharp_screen }
import ../playing { Player, open_game }

with test_tabs

// Each lounger's clue, or "-" if it has none or that has turned pale.
fn dark_clues(player: Player) -> Text {
  wait(500ms)
  clues = List.filled_by(player.deck.size(), lounger => {
    rim = player.center(lounger) + loungers.clue_center + Point(-10.0, 0.0)
    if player.hex_at(rim) == ink { clues_on(player, letter(lounger)) } else { "-" }
  })

  clues.join("")
}

test "each clue is painted on its towel, and turns pale once all its neighbors are decided" {
  set_time_limit(120s)
  player = open_game(screen: sharp_screen)
  expect dark_clues(player) == "1---21202"
  player.draw("DA")
  expect dark_clues(player) == "1---21202"
  player.draw("AB")
  expect dark_clues(player) == "----21202"
}

test "a link is painted between each two neighbors, and no others" {
  player = open_game()
  wait(200ms)
  var linked = List<Text>()
  for a in 0..player.deck.size() {
    for b in a + 1..player.deck.size() {
      rim = player.center(a).toward(player.center(b), 0.5) + Point(0.0, 6.5)

      // The middle of a longer span may be that of a link that it passes over.
      is_near = (player.center(a) - player.center(b)).length() < 300.0
      if is_near and player.hex_at(rim) == arrows.faint { linked.push(letter(a) + letter(b)) }
    }
  }

  expect linked.join(" ") == "AB AD BC CE DF EH EI FG GH HI"
}

test "when waves decide a link, its faint mark points at the later lounger" {
  player = open_game()
  player.click("A")
  player.tab.click("Cross out wave 3")
  player.click("B")
  player.tab.click("Came in wave 3")
  wait(200ms)
  middle = player.center(0).toward(player.center(1), 0.5)
  expect player.hex_at(middle + Point(3.0, 3.7)) == arrows.faint
  expect player.hex_at(middle + Point(-3.0, 3.7)) != arrows.faint
}

test "on a chain that's too long, only the last lounger is marked as needing a missing wave" {
  player = open_game()
  player.draw("CBAD")
  wait(200ms)
  marked = [0, 1, 2, 3].filter(
    it => player.hex_at(player.center(it) + Point(0.0, 35.0)) == tone_color(:alarm)
  )
  expect marked == [3]
}

test "a hint strikes through just the waves that it rules out" {
  set_time_limit(120s)
  player = open_game(hotel: :resort)
  while not player.tab.is_visible("Not that early") { player.tab.press("h") }

  wait(200ms)
  expect player.hears() == "Q found 3 towels, but in wave 1, 2 or 3 it would have found at most 2."
  q = player.center(16)
  struck = [1, 2, 3, 4, 5].filter(
    wave => player.hex_at(q + loungers.chip_center(wave, 5)) == tone_color(:hint)
  )
  expect struck == [1, 2, 3]
}
