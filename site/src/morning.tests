import codec
import sha256

test "every deck gives puzzles that keep the rules, measured from where the loungers stand" {
  set_time_limit(120s)
  hotel = each(Hotel.motel, Hotel.villa, Hotel.resort, Hotel.palace)
  morning = Morning(hotel, each(1..7))
  spots = morning.puzzle.deck.loungers
  expect spots.size <= 26
  expect morning.answer.min() == 1 and morning.answer.max() == hotel.wave_count
  expect morning.puzzle.clues.has(none)
  for lounger, spot in spots {
    var found = 0
    for other, near in spots {
      if (spot.column - near.column).pow(2) + 3 * (spot.row - near.row).pow(2) != 4 { continue }
      expect morning.answer[other] != morning.answer[lounger]
      if morning.answer[other] < morning.answer[lounger] { found += 1 }
    }

    if morning.puzzle.clues[lounger] is some(clue) { expect clue == found }
  }
}

test "a morning is the same each time, and differs from the next on its deck" {
  expect Morning(:villa, 1) == Morning(:villa, 1)
  expect Morning(:villa, 1).answer != Morning(:villa, 4).answer
}

// Saved notes name their puzzle by hotel and morning, so a puzzle must never change. If a test
// below fails, players' notes would land on puzzles that they weren't written for.

// The answer and then the clues, with a character for each lounger.
fn spelled(morning: Morning) -> Text {
  waves = morning.answer.map(wave => "{wave}")
  clues = morning.puzzle.clues.map(clue => clue.map(count => "{count}") else "-")
  "{waves.join("")} {clues.join("")}"
}

fn puzzle_for(hotel: Hotel, number: Int) -> Text { spelled(Morning(hotel, number)) }

test puzzle_for {
  :motel, 1          => "231122313 1---21202"
  :motel, 2          => "2131322131 202----030"
  :motel, 3          => "2312132321 -3-1-213-0"
  :motel, 1_000_000  => "212332121 1--23102-"
  :villa, 1          => "321441334212134 22-230224-010-3"
  :villa, 2          => "2132341414323214 10-12-03-4-12203"
  :villa, 3          => "212143342211343 1-20223--100221"
  :villa, 1_000_000  => "143232141233234 0311-204--22123"
  :resort, 1         => "134514212533542145123 022-031023-3-21-33--2"
  :resort, 2         => "321544235541245353121 110-1-11-32013423--2-"
  :resort, 3         => "41235341421525434123 2-1142--4-0215-12-11"
  :resort, 1_000_000 => "123515342343123121543 -114--2321440-20-0-22"
  :palace, 1         => "5123446533216215345641236 -0-12254-1-03104-2322-1-3"
  :palace, 2         => "1254323615446563453412612 01211---022--2-2242-0--01"
  :palace, 3         => "65612343263215435434646123 -240123-1-1-031242-3-1-01-"
  :palace, 1_000_000 => "3456512146433235646432165 2-13201----12113524111---"
}

// A change to a hint's reasons can alter which clues are hidden on just a few mornings.
test "each hotel's first hundred puzzles, and where their loungers stand, never change" {
  set_time_limit(120s)
  hotel = Hotel.all[each(0..Hotel.all.size)]
  var seen = ""
  for number in 1..=100 {
    morning = Morning(hotel, number)
    spots = morning.puzzle.deck.loungers.map(spot => "{spot.column},{spot.row}")
    seen.add("{morning.puzzle.wave_count} {spelled(morning)} {spots.join(" ")}\n")
  }

  expect codec.hex(sha256.sha256(seen)[..8]) == fingerprint(hotel)
}

table fingerprint(hotel: Hotel) -> Str {
  :motel  => "08b5a2450558849c"
  :villa  => "ee8d3c342e700d1f"
  :resort => "9ab80cb2e57ca746"
  :palace => "973f9ab924deab19"
}

// A small change to a share of clues may not show until a later morning than those.
expect Hotel.all.map(hotel => hotel.clue_percent) == [60, 75, 70, 0]
