// Small puzzles and notes, for the other tests to share.
import ./deck { Deck }
import ./chains
import ./notes { Arrow, Cross, Notes }
import ./puzzle { Puzzle }

// Every pair of these is adjacent, apart from B and C.
//
//      A B
//     C D
pub fn diamond(wave_count: Size, clues: [Int?] = [none, none, none, none]) -> Puzzle {
  Puzzle { deck: Deck(" L L\nL L"), wave_count, clues }
}

// The loungers that have these letters.
pub fn loungers(letters: Str) -> List<Int> { letters.bytes.map(letter => Int(letter - 'A')) }

// The arrows along some chains, so "ABD AC" is A → B, B → D and A → C.
pub fn arrows(text: Str) -> List<Arrow> {
  text.words().list().flat_map(word => chains.arrows_along(loungers(word)))
}

// Turns generated numbers into notes that a player could make, right or wrong. Each scribble
// chooses a lounger, and then either a neighbor to draw an arrow to or a wave to cross out.
pub fn scribbled(puzzle: Puzzle, scribbles: [(u8, u8, Bool)]) -> Notes {
  var notes = Notes {}
  for (place, choice, is_arrow) in scribbles {
    lounger = Int(place) % puzzle.size()
    neighbors = puzzle.deck.neighbors[lounger]
    if is_arrow {
      notes.draw(Arrow { earlier: lounger, later: neighbors[Int(choice) % neighbors.size] })
    } else {
      notes.toggle(Cross { lounger, wave: Int(choice) % puzzle.wave_count + 1 })
    }
  }

  notes
}
