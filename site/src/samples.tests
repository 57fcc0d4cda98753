// Small puzzles that were worked out by hand, for the other tests to share.
import ./deck { Deck }
import ./chains
import ./notes { Arrow }
import ./puzzle { Puzzle }

// Every pair of these is adjacent, apart from B and C.
//
//      A B
//     C D
pub fn diamond(wave_count: Size, clues: [Int?] = [none, none, none, none]) -> Puzzle {
  Puzzle { deck: Deck(" L L\nL L"), wave_count, clues }
}

// The loungers that have these letters.
pub fn loungers(letters: Str) -> List<Int> { letters.bytes.map(letter => Int(letter - 'A')) }

// The arrows along some chains, so "ABD AC" is A → B, B → D and A → C.
pub fn arrows(text: Str) -> List<Arrow> {
  text.words().list().flat_map(word => chains.arrows_along(loungers(word)))
}
