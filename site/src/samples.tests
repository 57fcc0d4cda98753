// Small puzzles that were worked out by hand, for the other tests to share.
import ./deck { Deck }
import ./puzzle { Puzzle }

// Every pair of these is adjacent, apart from B and C.
//
//      A B
//     C D
pub fn diamond(wave_count: Size, clues: [Int?] = [none, none, none, none]) -> Puzzle {
  Puzzle { deck: Deck(" L L\nL L"), wave_count, clues }
}
