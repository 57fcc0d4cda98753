// A puzzle, and the two rules that its answer has to keep.
import ./deck { Deck }

// A clue is the number on a towel. Many towels have none.
pub data Puzzle { deck: Deck, wave_count: Size, clues: List<Int?> }
  where clues.size == deck.size() and wave_count >= 1

pub fn Puzzle.size(self) -> Size { @deck.size() }

// The rules, as the brief gives them. `waves` has each lounger's wave, and the first wave is 1.
pub spec fn is_answer(puzzle: Puzzle, waves: [Int]) -> Bool {
  waves.size == puzzle.size()
    and every lounger in 0..puzzle.size() { keeps_rules_at(puzzle, waves, lounger) }
}

pub spec fn keeps_rules_at(puzzle: Puzzle, waves: [Int], lounger: Int) -> Bool {
  require waves.size == puzzle.size(), 0 <= lounger < puzzle.size()

  neighbors = puzzle.deck.neighbors[lounger]
  1 <= waves[lounger] <= puzzle.wave_count
    and (every other in neighbors { waves[other] != waves[lounger] })
    and match puzzle.clues[lounger] {
      some(clue) => clue == neighbors.count(other => waves[other] < waves[lounger])
      none => true
    }
}

// The same rules, said of where the loungers stand, with no list of neighbors in between.
pub proof fn answers_keep_the_brief(puzzle: Puzzle, waves: [Int], lounger: Int) {
  require is_answer(puzzle, waves), 0 <= lounger < puzzle.size()

  spec spots = puzzle.deck.loungers
  spec adjacent = range_list(0, spots.size).filter(other => spots[lounger].is_next_to(spots[other]))
  claim every other in adjacent { waves[other] != waves[lounger] }
  claim if puzzle.clues[lounger] is some(clue) {
    clue == adjacent.count(other => waves[other] < waves[lounger])
  }

  spec neighbors = puzzle.deck.neighbors[lounger]
  prove every other in neighbors {
    range_list(0, spots.size)[other] == other and adjacent.has(other)
  }

  prove every other in adjacent { neighbors.has(other) }
  same_members_sorted(neighbors, adjacent, (a, b) => a < b)
}

// How many towels a lounger's guest found on the loungers next to it.
pub fn towels_found(deck: Deck, waves: [Int], lounger: Int) -> Int {
  deck.neighbors[lounger].count(other => waves[other] < waves[lounger])
}

pub fn Puzzle.is_solved_by(self, waves: [Int]) -> Bool {
  claim result == is_answer(self, waves)

  if waves.size != @size() { return false }
  for lounger, wave in waves {
    if wave < 1 or wave > @wave_count { return false }
    if @deck.neighbors[lounger].any(other => waves[other] == wave) { return false }
    if @clues[lounger] is some(clue) and clue != towels_found(@deck, waves, lounger) {
      return false
    }
  }

  true
}
