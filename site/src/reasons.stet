// The steps of reasoning that hints are made of. Each is proved to lose no answer.
import ./notes { Arrow, Cross, Notes }
import ./outlook { Outlook }
import ./puzzle { Puzzle, is_answer }

pub type Reason =
  // The clue's earlier neighbors have all been found, so the rest came later.
  | clue_is_met(lounger: Int)
  // The clue needs every neighbor that's left to have come earlier.
  | clue_needs_all(lounger: Int)
  // One lounger's last possible wave is its neighbor's first, and they can't share it.
  | no_room(earlier: Int, later: Int)
  // A settled lounger's wave is closed to its neighbors.
  | wave_is_taken(lounger: Int)
  // In its first waves, too few of its neighbors could have come before it.
  | too_soon(lounger: Int)
  // In its last waves, too many of its neighbors would have come before it.
  | too_late(lounger: Int)
  // Two neighbors have the same two waves left, which closes both to anyone who's next to both.
  | pair(a: Int, b: Int)

// Whether the notes are true of every answer that the outlook still allows.
pub spec fn follows(notes: Notes, puzzle: Puzzle, outlook: Outlook) -> Bool {
  every waves: List<Int> {
    if is_answer(puzzle, waves) and outlook.allows(waves) { notes.fit(waves) }
  }
}

// Whether the night could have gone this way, for all that the notes and rule 1 say. The clues are
// left out, since a hint also speaks of what would have been found in a wave that they rule out.
pub spec fn is_conceivable(waves: [Int], puzzle: Puzzle, outlook: Outlook) -> Bool {
  waves.size == puzzle.size() and outlook.allows(waves) and every lounger in 0..waves.size {
    every other in puzzle.deck.neighbors[lounger] { waves[other] != waves[lounger] }
  }
}

// The new notes that a reason justifies. There are none if it doesn't apply.
pub fn Reason.conclusion(self, puzzle: Puzzle, outlook: Outlook) -> Notes {
  claim follows(result, puzzle, outlook)

  match self {
    :clue_is_met(lounger) => clue_is_met(puzzle, outlook, lounger)
    :clue_needs_all(lounger) => clue_needs_all(puzzle, outlook, lounger)
    :no_room(earlier, later) => no_room(puzzle, outlook, earlier, later)
    :wave_is_taken(lounger) => wave_is_taken(puzzle, outlook, lounger)
    :too_soon(lounger) => too_soon(puzzle, outlook, lounger)
    :too_late(lounger) => too_late(puzzle, outlook, lounger)
    :pair(a, b) => pair(puzzle, outlook, a, b)
  }
}

fn clue_is_met(puzzle: Puzzle, outlook: Outlook, lounger: Int) -> Notes {
  claim follows(result, puzzle, outlook)

  clue = puzzle.clues[lounger] else return Notes {}
  neighbors = puzzle.deck.neighbors[lounger]
  if neighbors.count(other => outlook.is_earlier_for_hints(other, lounger)) != clue {
    return Notes {}
  }

  rest = neighbors.filter(other => outlook.is_undecided(lounger, other))
  Notes { arrows: rest.map(other => Arrow { earlier: lounger, later: other }) }
}

fn clue_needs_all(puzzle: Puzzle, outlook: Outlook, lounger: Int) -> Notes {
  claim follows(result, puzzle, outlook)

  clue = puzzle.clues[lounger] else return Notes {}
  neighbors = puzzle.deck.neighbors[lounger]
  if neighbors.count(other => not outlook.is_earlier_for_hints(lounger, other)) != clue {
    return Notes {}
  }

  rest = neighbors.filter(other => outlook.is_undecided(lounger, other))
  Notes { arrows: rest.map(other => Arrow { earlier: other, later: lounger }) }
}

fn no_room(puzzle: Puzzle, outlook: Outlook, earlier: Int, later: Int) -> Notes {
  claim follows(result, puzzle, outlook)

  applies = puzzle.deck.neighbors[earlier].has(later)
    and outlook.possible[earlier].all(early => outlook.possible[later].all(late => early <= late))
    and outlook.is_undecided(earlier, later)
  if applies { Notes { arrows: [Arrow { earlier, later }] } } else { Notes {} }
}

fn wave_is_taken(puzzle: Puzzle, outlook: Outlook, lounger: Int) -> Notes {
  claim follows(result, puzzle, outlook)

  wave = outlook.settled(lounger) else return Notes {}
  cross_out(outlook, puzzle.deck.neighbors[lounger], [wave])
}

fn too_soon(puzzle: Puzzle, outlook: Outlook, lounger: Int) -> Notes {
  claim follows(result, puzzle, outlook)

  clue = puzzle.clues[lounger] else return Notes {}
  ruled_out =
    outlook.possible[lounger].filter(wave => most_found(puzzle, outlook, lounger, wave) < clue)
  cross_out(outlook, [lounger], ruled_out)
}

fn too_late(puzzle: Puzzle, outlook: Outlook, lounger: Int) -> Notes {
  claim follows(result, puzzle, outlook)

  clue = puzzle.clues[lounger] else return Notes {}
  ruled_out =
    outlook.possible[lounger].filter(wave => fewest_found(puzzle, outlook, lounger, wave) > clue)
  cross_out(outlook, [lounger], ruled_out)
}

fn pair(puzzle: Puzzle, outlook: Outlook, a: Int, b: Int) -> Notes {
  claim follows(result, puzzle, outlook)

  neighbors = puzzle.deck.neighbors
  shared = outlook.possible[a]
  if shared.size != 2 or shared != outlook.possible[b] or not neighbors[a].has(b) {
    return Notes {}
  }

  cross_out(outlook, neighbors[a].filter(other => neighbors[b].has(other)), shared)
}

// The most towels that a lounger's guest could have found, by coming in this wave or an earlier
// one.
pub fn most_found(puzzle: Puzzle, outlook: Outlook, lounger: Int, wave: Int) -> Int {
  claim every waves: List<Int> {
    if is_conceivable(waves, puzzle, outlook) and waves[lounger] <= wave {
      puzzle.deck.neighbors[lounger].count(other => waves[other] < waves[lounger]) <= result
    }
  }

  puzzle.deck.neighbors[lounger].count(
    other => outlook.possible[other].any(it => it < wave)
      and not outlook.is_earlier_for_hints(lounger, other)
  )
}

// The fewest towels that a lounger's guest could have found, by coming in this wave or a later one.
pub fn fewest_found(puzzle: Puzzle, outlook: Outlook, lounger: Int, wave: Int) -> Int {
  claim every waves: List<Int> {
    if is_conceivable(waves, puzzle, outlook) and waves[lounger] >= wave {
      puzzle.deck.neighbors[lounger].count(other => waves[other] < waves[lounger]) >= result
    }
  }

  puzzle.deck.neighbors[lounger].count(
    other => outlook.possible[other].all(it => it <= wave)
      or outlook.is_earlier_for_hints(other, lounger)
  )
}

// Crosses out each of these waves on each of these loungers, where it's still possible.
fn cross_out(outlook: Outlook, loungers: [Int], waves: [Int]) -> Notes {
  claim result.arrows.is_empty()
  claim every cross in result.crosses { loungers.has(cross.lounger) and waves.has(cross.wave) }

  var crosses = List<Cross>()
  for lounger in loungers {
    for wave in waves {
      if outlook.possible[lounger].has(wave) { crosses.push(Cross { lounger, wave }) }
    }
  }

  Notes { crosses }
}
