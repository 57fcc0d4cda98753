// The case that a hint makes for a step: every lounger, number and chain that its words will name.
import ./notes { Arrow, Cross, Notes }
import ./outlook { Outlook, is_ascending }
import ./puzzle { Puzzle }
import ./reasons { fewest_found, is_conceivable, most_found }
import ./solver { Step }
import ./tracing { chain_into, chain_out_of, sets_earliest, sets_latest }

// There's a case for each Reason.
pub type Argument =
  // It found its towels on `earlier`, so it came before `rest`.
  | clue_is_met(lounger: Int, clue: Int, earlier: List<Int>, rest: List<Int>)
  // Its towels can only have been on `possible`, so it came after `rest`.
  | clue_needs_all(lounger: Int, clue: Int, possible: List<Int>, rest: List<Int>)
  // The wave is one's latest, by the chain `onward`, and the other's earliest, by `leading`.
  | no_room(earlier: Int, later: Int, wave: Int, onward: List<Int>, leading: List<Int>)
  | wave_is_taken(lounger: Int, wave: Int, neighbors: List<Int>)
  // In these waves it would have found at most, or at least, this many towels.
  | too_soon(lounger: Int, clue: Int, waves: List<Int>, most: Int)
  | too_late(lounger: Int, clue: Int, waves: List<Int>, fewest: Int)
  | pair(a: Int, b: Int, first_wave: Int, second_wave: Int, others: List<Int>)

// Whether what it says, up to its "so", is true of these waves.
pub spec fn Argument.is_true_of(self, puzzle: Puzzle, waves: [Int]) -> Bool {
  require waves.size == puzzle.size()

  near = puzzle.deck.neighbors
  match self {
    :clue_is_met(lounger, clue, earlier, _) => has_clue(puzzle, lounger, clue)
      and earlier.size == clue
      and every other in earlier { near[lounger].has(other) and waves[other] < waves[lounger] }
    :clue_needs_all(lounger, clue, possible, _) => has_clue(puzzle, lounger, clue)
      and possible.size == clue
      and (every other in possible { near[lounger].has(other) })
      and every other in near[lounger] { possible.has(other) or waves[other] > waves[lounger] }
    :no_room(earlier, later, wave, _, _) =>
      are_neighbors(puzzle, earlier, later) and waves[earlier] <= wave <= waves[later]
    :wave_is_taken(lounger, wave, neighbors) => waves.get(lounger) == wave
      and every other in neighbors { are_neighbors(puzzle, lounger, other) }
    :too_soon(lounger, clue, ruled_out, most) => has_clue(puzzle, lounger, clue)
      and most < clue
      and if ruled_out.has(waves[lounger]) {
        near[lounger].count(it => waves[it] < waves[lounger]) <= most
      }
    :too_late(lounger, clue, ruled_out, fewest) => has_clue(puzzle, lounger, clue)
      and fewest > clue
      and if ruled_out.has(waves[lounger]) {
        near[lounger].count(it => waves[it] < waves[lounger]) >= fewest
      }
    :pair(a, b, first_wave, second_wave, others) => are_neighbors(puzzle, a, b)
      and min(waves[a], waves[b]) == first_wave
      and max(waves[a], waves[b]) == second_wave
      and every other in others {
        are_neighbors(puzzle, a, other) and are_neighbors(puzzle, b, other)
      }
  }
}

// Whether its "so" names what these notes would write down, and nothing that they wouldn't.
pub spec fn Argument.leads_to(self, notes: Notes) -> Bool {
  match self {
    :clue_is_met(lounger, _, _, rest) => notes.crosses.is_empty()
      and notes.arrows.size == rest.size
      and every i, arrow in notes.arrows { arrow.earlier == lounger and arrow.later == rest[i] }
    :clue_needs_all(lounger, _, _, rest) => notes.crosses.is_empty()
      and notes.arrows.size == rest.size
      and every i, arrow in notes.arrows { arrow.earlier == rest[i] and arrow.later == lounger }
    :no_room(earlier, later, _, _, _) =>
      notes.crosses.is_empty() and notes.arrows == [Arrow { earlier, later }]
    :wave_is_taken(_, wave, neighbors) => crosses_out(notes, neighbors, [wave])
    :too_soon(lounger, _, waves, _) | :too_late(lounger, _, waves, _) => {
      crosses_out(notes, [lounger], waves)
        and every wave in waves { notes.has_cross(lounger, wave) }
    }
    :pair(_, _, first_wave, second_wave, others) =>
      crosses_out(notes, others, [first_wave, second_wave])
  }
}

spec fn crosses_out(notes: Notes, loungers: [Int], waves: [Int]) -> Bool {
  notes.arrows.is_empty()
    and (every cross in notes.crosses { loungers.has(cross.lounger) and waves.has(cross.wave) })
    and every lounger in loungers {
      any cross in notes.crosses { cross.lounger == lounger }
    }
}

spec fn has_clue(puzzle: Puzzle, lounger: Int, clue: Int) -> Bool {
  0 <= lounger < puzzle.size() and puzzle.clues[lounger] == clue
}

spec fn are_neighbors(puzzle: Puzzle, a: Int, b: Int) -> Bool {
  0 <= a < puzzle.size() and puzzle.deck.neighbors[a].has(b)
}

pub fn argue(puzzle: Puzzle, outlook: Outlook, step: Step) -> Argument {
  // What it says is true however the night went, and its conclusion is the step's.
  spec is_current = step.is_drawn_from(puzzle, outlook)
    and every waves in outlook.possible { is_ascending(waves) }
  claim if is_current { result.leads_to(step.conclusion) }
  claim every waves: List<Int> {
    if is_current and is_conceivable(waves, puzzle, outlook) { result.is_true_of(puzzle, waves) }
  }

  // The chains that it cites start and end at its two loungers, and set their waves.
  claim if result is :no_room(earlier, later, _, onward, leading) {
    onward.first() == earlier
      and sets_latest(onward, outlook)
      and leading.last() == later
      and sets_earliest(leading, outlook)
  }

  (arrows, crosses) = (step.conclusion.arrows, step.conclusion.crosses)
  match step.reason {
    :clue_is_met(lounger) => {
      earlier =
        puzzle.deck.neighbors[lounger].filter(other => outlook.is_earlier_for_hints(other, lounger))
      :clue_is_met(lounger, clue_on(puzzle, lounger), earlier, arrows.map(it => it.later))
    }
    :clue_needs_all(lounger) => {
      possible = puzzle.deck.neighbors[lounger].filter(
        other => not outlook.is_earlier_for_hints(lounger, other)
      )
      :clue_needs_all(lounger, clue_on(puzzle, lounger), possible, arrows.map(it => it.earlier))
    }
    :no_room(earlier, later) => {
      wave = outlook.possible[later][0]
      :no_room(earlier, later, wave, chain_out_of(outlook, earlier), chain_into(outlook, later))
    }
    :wave_is_taken(lounger) =>
      :wave_is_taken(lounger, outlook.possible[lounger][0], crossed_loungers(crosses))
    :too_soon(lounger) => {
      waves = crosses.map(cross => cross.wave)
      most = most_found(puzzle, outlook, lounger, waves.max() else panic("a step isn't empty"))
      :too_soon(lounger, clue_on(puzzle, lounger), waves, most)
    }
    :too_late(lounger) => {
      waves = crosses.map(cross => cross.wave)
      fewest = fewest_found(puzzle, outlook, lounger, waves.min() else panic("a step isn't empty"))
      :too_late(lounger, clue_on(puzzle, lounger), waves, fewest)
    }
    :pair(a, b) =>
      :pair(a, b, outlook.possible[a][0], outlook.possible[a][1], crossed_loungers(crosses))
  }
}

fn clue_on(puzzle: Puzzle, lounger: Int) -> Int {
  puzzle.clues[lounger] else panic("a step only counts a lounger that has a clue")
}

fn crossed_loungers(crosses: [Cross]) -> List<Int> {
  claim every cross in crosses { result.has(cross.lounger) }
  claim every lounger in result {
    any cross in crosses { cross.lounger == lounger }
  }

  var loungers = List<Int>()
  for cross in crosses {
    if not loungers.has(cross.lounger) { loungers.push(cross.lounger) }
  }

  loungers
}
