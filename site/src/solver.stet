// Solves a puzzle as a person would, one reason at a time and without guessing.
import ./notes { Notes }
import ./outlook { Outlook }
import ./puzzle { Puzzle, is_answer }
import ./reasons { Reason, follows }

pub data Step { reason: Reason, conclusion: Notes }

// Whether it's what its reason adds to this outlook, and isn't left over from other notes.
pub spec fn Step.is_drawn_from(self, puzzle: Puzzle, outlook: Outlook) -> Bool {
  @reason.conclusion(puzzle, outlook) returns _
    and @reason.conclusion(puzzle, outlook) == @conclusion
    and not @conclusion.is_empty()
}

// The easiest step that tells us something new.
pub fn next_step(puzzle: Puzzle, outlook: Outlook) -> Step? {
  claim if result is some(step) {
    follows(step.conclusion, puzzle, outlook) and not step.conclusion.is_empty()
  }

  claim if result is some(step) { step.is_drawn_from(puzzle, outlook) }

  for reason in easiest_first(puzzle) {
    conclusion = reason.conclusion(puzzle, outlook)
    if not conclusion.is_empty() { return Step { reason, conclusion } }
  }

  none
}

fn easiest_first(puzzle: Puzzle) -> List<Reason> {
  var counts = List<Reason>()
  var orders = List<Reason>()
  var waves = List<Reason>()
  var pairs = List<Reason>()
  for lounger, neighbors in puzzle.deck.neighbors {
    counts.extend([:clue_is_met(lounger), :clue_needs_all(lounger)])
    waves.extend([:wave_is_taken(lounger), :too_soon(lounger), :too_late(lounger)])
    for other in neighbors {
      orders.push(:no_room(lounger, other))
      if lounger < other { pairs.push(:pair(lounger, other)) }
    }
  }

  counts + orders + waves + pairs
}

pub spec fn is_only_answer(puzzle: Puzzle, answer: [Int]) -> Bool {
  is_answer(puzzle, answer) and every waves: List<Int> {
    if is_answer(puzzle, waves) { waves == answer }
  }
}

// Gives none if the steps run out before every lounger is settled.
pub fn solve(puzzle: Puzzle) -> List<Int>? {
  claim if result is some(found) { is_only_answer(puzzle, found) }

  var notes = Notes {}
  loop {
    invariant every waves: List<Int> {
      if is_answer(puzzle, waves) { notes.fit(waves) }
    }

    outlook = Outlook.on(puzzle, notes)
    if outlook.waves() is some(answer) {
      return if puzzle.is_solved_by(answer) { answer } else { none }
    }

    step = try next_step(puzzle, outlook)
    notes.add(step.conclusion)
  }
}
