// The ways in which notes can be seen to break a rule, without knowing the answer.
import ./chains
import ./notes { Notes }
import ./outlook { Outlook }
import ./puzzle { Puzzle, is_answer }

pub type Trouble =
  | too_long(chain: List<Int>)
  | no_wave_left(loungers: List<Int>)
  | shared_wave(a: Int, b: Int, wave: Int)
  | too_many_earlier(lounger: Int, clue: Int, found: Int)
  | too_few_earlier(lounger: Int, clue: Int, possible: Int)

// The trouble to show first, if there's any.
pub fn find_trouble(puzzle: Puzzle, notes: Notes) -> Trouble? {
  // There are no false alarms: notes that an answer could still fit are left in peace.
  claim every waves: List<Int> {
    if is_answer(puzzle, waves) and notes.fit(waves) { result is none }
  }

  // When the arrows demand more waves than exist, no other trouble hides the chain.
  claim (result is some(:too_long(_)))
    == not any waves: List<Int> { chains.is_schedule(waves, notes.arrows, puzzle.wave_count) }
  claim if result is some(:too_long(found)) {
    chains.is_chain(found, notes.arrows) and found.size > puzzle.wave_count
  }

  if chains.too_long_chain(notes.arrows, puzzle.size(), puzzle.wave_count) is some(chain) {
    return :too_long(chain)
  }

  outlook = Outlook.on(puzzle, notes)
  stranded = outlook.stranded()
  if not stranded.is_empty() { return :no_wave_left(stranded) }
  for lounger in 0..puzzle.size() {
    if shared_wave(puzzle, outlook, lounger) is some(trouble) { return trouble }
    if broken_clue(puzzle, outlook, lounger) is some(trouble) { return trouble }
  }

  none
}

spec fn is_hopeless(puzzle: Puzzle, outlook: Outlook) -> Bool {
  every waves: List<Int> { not (is_answer(puzzle, waves) and outlook.allows(waves)) }
}

fn shared_wave(puzzle: Puzzle, outlook: Outlook, lounger: Int) -> Trouble? {
  claim result is none or (result is some(:shared_wave(_, _, _)) and is_hopeless(puzzle, outlook))

  wave = try outlook.settled(lounger)
  other = try puzzle.deck.neighbors[lounger].first_where(it => outlook.settled(it) == wave)
  :shared_wave(lounger, other, wave)
}

fn broken_clue(puzzle: Puzzle, outlook: Outlook, lounger: Int) -> Trouble? {
  claim result is none or (result is not some(:too_long(_)) and is_hopeless(puzzle, outlook))

  clue = try puzzle.clues[lounger]
  neighbors = puzzle.deck.neighbors[lounger]
  found = neighbors.count(other => outlook.is_before(other, lounger))
  possible = neighbors.count(other => not outlook.is_before(lounger, other))

  if found > clue { return :too_many_earlier(lounger, clue, found) }
  if possible < clue { return :too_few_earlier(lounger, clue, possible) }
  none
}
