// The ways in which notes can be seen to break a rule, without knowing the answer.
import ./chains
import ./notes { Arrow, Notes }
import ./outlook { Outlook, is_candidate, shown_waves_are_possible }
import ./puzzle { Puzzle, is_answer }

pub type Trouble =
  | too_long(chain: List<Int>)
  | no_wave_left(loungers: List<Int>)
  | shared_wave(a: Int, b: Int, wave: Int)
  | too_many_earlier(lounger: Int, clue: Int, found: Int)
  | too_few_earlier(lounger: Int, clue: Int, possible: Int)

// Whether the deck shows this trouble, with just these loungers and numbers.
pub spec fn Trouble.is_shown(self, puzzle: Puzzle, outlook: Outlook) -> Bool {
  require outlook.possible.size == puzzle.size()

  match self {
    :too_long(chain) => chains.is_chain(chain, outlook.arrows) and chain.size > puzzle.wave_count
    :no_wave_left(loungers) => loungers.size > 0
      and loungers == range_list(0, puzzle.size()).filter(it => outlook.possible[it].is_empty())
    :shared_wave(a, b, wave) => 0 <= a < puzzle.size()
      and puzzle.deck.neighbors[a].has(b)
      and outlook.possible[a] == [wave]
      and outlook.possible[b] == [wave]
    :too_many_earlier(lounger, clue, found) => 0 <= lounger < puzzle.size()
      and puzzle.clues[lounger] == clue
      and found == puzzle.deck.neighbors[lounger].count(
        it => outlook.shows_earlier_for_warnings(it, lounger)
      )
      and found > clue
    :too_few_earlier(lounger, clue, possible) => 0 <= lounger < puzzle.size()
      and puzzle.clues[lounger] == clue
      and possible == puzzle.deck.neighbors[lounger].count(
        it => not outlook.shows_earlier_for_warnings(lounger, it)
      )
      and possible < clue
  }
}

spec fn shares_no_wave(puzzle: Puzzle, outlook: Outlook, lounger: Int) -> Bool {
  require outlook.possible.size == puzzle.size(), 0 <= lounger < puzzle.size()

  outlook.possible[lounger].size != 1 or every other in puzzle.deck.neighbors[lounger] {
    outlook.possible[other] != outlook.possible[lounger]
  }
}

// Whether the clue lies between the neighbors that are shown to be earlier and those that could be.
spec fn can_meet_clue(puzzle: Puzzle, outlook: Outlook, lounger: Int) -> Bool {
  require 0 <= lounger < puzzle.size()

  clue = puzzle.clues[lounger] else return true
  neighbors = puzzle.deck.neighbors[lounger]
  neighbors.count(it => outlook.shows_earlier_for_warnings(it, lounger)) <= clue
    and clue <= neighbors.count(it => not outlook.shows_earlier_for_warnings(lounger, it))
}

spec fn is_untroubled(puzzle: Puzzle, outlook: Outlook) -> Bool {
  outlook.possible.size == puzzle.size() and every lounger, waves in outlook.possible {
    waves.size > 0
      and shares_no_wave(puzzle, outlook, lounger)
      and can_meet_clue(puzzle, outlook, lounger)
  }
}

// The trouble to show first, if there's any.
pub fn find_trouble(puzzle: Puzzle, notes: Notes) -> Trouble? {
  // There are no false alarms: notes that an answer could still fit are left in peace.
  claim every waves: List<Int> {
    if is_answer(puzzle, waves) and notes.fit(waves) { result is none }
  }

  // When the arrows demand more waves than exist, no other trouble hides the chain.
  claim (result is some(:too_long(_)))
    == not any waves: List<Int> { chains.is_schedule(waves, notes.arrows, puzzle.wave_count) }
  claim if result is some(:too_long(found)) {
    chains.is_chain(found, notes.arrows) and found.size == puzzle.wave_count + 1
  }

  claim if chains.too_long_chain(notes.arrows, puzzle.size(), puzzle.wave_count) is some(chain) {
    result == :too_long(chain)
  }

  // A clue is only counted once every lounger has a wave left, and no two neighbors share one.
  claim if result is some(:too_many_earlier(_, _, _) | :too_few_earlier(_, _, _)) {
    every lounger, waves in Outlook.on(puzzle, notes).possible {
      waves.size > 0 and shares_no_wave(puzzle, Outlook.on(puzzle, notes), lounger)
    }
  }

  // What's reported is there to be seen, and no lounger's trouble goes unreported.
  claim match result {
    some(:too_long(_)) => true
    some(trouble) => trouble.is_shown(puzzle, Outlook.on(puzzle, notes))
    none => is_untroubled(puzzle, Outlook.on(puzzle, notes))
  }

  if chains.too_long_chain(notes.arrows, puzzle.size(), puzzle.wave_count) is some(chain) {
    return :too_long(chain)
  }

  outlook = Outlook.on(puzzle, notes)
  stranded = outlook.stranded()
  if not stranded.is_empty() { return :no_wave_left(stranded) }

  // Two neighbors in one wave would each count as the earlier, so that comes ahead of any clue.
  for lounger in 0..puzzle.size() {
    invariant every it in 0..lounger { shares_no_wave(puzzle, outlook, it) }

    if shared_wave(puzzle, outlook, lounger) is some(trouble) { return trouble }
  }

  for lounger in 0..puzzle.size() {
    invariant every it in 0..lounger { can_meet_clue(puzzle, outlook, it) }

    if broken_clue(puzzle, outlook, lounger) is some(trouble) { return trouble }
  }

  none
}

// A player is never left with a full deck that's wrong, and no word of why.
pub proof fn wrong_answers_are_noticed(puzzle: Puzzle, notes: Notes) {
  require find_trouble(puzzle, notes) is none

  claim if Outlook.on(puzzle, notes).waves() is some(waves) { is_answer(puzzle, waves) }

  // Once every lounger is settled, the order that's shown is the order of their waves.
  spec outlook = Outlook.on(puzzle, notes)
  prove if outlook.waves() is some(waves) {
    every a in 0..waves.size {
      every b in 0..waves.size { outlook.shows_waves_end_by(a, b) == (waves[a] <= waves[b]) }
    }
  }
}

// Arrows and crosses that contradict each other always get a warning.
pub proof fn contradictions_are_noticed(puzzle: Puzzle, notes: Notes) {
  require find_trouble(puzzle, notes) is none,
    Outlook.on(puzzle, notes) returns _,
    puzzle.size() > 0
  require every cross in notes.crosses { 0 <= cross.lounger < puzzle.size() }

  claim any waves: List<Int> { is_candidate(waves, notes, puzzle.size(), puzzle.wave_count) }

  shown_waves_are_possible(puzzle, notes, 0, Outlook.on(puzzle, notes).possible[0][0])
}

// Whether there's a way to give out the waves that fits the notes, and has `a` before `b`. This
// doesn't go by how the warnings work it out.
spec fn can_be_earlier(puzzle: Puzzle, notes: Notes, a: Int, b: Int) -> Bool {
  any waves: List<Int> {
    is_candidate(waves, notes, puzzle.size(), puzzle.wave_count)
      and Arrow { earlier: a, later: b }.fits(waves)
  }
}

// Notes that leave a clue too few earlier neighbors, or too many, always get a warning, however
// long their chains are. A clue's warning has the right number. Neighbors never share a wave, so
// one that can't be later has to be earlier.
pub proof fn clues_are_counted_right(puzzle: Puzzle, notes: Notes, lounger: Int, clue: Int) {
  require find_trouble(puzzle, notes) returns _, Outlook.on(puzzle, notes) returns _
  require every cross in notes.crosses { 0 <= cross.lounger < puzzle.size() }
  require 0 <= lounger < puzzle.size(), puzzle.clues[lounger] == clue
  require puzzle.wave_count < Size.max_items()

  spec neighbors = puzzle.deck.neighbors[lounger]
  spec fewest = neighbors.count(it => not can_be_earlier(puzzle, notes, lounger, it))
  spec most = neighbors.count(it => can_be_earlier(puzzle, notes, it, lounger))
  claim match find_trouble(puzzle, notes) {
    none => fewest <= clue <= most
    some(:too_many_earlier(named, _, found)) => named != lounger or found == fewest
    some(:too_few_earlier(named, _, possible)) => named != lounger or possible == most
    else => true
  }

  spec outlook = Outlook.on(puzzle, notes)
  if every waves in outlook.possible { waves.size > 0 } {
    prove every other in neighbors {
      outlook.shows_earlier_for_warnings(other, lounger)
          != can_be_earlier(puzzle, notes, lounger, other)
        and outlook.shows_earlier_for_warnings(lounger, other)
          != can_be_earlier(puzzle, notes, other, lounger)
    } by {
      no_order_is_missed(puzzle, notes, other, lounger)

      // The same holds the other way round.
      no_order_is_missed(puzzle, notes, lounger, other)
    }
  }
}

// The warnings have `a` before `b` exactly when the notes leave no way for `b` to be first.
proof fn no_order_is_missed(puzzle: Puzzle, notes: Notes, a: Int, b: Int) {
  require every cross in notes.crosses { 0 <= cross.lounger < puzzle.size() }

  spec outlook = Outlook.on(puzzle, notes)

  require 0 <= a < puzzle.size(),
    0 <= b < puzzle.size(),
    a != b,
    puzzle.wave_count < Size.max_items()
  require every waves in outlook.possible { waves.size > 0 }

  claim outlook.shows_earlier_for_warnings(a, b) != can_be_earlier(puzzle, notes, b, a)

  // Those that `a` leads to take their last wave, and the rest their first.
  spec choice = range_list(0, puzzle.size()).map(it => {
    waves = outlook.possible[it]
    if chains.leads_to(notes.arrows, a, it) { waves[waves.size - 1] } else { waves[0] }
  })

  prove chains.joins([a], notes.arrows, a, a)
  prove every arrow in notes.arrows { arrow.fits(choice) } by {
    chains.leads_on(notes.arrows, outlook.possible.map(it => it[0]), puzzle.wave_count, a, arrow)
  }

  prove is_candidate(choice, notes, puzzle.size(), puzzle.wave_count)
  prove outlook.shows_earlier_for_warnings(a, b) or Arrow { earlier: b, later: a }.fits(choice)
}

spec fn is_hopeless(puzzle: Puzzle, outlook: Outlook) -> Bool {
  every waves: List<Int> { not (is_answer(puzzle, waves) and outlook.allows(waves)) }
}

fn shared_wave(puzzle: Puzzle, outlook: Outlook, lounger: Int) -> Trouble? {
  proved require outlook.possible.size == puzzle.size(), 0 <= lounger < puzzle.size()

  claim result is none or (result is some(:shared_wave(_, _, _)) and is_hopeless(puzzle, outlook))
  claim match result {
    some(trouble) => trouble.is_shown(puzzle, outlook)
    none => shares_no_wave(puzzle, outlook, lounger)
  }

  wave = try outlook.settled(lounger)
  other = try puzzle.deck.neighbors[lounger].first_where(it => outlook.settled(it) == wave)
  :shared_wave(lounger, other, wave)
}

fn broken_clue(puzzle: Puzzle, outlook: Outlook, lounger: Int) -> Trouble? {
  proved require outlook.possible.size == puzzle.size(), 0 <= lounger < puzzle.size()

  claim result is none or (result is not some(:too_long(_)) and is_hopeless(puzzle, outlook))
  claim match result {
    some(trouble) => trouble.is_shown(puzzle, outlook)
    none => can_meet_clue(puzzle, outlook, lounger)
  }

  clue = try puzzle.clues[lounger]
  neighbors = puzzle.deck.neighbors[lounger]
  found = neighbors.count(other => outlook.is_earlier_for_warnings(other, lounger))
  possible = neighbors.count(other => not outlook.is_earlier_for_warnings(lounger, other))

  if found > clue { return :too_many_earlier(lounger, clue, found) }
  if possible < clue { return :too_few_earlier(lounger, clue, possible) }
  none
}
