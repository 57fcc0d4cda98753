// Chooses what the attendant says. It puts a hint into words, and follows it along the chain of
// arrivals that it affects.
import ./chains { arrows_along, arrows_to_blame, is_schedule, too_long_chain }
import ./deck { letter }
import ./hints { Hint }
import ./notes { Arrow, Notes }
import ./outlook { Outlook }
import ./puzzle { Puzzle }
import ./reasons { Reason, fewest_found, most_found }
import ./remarks { Remark, alarm, explain_chain, explain_trouble, known_earlier, known_later }
import ./solver { Step }
import ./tracing { chain_into, chain_out_of, furthest_effect }
import ./trouble { find_trouble }
import ./words

// Everything that's highlighted on the deck comes from here.
pub fn choose_remark(puzzle: Puzzle, notes: Notes, hint: Hint?) -> Remark? {
  // When the arrows demand more waves than exist, no hint hides the chain.
  claim (any waves: List<Int> { is_schedule(waves, notes.arrows, puzzle.wave_count) })
    or (result is some(remark) and remark.shows_too_long(notes.arrows, puzzle.wave_count))

  // It's the same chain with a hint as without, and the one that choose_hint keeps to.
  claim if too_long_chain(notes.arrows, puzzle.size(), puzzle.wave_count) is some(chain) {
    result is some(remark) and remark.arrows == arrows_to_blame(chain)
  }

  trouble = find_trouble(puzzle, notes)
  shown = hint else return explain_trouble(puzzle, Outlook.on(puzzle, notes), try trouble)
  advice = explain_hint(puzzle, notes, shown)
  some(:too_long(chain)) = trouble else return advice
  Remark {
    ..explain_chain(chain, puzzle.wave_count),
    title: advice.title,
    text: advice.text,
    culprit: advice.arrows.first(),
  }
}

fn explain_hint(puzzle: Puzzle, notes: Notes, hint: Hint) -> Remark {
  match hint {
    :wrong_arrow(arrow) => alarm(
      "One arrow is backward",
      "{letter(arrow.earlier)} didn't come before {letter(arrow.later)}.",
      [],
      [arrow],
    )
    :wrong_cross(cross) => alarm(
      "One cross too many",
      "You've crossed out the wave that {letter(cross.lounger)} really came in.",
      [cross.lounger],
      [],
    )
    :step(step) => explain_step(puzzle, notes, step)
  }
}

fn explain_step(puzzle: Puzzle, take notes: Notes, step: Step) -> Remark {
  before = Outlook.on(puzzle, notes)
  notes.add(step.conclusion)
  after = Outlook.on(puzzle, notes)
  var remark = Remark {
    tone: :hint,
    title: title(step.reason),
    text: argument(puzzle, before, step),
    loungers: subjects(step.reason),
    arrows: step.conclusion.arrows,
    crosses: step.conclusion.crosses,
    witnesses: witnesses(puzzle, step.reason),
    evidence: evidence(puzzle, before, step.reason),
  }

  if furthest_effect(before, after) is some(effect) {
    waves = words.any_wave(effect.waves)
    remark.text += " Then the chain {words.chain(effect.chain)} puts {letter(effect.lounger)} in {waves}."
    remark.evidence.extend(arrows_along(effect.chain))
  }

  remark
}

table title(reason: Reason) -> Str {
  :clue_is_met(_)    => "All accounted for"
  :clue_needs_all(_) => "Every towel counts"
  :no_room(_, _)     => "Only one order fits"
  :wave_is_taken(_)  => "That wave is taken"
  :too_soon(_)       => "Not that early"
  :too_late(_)       => "Not that late"
  :pair(_, _)        => "Two waves for two"
}

fn subjects(reason: Reason) -> List<Int> {
  match reason {
    :clue_is_met(a) | :clue_needs_all(a) | :wave_is_taken(a) | :too_soon(a) | :too_late(a) => [a]
    :no_room(a, b) | :pair(a, b) => [a, b]
  }
}

// A count of towels can only be checked by looking at every neighbor's waves.
fn witnesses(puzzle: Puzzle, reason: Reason) -> List<Int> {
  match reason {
    :too_soon(lounger) | :too_late(lounger) => puzzle.deck.neighbors[lounger]
    else => []
  }
}

fn evidence(puzzle: Puzzle, outlook: Outlook, reason: Reason) -> List<Arrow> {
  match reason {
    :clue_is_met(lounger) | :too_late(lounger) => known_earlier(puzzle, outlook, lounger)
    :clue_needs_all(lounger) =>
      known_earlier(puzzle, outlook, lounger) + known_later(puzzle, outlook, lounger)
    :too_soon(lounger) => known_later(puzzle, outlook, lounger)
    :no_room(earlier, later) =>
      arrows_along(chain_out_of(outlook, earlier)) + arrows_along(chain_into(outlook, later))
    :wave_is_taken(_) | :pair(_, _) => []
  }
}

fn argument(puzzle: Puzzle, outlook: Outlook, step: Step) -> Text {
  arrows = step.conclusion.arrows
  crossed_loungers = distinct(step.conclusion.crosses.map(cross => cross.lounger))
  crossed_waves = step.conclusion.crosses.map(cross => cross.wave)
  match step.reason {
    :clue_is_met(lounger) => argue_met(puzzle, outlook, lounger, arrows.map(it => it.later))
    :clue_needs_all(lounger) =>
      argue_needs_all(puzzle, outlook, lounger, arrows.map(it => it.earlier))
    :no_room(earlier, later) => argue_no_room(outlook, earlier, later)
    :wave_is_taken(lounger) => argue_taken(outlook, lounger, crossed_loungers)
    :too_soon(lounger) => argue_too_soon(puzzle, outlook, lounger, crossed_waves)
    :too_late(lounger) => argue_too_late(puzzle, outlook, lounger, crossed_waves)
    :pair(a, b) => argue_pair(outlook, a, b, crossed_loungers)
  }
}

fn argue_met(puzzle: Puzzle, outlook: Outlook, lounger: Int, rest: [Int]) -> Text {
  earlier = known_earlier(puzzle, outlook, lounger).map(arrow => arrow.earlier)
  places = if earlier.is_empty() { "" } else { ", and you know where: on {words.names(earlier)}" }
  "{finding(puzzle, lounger)}{places}. So it came before {words.names(rest)}."
}

fn argue_needs_all(puzzle: Puzzle, outlook: Outlook, lounger: Int, rest: [Int]) -> Text {
  possible = puzzle.deck.neighbors[lounger].filter(other => not outlook.is_before(lounger, other))
  "{finding(puzzle, lounger)}, which can only have been on {words.names(possible)}. "
    + "So it came after {words.names(rest)}."
}

fn argue_no_room(outlook: Outlook, earlier: Int, later: Int) -> Text {
  wave = outlook.possible[later][0]
  "{letter(earlier)} came in wave {wave} at the latest{aside(chain_out_of(outlook, earlier))}, "
    + "and {letter(later)} in wave {wave} at the earliest{aside(chain_into(outlook, later))}. "
    + "They can't share it, so {letter(earlier)} came first."
}

fn argue_taken(outlook: Outlook, lounger: Int, neighbors: [Int]) -> Text {
  "{letter(lounger)} came in {words.any_wave(outlook.possible[lounger])}, "
    + "so {words.names(neighbors)} next to it didn't."
}

fn argue_too_soon(puzzle: Puzzle, outlook: Outlook, lounger: Int, waves: [Int]) -> Text {
  most = most_found(puzzle, outlook, lounger, waves[waves.size - 1])
  amount = if most == 0 { "none" } else { "at most {most}" }
  "{finding(puzzle, lounger)}, but in {words.any_wave(waves)} it would have found {amount}."
}

fn argue_too_late(puzzle: Puzzle, outlook: Outlook, lounger: Int, waves: [Int]) -> Text {
  fewest = fewest_found(puzzle, outlook, lounger, waves[0])
  "{finding(puzzle, lounger)}, but in {words.any_wave(waves)} it would have found at least {fewest}."
}

fn argue_pair(outlook: Outlook, a: Int, b: Int, others: [Int]) -> Text {
  waves = outlook.possible[a]
  "{words.names([a, b])} use up waves {waves[0]} and {waves[1]} between them. "
    + "That leaves neither for {words.names(others)}, next to them both."
}

fn finding(puzzle: Puzzle, lounger: Int) -> Text {
  clue = puzzle.clues[lounger] else panic("a step only counts a lounger that has a clue")
  "{letter(lounger)} found {words.towels(clue)}"
}

fn aside(chain: [Int]) -> Text {
  if chain.size > 1 { " ({words.chain(chain)})" } else { "" }
}

fn distinct(loungers: [Int]) -> List<Int> {
  var kept = List<Int>()
  for lounger in loungers {
    if not kept.has(lounger) { kept.push(lounger) }
  }

  kept
}
