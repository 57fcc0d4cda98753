// Chooses what the attendant says. It puts a hint into words, and follows it along the chain of
// arrivals that it affects.
import ./arguments { Argument, argue }
import ./chains { arrows_along, arrows_to_blame, is_schedule, too_long_chain }
import ./deck { letter }
import ./hints { Hint }
import ./notes { Arrow, Notes }
import ./outlook { Outlook }
import ./puzzle { Puzzle, is_answer }
import ./reasons { Reason }
import ./remarks { Remark, alarm, explain_chain, explain_trouble }
import ./solver { Step }
import ./tracing { chain_into, chain_out_of, furthest_effect }
import ./trouble { find_trouble }
import ./words

// Everything that's highlighted on the deck comes from here.
pub fn choose_remark(puzzle: Puzzle, notes: Notes, hint: Hint?) -> Remark? {
  // When the arrows demand more waves than exist, no hint hides the chain.
  claim (any waves: List<Int> { is_schedule(waves, notes.arrows, puzzle.wave_count) })
    or (result is some(remark) and remark.shows_too_long(notes.arrows, puzzle.wave_count))

  // It's the same chain with a hint as without, and the one that choose_hint keeps to.
  claim if too_long_chain(notes.arrows, puzzle.size(), puzzle.wave_count) is some(chain) {
    result is some(remark) and remark.arrows == arrows_to_blame(chain)
  }

  // With no hint, there's an alarm exactly when there's trouble.
  claim if hint is none {
    (result is none) == (find_trouble(puzzle, notes) is none)
      and (result is none or result?.tone == :alarm)
  }

  claim if hint is some(given) {
    result is some(remark)
      and if find_trouble(puzzle, notes) is some(:too_long(_)) {
        if given is :wrong_arrow(arrow) { remark.culprit == arrow }
      } else {
        marks_just(remark, given)
      }
  }

  trouble = find_trouble(puzzle, notes)
  shown = hint else return explain_trouble(puzzle, Outlook.on(puzzle, notes), try trouble)
  advice = explain_hint(puzzle, notes, shown)
  some(:too_long(chain)) = trouble else return advice
  Remark {
    ..explain_chain(chain, puzzle.wave_count),
    title: advice.title,
    text: advice.text,
    culprit: advice.arrows.first(),
  }
}

// Whether the notes that a remark colors are the hint's own, in red if they're wrong.
spec fn marks_just(remark: Remark, hint: Hint) -> Bool {
  match hint {
    :wrong_arrow(arrow) =>
      remark.tone == :alarm and remark.arrows == [arrow] and remark.loungers.is_empty()
    :wrong_cross(cross) =>
      remark.tone == :alarm and remark.arrows.is_empty() and remark.loungers == [cross.lounger]
    :step(step) => remark.tone == :hint
      and remark.arrows == step.conclusion.arrows
      and remark.crosses == step.conclusion.crosses
  }
}

fn explain_hint(puzzle: Puzzle, notes: Notes, hint: Hint) -> Remark {
  claim marks_just(result, hint)

  match hint {
    :wrong_arrow(arrow) => alarm(
      "One arrow is backward",
      "{letter(arrow.earlier)} didn't come before {letter(arrow.later)}.",
      [],
      [arrow],
    )
    :wrong_cross(cross) => alarm(
      "One cross too many",
      "You've crossed out the wave that {letter(cross.lounger)} really came in.",
      [cross.lounger],
      [],
    )
    :step(step) => explain_step(puzzle, notes, step)
  }
}

fn explain_step(puzzle: Puzzle, take notes: Notes, step: Step) -> Remark {
  // The arrows that it lights as evidence look like facts, so they have to be.
  claim every waves: List<Int> {
    if is_answer(puzzle, waves) and (old notes).fit(waves) and step.conclusion.fit(waves) {
      every arrow in result.evidence { arrow.fits(waves) }
    }
  }

  before = Outlook.on(puzzle, notes)
  notes.add(step.conclusion)
  after = Outlook.on(puzzle, notes)
  var remark = Remark {
    tone: :hint,
    title: title(step.reason),
    text: in_words(argue(puzzle, before, step)),
    loungers: subjects(step.reason),
    arrows: step.conclusion.arrows,
    crosses: step.conclusion.crosses,
    witnesses: witnesses(puzzle, step.reason),
    evidence: evidence(puzzle, before, step.reason),
  }

  if furthest_effect(before, after) is some(effect) {
    waves = words.any_wave(effect.waves)
    remark.text += " Then the chain {words.chain(effect.chain)} puts {letter(effect.lounger)} in {waves}."
    remark.evidence.extend(arrows_along(effect.chain))
  }

  remark
}

table title(reason: Reason) -> Str {
  :clue_is_met(_)    => "All accounted for"
  :clue_needs_all(_) => "Every towel counts"
  :no_room(_, _)     => "Only one order fits"
  :wave_is_taken(_)  => "That wave is taken"
  :too_soon(_)       => "Not that early"
  :too_late(_)       => "Not that late"
  :pair(_, _)        => "Two waves for two"
}

fn subjects(reason: Reason) -> List<Int> {
  match reason {
    :clue_is_met(a) | :clue_needs_all(a) | :wave_is_taken(a) | :too_soon(a) | :too_late(a) => [a]
    :no_room(a, b) | :pair(a, b) => [a, b]
  }
}

// A count of towels can only be checked by looking at every neighbor's waves.
fn witnesses(puzzle: Puzzle, reason: Reason) -> List<Int> {
  match reason {
    :too_soon(lounger) | :too_late(lounger) => puzzle.deck.neighbors[lounger]
    else => []
  }
}

fn evidence(puzzle: Puzzle, outlook: Outlook, reason: Reason) -> List<Arrow> {
  claim every waves: List<Int> {
    if outlook.allows(waves) {
      every arrow in result { arrow.fits(waves) }
    }
  }

  match reason {
    :clue_is_met(lounger) | :too_late(lounger) => known_earlier(puzzle, outlook, lounger)
    :clue_needs_all(lounger) =>
      known_earlier(puzzle, outlook, lounger) + known_later(puzzle, outlook, lounger)
    :too_soon(lounger) => known_later(puzzle, outlook, lounger)
    :no_room(earlier, later) =>
      arrows_along(chain_out_of(outlook, earlier)) + arrows_along(chain_into(outlook, later))
    :wave_is_taken(_) | :pair(_, _) => []
  }
}

// An arrow from each neighbor that's known to have come before this lounger.
fn known_earlier(puzzle: Puzzle, outlook: Outlook, lounger: Int) -> List<Arrow> {
  puzzle.deck.neighbors[lounger]
    .filter(other => outlook.is_earlier_for_hints(other, lounger))
    .map(other => Arrow { earlier: other, later: lounger })
}

fn known_later(puzzle: Puzzle, outlook: Outlook, lounger: Int) -> List<Arrow> {
  puzzle.deck.neighbors[lounger]
    .filter(other => outlook.is_earlier_for_hints(lounger, other))
    .map(other => Arrow { earlier: lounger, later: other })
}

fn in_words(argument: Argument) -> Text {
  match argument {
    :clue_is_met(lounger, clue, earlier, rest) => {
      places = if earlier.is_empty() {
        ""
      } else {
        ", and you know where: on {words.names(earlier)}"
      }

      "{finding(lounger, clue)}{places}. So it came before {words.names(rest)}."
    }
    :clue_needs_all(lounger, clue, possible, rest) =>
      "{finding(lounger, clue)}, which can only have been on {words.names(possible)}. "
        + "So it came after {words.names(rest)}."
    :no_room(earlier, later, wave, onward, leading) =>
      "{letter(earlier)} came in wave {wave} at the latest{aside(onward)}, "
        + "and {letter(later)} in wave {wave} at the earliest{aside(leading)}. "
        + "They can't share it, so {letter(earlier)} came first."
    :wave_is_taken(lounger, wave, neighbors) =>
      "{letter(lounger)} came in wave {wave}, so {words.names(neighbors)} next to it didn't."
    :too_soon(lounger, clue, waves, most) => {
      amount = if most == 0 { "none" } else { "at most {most}" }
      "{finding(lounger, clue)}, but in {words.any_wave(waves)} it would have found {amount}."
    }
    :too_late(lounger, clue, waves, fewest) => "{finding(lounger, clue)}, but in {words.any_wave(waves)} it would have found at least {fewest}."
    :pair(a, b, first_wave, second_wave, others) =>
      "{words.names([a, b])} use up waves {first_wave} and {second_wave} between them. "
        + "That leaves neither for {words.names(others)}, next to them both."
  }
}

fn finding(lounger: Int, clue: Int) -> Text { "{letter(lounger)} found {words.towels(clue)}" }

fn aside(chain: [Int]) -> Text {
  if chain.size > 1 { " ({words.chain(chain)})" } else { "" }
}
