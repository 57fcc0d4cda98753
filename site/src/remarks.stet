// What the attendant says, and what on the deck is lit up meanwhile.
import ./chains { are_links, arrows_along, arrows_to_blame, has_no_repeats, loop_in }
import ./deck { letter }
import ./notes { Arrow, Cross }
import ./outlook { Outlook }
import ./puzzle { Puzzle }
import ./trouble { Trouble }
import ./words

pub type Tone = hint | alarm

pub data Remark {
  tone: Tone,
  title: Text,
  text: Text,
  // These loungers are outlined, and these arrows and crosses are colored.
  loungers: List<Int>,
  arrows: List<Arrow> = [],
  crosses: List<Cross> = [],
  // These loungers and arrows are lit, but keep their usual colors.
  witnesses: List<Int> = [],
  evidence: List<Arrow> = [],
  // Whether the loungers are labeled in order, with the waves that they'd need.
  counts_waves: Bool = false,
  // The arrow that a hint singles out from the rest of a chain.
  culprit: Arrow? = none,
}

pub fn Remark.lights(self, lounger: Int) -> Bool {
  (@loungers + @witnesses).has(lounger)
    or (@arrows + @evidence).any(arrow => arrow.touches(lounger))
    or @crosses.any(cross => cross.lounger == lounger)
}

// Whether it highlights a chain of these arrows that's too long. Its loungers are outlined in
// order, once each, and are labeled unless they form a loop.
pub spec fn Remark.shows_too_long(self, drawn: [Arrow], wave_count: Int) -> Bool {
  @tone == :alarm
    and has_no_repeats(@loungers)
    and (every arrow in @arrows { drawn.has(arrow) })
    and if @counts_waves {
      @loungers.size == wave_count + 1 and are_links(@arrows, @loungers)
    } else {
      @loungers.size > 0 and are_links(@arrows, [@loungers[@loungers.size - 1]] + @loungers)
    }
}

pub fn explain_trouble(puzzle: Puzzle, outlook: Outlook, trouble: Trouble) -> Remark {
  // A warning is red, and outlines the loungers that it's about.
  claim result.tone == :alarm and match trouble {
    :too_long(chain) => result.arrows == arrows_to_blame(chain)
    :no_wave_left(stranded) => result.loungers == stranded
    :shared_wave(a, b, _) => result.loungers == [a, b]
    :too_many_earlier(lounger, _, _) | :too_few_earlier(lounger, _, _) =>
      result.loungers == [lounger]
  }

  match trouble {
    :too_long(chain) => explain_chain(chain, puzzle.wave_count)
    :no_wave_left(stranded) => alarm(
      "No wave left",
      "Your arrows and crosses leave no wave for {words.names(stranded)}.",
      stranded,
      outlook.arrows.filter(it => stranded.has(it.earlier) and stranded.has(it.later)),
    )
    :shared_wave(a, b, wave) => alarm(
      "A dead heat",
      "{words.names([a, b])} are both in wave {wave}, but neighbors never share a wave.",
      [a, b],
      [],
    )
    :too_many_earlier(lounger, clue, found) => alarm(
      "Too many towels",
      "{letter(lounger)} found {words.towels(clue)}, but you have {found} of its neighbors there before it.",
      [lounger],
      puzzle.deck.neighbors[lounger].flat_map(other => grounds(outlook, other, lounger)),
    )
    :too_few_earlier(lounger, clue, possible) => alarm(
      "Too few towels",
      "{letter(lounger)} found {words.towels(clue)}, but now {words.only(possible)} of its neighbors can have come before it.",
      [lounger],
      puzzle.deck.neighbors[lounger].flat_map(other => grounds(outlook, lounger, other)),
    )
  }
}

// The arrows that show why a clue's warning has one neighbor before another. There are none if it
// doesn't.
fn grounds(outlook: Outlook, earlier: Int, later: Int) -> List<Arrow> {
  claim if chains.leads_to(outlook.arrows, earlier, later) {
    any chain: List<Int> {
      chains.is_shortest(chain, outlook.arrows, earlier, later) and are_links(result, chain)
    }
  } else if outlook.shows_waves_end_by(earlier, later) {
    result == [Arrow { earlier, later }]
  } else {
    result.is_empty()
  }

  if not outlook.is_earlier_for_warnings(earlier, later) { return [] }
  match chains.shortest_chain(outlook.arrows, earlier, later) {
    some(chain) => arrows_along(chain)
    none => [Arrow { earlier, later }]
  }
}

pub fn explain_chain(chain: [Int], wave_count: Size) -> Remark {
  claim result.arrows == arrows_to_blame(chain)

  if loop_in(chain) is some(circle) {
    return alarm(
      "That chain never ends",
      "{words.chain(circle)} has {letter(circle[0])} arriving before itself. No number of waves is enough.",
      circle[1..],
      arrows_to_blame(chain),
    )
  }

  text = "{words.chain(chain)} needs {chain.size} waves, and there were only {wave_count}."
  Remark {
    ..alarm("That chain is too long", text, chain, arrows_to_blame(chain)),
    counts_waves: true,
  }
}

pub fn alarm(title: Str, text: Str, loungers: [Int], arrows: [Arrow]) -> Remark {
  Remark { tone: :alarm, title, text, loungers, arrows }
}
