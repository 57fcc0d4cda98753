// Chooses a hint. A mistake comes first, since nothing that's built on one can be trusted.
import ./arguments { argue }
import ./chains { arrows_to_blame, is_schedule, too_long_chain }
import ./morning { Morning }
import ./notes { Arrow, Cross, Notes }
import ./outlook { Outlook }
import ./puzzle { Puzzle, is_answer }
import ./solver { Step, next_step }

pub type Hint = wrong_arrow(Arrow) | wrong_cross(Cross) | step(Step)

pub fn choose_hint(morning: Morning, notes: Notes) -> Hint? {
  // A hint never misleads: what it calls wrong is wrong, and what it suggests is right.
  claim match result {
    some(:wrong_arrow(arrow)) => notes.arrows.has(arrow) and not arrow.fits(morning.answer)
    some(:wrong_cross(cross)) => notes.crosses.has(cross) and not cross.fits(morning.answer)
    some(:step(step)) => notes.fit(morning.answer) and step.conclusion.fit(morning.answer)
    none => notes.fit(morning.answer)
  }

  claim if result is some(:step(step)) {
    step.is_drawn_from(morning.puzzle, Outlook.on(morning.puzzle, notes))
  }

  // On a chain that's too long, it names the backward arrow that was drawn last. There always is
  // one.
  claim if too_long_chain(notes.arrows, morning.puzzle.size(), morning.puzzle.wave_count)
      is some(chain) {
    result is some(:wrong_arrow(arrow))
      and arrow == notes.arrows.last_where(
        it => arrows_to_blame(chain).has(it) and not it.fits(morning.answer)
      )
  }

  answer = morning.answer
  suspects = suspect_arrows(morning.puzzle, notes)
  prove if not notes.arrows.any(it => suspects.has(it) and not it.fits(answer)) {
    is_schedule(answer, suspects, morning.puzzle.wave_count)
  }

  if notes.arrows.last_where(it => suspects.has(it) and not it.fits(answer)) is some(arrow) {
    return :wrong_arrow(arrow)
  }

  if notes.crosses.last_where(it => not it.fits(answer)) is some(cross) {
    return :wrong_cross(cross)
  }

  :step(try next_step(morning.puzzle, Outlook.on(morning.puzzle, notes)))
}

// The claims on a hint's argument have conditions. This shows that every real hint meets them.
pub proof fn arguments_are_true(morning: Morning, notes: Notes) {
  claim if choose_hint(morning, notes) returns some(:step(step)) {
    if argue(morning.puzzle, Outlook.on(morning.puzzle, notes), step) returns argument {
      argument.is_true_of(morning.puzzle, morning.answer) and argument.leads_to(step.conclusion)
    }
  }
}

// While a chain that's too long is highlighted, a hint keeps to its arrows.
fn suspect_arrows(puzzle: Puzzle, notes: Notes) -> List<Arrow> {
  chain = too_long_chain(notes.arrows, puzzle.size(), puzzle.wave_count) else return notes.arrows
  arrows_to_blame(chain)
}

// What's left of a step once the notes have changed, if the player has only followed it by hand.
// This isn't given the answer, so a hint that stays or goes can't tell whether a move was right.
pub fn rest_of(step: Step, puzzle: Puzzle, before: Notes, after: Notes) -> Hint? {
  // If the hint stays, each note that differs is one that it suggested, and has been added.
  claim result is none or every arrow: Arrow {
    after.arrows.has(arrow) == before.arrows.has(arrow)
      or (after.arrows.has(arrow) and step.conclusion.arrows.has(arrow))
  }

  claim result is none or every cross: Cross {
    after.crosses.has(cross) == before.crosses.has(cross)
      or (after.crosses.has(cross) and step.conclusion.crosses.has(cross))
  }

  // What's left of a true step is true, and so are the notes.
  claim result is none
    or (result is some(:step(rest)) and every waves: List<Int> {
      if is_answer(puzzle, waves) and before.fit(waves) and step.conclusion.fit(waves) {
        after.fit(waves) and rest.conclusion.fit(waves)
      }
    })

  claim if result is some(:step(rest)) {
    rest.reason == step.reason and rest.is_drawn_from(puzzle, Outlook.on(puzzle, after))
  }

  var followed = copy before
  followed.add(step.conclusion)
  if not after.includes(before) or not followed.includes(after) { return none }
  conclusion = step.reason.conclusion(puzzle, Outlook.on(puzzle, after))
  if conclusion.is_empty() { none } else { :step(Step { reason: step.reason, conclusion }) }
}

pub fn Hint.apply(self, edit notes: Notes) {
  // It removes just the note that it calls wrong, or adds just those that it suggests. Two
  // loungers have at most one arrow between them, so there's no reverse to go with it.
  spec was = old notes
  claim match self {
    :wrong_arrow(arrow) => notes.crosses == was.crosses
      and if not was.arrows.has(arrow.reversed()) {
        notes.arrows == was.arrows.filter(it => it != arrow)
      }
    :wrong_cross(cross) => notes.arrows == was.arrows
      and if was.crosses.has(cross) { notes.crosses == was.crosses.filter(it => it != cross) }
    :step(step) => notes.arrows == was.arrows + step.conclusion.arrows
      and notes.crosses == was.crosses + step.conclusion.crosses
  }

  match self {
    :wrong_arrow(arrow) => notes.erase(arrow)
    :wrong_cross(cross) => notes.toggle(cross)
    :step(step) => notes.add(step.conclusion)
  }
}
