// Chooses a hint. A mistake comes first, since nothing that's built on one can be trusted.
import ./morning { Morning }
import ./notes { Arrow, Cross, Notes }
import ./outlook { Outlook }
import ./solver { Step, next_step }

pub type Hint = wrong_arrow(Arrow) | wrong_cross(Cross) | step(Step)

pub fn choose_hint(morning: Morning, notes: Notes) -> Hint? {
  // A hint never misleads: what it calls wrong is wrong, and what it suggests is right.
  claim match result {
    some(:wrong_arrow(arrow)) => notes.arrows.has(arrow) and not arrow.fits(morning.answer)
    some(:wrong_cross(cross)) => notes.crosses.has(cross) and not cross.fits(morning.answer)
    some(:step(step)) => notes.fit(morning.answer) and step.conclusion.fit(morning.answer)
    none => notes.fit(morning.answer)
  }

  answer = morning.answer
  if notes.arrows.last_where(it => not it.fits(answer)) is some(arrow) {
    return :wrong_arrow(arrow)
  }

  if notes.crosses.last_where(it => not it.fits(answer)) is some(cross) {
    return :wrong_cross(cross)
  }

  :step(try next_step(morning.puzzle, Outlook.on(morning.puzzle, notes)))
}

// What's left of a step that the player has begun to follow by hand, unless they've gone wrong.
pub fn rest_of(step: Step, morning: Morning, notes: Notes) -> Hint? {
  claim result is none or (result is some(:step(rest)) and rest.conclusion.fit(morning.answer))

  if choose_hint(morning, notes) is not some(:step(_)) { return none }
  conclusion = step.reason.conclusion(morning.puzzle, Outlook.on(morning.puzzle, notes))
  if conclusion.is_empty() { none } else { :step(Step { reason: step.reason, conclusion }) }
}

pub fn Hint.apply(self, edit notes: Notes) {
  match self {
    :wrong_arrow(arrow) => notes.erase(arrow)
    :wrong_cross(cross) => notes.toggle(cross)
    :step(step) => notes.add(step.conclusion)
  }
}
