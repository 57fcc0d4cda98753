// The lounger that's selected, and X's wait for a digit.

// The wait belongs to the selection, so it can't outlast it.
data Selection { lounger: Int, is_awaiting_cross: Bool = false }

var current: Selection? = none

pub live lounger = @current?.lounger
pub live is_awaiting_cross = @current?.is_awaiting_cross else false

pub fn select(chosen: Int?) { @current = chosen.map(it => Selection { lounger: it }) }

pub fn set_awaiting_cross(is_awaiting: Bool) {
  if edit @current is some(current) { current.is_awaiting_cross = is_awaiting }
}
