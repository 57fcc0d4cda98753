// The puzzle that's being played, and all that the player has done to it.
import ./morning { Morning }
import ./notes { Notes }
import ./outlook { Outlook }

pub var morning = Morning(:motel, 1)
pub var notes = Notes {}

pub live puzzle = @morning.puzzle
pub live deck = @puzzle.deck
pub live outlook = Outlook.on(@puzzle, @notes)
