// The puzzle that's being played, and all that the player has done to it.
import ./morning { Morning }

pub var morning = Morning(:motel, 1)
