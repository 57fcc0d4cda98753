// The four hotels, from the easiest to the hardest, and the decks that each may have.
import json { Json }
import ./deck { Deck }

// At least `clue_percent` of a hotel's towels show a clue.
pub table Hotel | title: Str | wave_count: Size | clue_percent: Int {
  motel         | "Motel"    | 3                | 60
  villa         | "Villa"    | 4                | 75
  resort        | "Resort"   | 5                | 70
  palace        | "Palace"   | 6                | 0
}

pub Hotel is Json

pub fn Hotel.deck(self, morning: Int) -> Deck {
  plans = match self {
    :motel => motel_plans
    :villa => villa_plans
    :resort => resort_plans
    :palace => palace_plans
  }

  choices = plans.split_text("\n\n").list()
  Deck(choices[(morning - 1) % choices.size])
}

const motel_plans = """
   L L L *
  L ~ ~ L
   L L L L

   L L L
  L L ~ L o
   L L L L

   L L L L
  * L ~ ~ L
   L L L L
  """

const villa_plans = """
   L L L L *
  L L ~ ~ L
   L L ~ L L
  o L L L L

  * L L L L
   L ~ ~ L L
  L L L L L
   L L L L o

   o L L L L
  L L ~ L L
   L ~ ~ L L
  L L L L *
  """

const resort_plans = """
  * L L L L L
   L L ~ L L
  L L ~ ~ L L
   L L ~ L L
  o L L L L *

   L L L L L *
  L ~ ~ L L L
   L ~ ~ ~ L o
  L L L L L L
   * L L L L

  o L L L L *
   L L ~ ~ L
  L L L L ~ L
   L L ~ ~ L
  * L L L L L
  """

const palace_plans = """
  * L L L L L o
   L L ~ ~ L L
  L L L ~ L L L
   L L ~ ~ L L
  L L L L L L *

  L L L L L L *
   L L ~ ~ ~ L
  L L ~ ~ L L L
   L L L L L L
  * L L L L L o

  o L L L L L *
   L L L L L L
  L L ~ ~ ~ L L
   L L L L L L
  * L L L L L o
  """
