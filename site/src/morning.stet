// Each hotel has a puzzle for every morning, which is the same for everyone who plays it.
import random { Rng }
import ./arrivals { make_up_arrivals }
import ./hotels { Hotel }
import ./outlook { Outlook }
import ./puzzle { Puzzle, towels_found }
import ./solver { is_only_answer, solve }

pub type Morning { pub readonly puzzle: Puzzle, pub readonly answer: List<Int> }
  claim is_only_answer(@puzzle, @answer)

// A puzzle is only ever set if the hints' own steps can solve it.
pub fn Morning.from_puzzle(puzzle: Puzzle) -> Morning? {
  Morning { puzzle, answer: try solve(puzzle) }
}

pub fn Morning.new(hotel: Hotel, number: Int) -> Morning {
  require number >= 1

  var rng = random.stream(number, Int(hotel))
  deck = hotel.deck(number)
  waves = make_up_arrivals(deck, hotel.wave_count, edit rng)
  clues = List.filled_by(deck.size(), lounger => some(towels_found(deck, waves, lounger)))
  var morning = Morning.from_puzzle(Puzzle { deck, wave_count: hotel.wave_count, clues })
    else panic("with every clue showing, the arrows can be read off from the first wave onward")
  morning.hide_clues(hotel.clue_percent, edit rng)
  morning
}

// The player has won once every lounger is down to one wave, and those waves keep the rules.
pub fn Morning.is_solved(self, outlook: Outlook) -> Bool {
  claim result == (outlook.waves() == @answer)

  waves = outlook.waves() else return false
  @puzzle.is_solved_by(waves)
}

pub fn Morning.loungers_in(self, wave: Int) -> List<Int> {
  var found = List<Int>()
  for lounger, its_wave in @answer {
    if its_wave == wave { found.push(lounger) }
  }

  found
}

fn Morning.hide_clues(edit self, percent_to_keep: Int, edit rng: Rng) {
  var order = List.filled_by(@puzzle.size(), lounger => lounger)
  rng.shuffle(edit order)
  for lounger in order {
    var sparser = copy @puzzle
    sparser.clues[lounger] = none
    if sparser.clues.count(clue => clue is not none) * 100 < percent_to_keep * order.size { return }
    if Morning.from_puzzle(sparser) is some(morning) { self = morning }
  }
}
