// Makes up the waves in which the guests came.
//
// Clues only tell who came before whom. For that to fix a lounger's wave, the lounger has to be on
// a chain that runs through every wave, so this searches for waves that put them all on one.
import random { Rng }
import ./deck { Deck }

// Now and then the search takes a worse wave, to get out of a dead end.
const chance_per_added_flaw = 0.02

// On a deck that's too small for its waves, this never ends.
pub fn make_up_arrivals(deck: Deck, wave_count: Size, edit rng: Rng) -> List<Int> {
  var waves = List.filled(deck.size(), 1)
  var flaws = 0
  for lounger in 0..deck.size() { flaws += flaws_at(deck, waves, wave_count, lounger) }
  while flaws > 0 {
    lounger = rng.below(deck.size())
    before = flaws_around(deck, waves, wave_count, lounger)
    previous_wave = replace(edit waves[lounger], 1 + rng.below(wave_count))
    added = flaws_around(deck, waves, wave_count, lounger) - before
    if is_accepted(added, edit rng) { flaws += added } else { waves[lounger] = previous_wave }
  }

  waves
}

fn is_accepted(added_flaws: Int, edit rng: Rng) -> Bool {
  for _ in 0..added_flaws {
    if not rng.chance(chance_per_added_flaw) { return false }
  }

  true
}

fn flaws_around(deck: Deck, waves: [Int], wave_count: Size, lounger: Int) -> Int {
  flaws_at(deck, waves, wave_count, lounger)
    + deck.neighbors[lounger].sum(other => flaws_at(deck, waves, wave_count, other))
}

// A lounger needs a neighbor in the wave before its own, one in the wave after, and none in the
// same.
fn flaws_at(deck: Deck, waves: [Int], wave_count: Size, lounger: Int) -> Int {
  wave = waves[lounger]
  neighbors = deck.neighbors[lounger]
  follows_nobody = wave > 1 and not neighbors.any(other => waves[other] == wave - 1)
  leads_nobody = wave < wave_count and not neighbors.any(other => waves[other] == wave + 1)
  Int(follows_nobody)
    + Int(leads_nobody)
    + neighbors.count(other => other < lounger and waves[other] == wave)
}
