// Counts the wrong notes, for Check. The number is all that leaves here.
import ./morning { Morning }
import ./notes { Cross, Notes }

pub fn count_mistakes(morning: Morning, notes: Notes) -> Int {
  // One for each backward arrow, and one for each lounger whose true wave is crossed out.
  spec waves = morning.answer
  claim if notes.belong_on(morning.puzzle) {
    result
      == notes.arrows.count(it => waves[it.earlier] > waves[it.later])
        + range_list(0, waves.size)
          .count(it => notes.crosses.has(Cross { lounger: it, wave: waves[it] }))
  }

  // It never passes notes that have a slip, and never sends you looking for one that isn't there.
  claim if notes.belong_on(morning.puzzle) { (result == 0) == notes.fit(waves) }

  var count = notes.arrows.count(it => not it.fits(morning.answer))
  for lounger, wave in morning.answer {
    if notes.has_cross(lounger, wave) { count += 1 }
  }

  count
}
