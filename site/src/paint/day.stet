// The puzzle as it stands, on the morning after.
import browser
import ../game
import ../layout { Layout }
import ./loungers
import ./shapes { Pen, placed }

// `unrolled` says how far each settled lounger's colored towel has been laid out.
pub fn paint_day(pen: Pen, layout: Layout, unrolled: [F64]) {
  for lounger, spot in game.deck.loungers {
    placed(pen, layout.center(spot), 0.0, () => paint_lounger(pen, lounger, unrolled[lounger]))
  }
}

fn paint_lounger(pen: Pen, lounger: Int, unrolled: F64) {
  loungers.paint_frame(pen, lounger)
  if unrolled < 1.0 {
    loungers.paint_plain_towel(pen)
    loungers.paint_possible_waves(pen, game.outlook.possible[lounger], game.puzzle.wave_count)
  }

  if game.outlook.settled(lounger) is some(wave) { loungers.paint_wave_towel(pen, wave, unrolled) }
  if game.puzzle.clues[lounger] is some(clue) {
    neighbors = game.deck.neighbors[lounger]
    is_done = neighbors.count(other => game.outlook.is_before(other, lounger)) == clue
      and not neighbors.any(other => game.outlook.is_undecided(lounger, other))
    loungers.paint_clue(pen, clue, is_done)
  }
}
