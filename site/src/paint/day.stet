// The puzzle as it stands, on the morning after.
import browser
import ../game
import ../layout { Layout }
import ../notes { Arrow }
import ../pointer
import ./arrows
import ./loungers
import ./shapes { Pen, disc, ink, placed }

const selection_color = "#0d8fa0"

// `unrolled` says how far each settled lounger's colored towel has been laid out.
pub fn paint_day(pen: Pen, layout: Layout, unrolled: [F64]) {
  for lounger, neighbors in game.deck.neighbors {
    for other in neighbors {
      if lounger < other { paint_link(pen, layout, lounger, other) }
    }
  }

  for lounger, spot in game.deck.loungers {
    placed(pen, layout.center(spot), 0.0, () => paint_lounger(pen, lounger, unrolled[lounger]))
  }

  for arrow in game.notes.arrows { paint_arrow(pen, layout, arrow, ink) }
  if game.trail.last() is some(lounger) and pointer.hovered != :lounger(lounger) {
    arrows.paint_tether(pen, layout.center(game.deck.loungers[lounger]), pointer.position)
  }
}

// A link that has no arrow gets a faint mark, if the waves at its ends have decided its direction.
fn paint_link(pen: Pen, layout: Layout, a: Int, b: Int) {
  (from, to) = (layout.center(game.deck.loungers[a]), layout.center(game.deck.loungers[b]))
  if pointer.hovered == :link(a, b) {
    disc(pen, from.toward(to, 0.5), 20.0, "rgb(255 255 255 / 0.8)")
  }

  if game.outlook.is_before(a, b) {
    arrows.paint_implied_arrow(pen, from, to)
  } else if game.outlook.is_before(b, a) {
    arrows.paint_implied_arrow(pen, to, from)
  } else {
    arrows.paint_open_link(pen, from, to)
  }
}

fn paint_arrow(pen: Pen, layout: Layout, arrow: Arrow, color: Str) {
  spots = game.deck.loungers
  arrows.paint_arrow(
    pen,
    layout.center(spots[arrow.earlier]),
    layout.center(spots[arrow.later]),
    color,
  )
}

fn paint_lounger(pen: Pen, lounger: Int, unrolled: F64) {
  if pointer.hovered == :lounger(lounger) {
    loungers.paint_outline(pen, 4.0, "rgb(255 255 255 / 0.8)")
  }

  if game.selected == lounger { loungers.paint_outline(pen, 4.0, selection_color) }
  loungers.paint_frame(pen, lounger)
  if unrolled < 1.0 {
    loungers.paint_plain_towel(pen)
    loungers.paint_possible_waves(pen, game.outlook.possible[lounger], game.puzzle.wave_count)
  }

  if game.outlook.settled(lounger) is some(wave) { loungers.paint_wave_towel(pen, wave, unrolled) }
  if game.puzzle.clues[lounger] is some(clue) {
    neighbors = game.deck.neighbors[lounger]
    is_done = neighbors.count(other => game.outlook.is_before(other, lounger)) == clue
      and not neighbors.any(other => game.outlook.is_undecided(lounger, other))
    loungers.paint_clue(pen, clue, is_done)
  }
}
