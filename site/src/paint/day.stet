// The puzzle as it stands, on the morning after.
import browser
import ../game
import ../helping
import ../layout { Layout }
import ../notes { Arrow }
import ../point { Point }
import ../pointer
import ../remarks { Remark, Tone }
import ../selection
import ./arrows
import ./loungers
import ./shapes { Pen, disc, ink, placed, wash }

const selection_color = "#0d8fa0"
const hover_color = "rgb(255 255 255 / 0.8)"

pub table tone_color(tone: Tone) -> Str {
  :hint  => "#f59f00"
  :alarm => "#d81e2c"
}

// `unrolled` says how far each settled lounger's colored towel has been laid out, and `dimmed` how
// far the deck has faded behind a remark.
pub fn paint_day(pen: Pen, layout: Layout, unrolled: [F64], dimmed: F64) {
  for lounger, neighbors in game.deck.neighbors {
    for other in neighbors {
      if lounger < other { paint_link(pen, layout, lounger, other) }
    }
  }

  for lounger, share in unrolled {
    placed(pen, center_of(layout, lounger), 0.0, () => paint_lounger(pen, lounger, share))
  }

  for arrow in game.notes.arrows { paint_arrow(pen, layout, arrow, ink) }
  wash(pen, "rgb(52 44 140 / {0.33 * dimmed})")
  if helping.remark is some(remark) { paint_spotlight(pen, layout, remark, unrolled) }
  if game.trail.last() is some(lounger) and pointer.hovered != :lounger(lounger) {
    arrows.paint_tether(pen, center_of(layout, lounger), pointer.position)
  }
}

// Paints what the remark is about again, on top of the dimmed deck.
fn paint_spotlight(pen: Pen, layout: Layout, remark: Remark, unrolled: [F64]) {
  color = tone_color(remark.tone)
  for lounger, share in unrolled {
    if not remark.lights(lounger) { continue }
    placed(pen, center_of(layout, lounger), 0.0, () => {
      paint_lounger(pen, lounger, share)
      if remark.loungers.find(lounger) is some(place) {
        loungers.paint_outline(pen, 4.5, color)
        if remark.counts_waves {
          loungers.paint_needed_wave(pen, place + 1, game.puzzle.wave_count, color)
        }
      }
    })
  }

  if remark.culprit is some(arrow) {
    arrows.paint_badge(pen, center_of(layout, arrow.earlier), center_of(layout, arrow.later))
  }

  for arrow in remark.evidence { paint_arrow(pen, layout, arrow, ink) }
  for arrow in remark.arrows { paint_arrow(pen, layout, arrow, color) }
  for cross in remark.crosses {
    chip = loungers.chip_center(cross.wave, game.puzzle.wave_count)
    placed(
      pen,
      center_of(layout, cross.lounger) + chip,
      0.0,
      () => loungers.paint_strike(pen, color),
    )
  }
}

// A link that has no arrow gets a faint mark, if the waves at its ends have decided its direction.
fn paint_link(pen: Pen, layout: Layout, a: Int, b: Int) {
  (from, to) = (center_of(layout, a), center_of(layout, b))
  if pointer.hovered == :link(a, b) { disc(pen, from.toward(to, 0.5), 20.0, hover_color) }
  if game.notes.arrows.any(arrow => arrow.touches(a) and arrow.touches(b)) { return }
  if game.outlook.is_earlier_for_hints(a, b) {
    arrows.paint_implied_arrow(pen, from, to)
  } else if game.outlook.is_earlier_for_hints(b, a) {
    arrows.paint_implied_arrow(pen, to, from)
  } else {
    arrows.paint_open_link(pen, from, to)
  }
}

fn paint_arrow(pen: Pen, layout: Layout, arrow: Arrow, color: Str) {
  arrows.paint_arrow(pen, center_of(layout, arrow.earlier), center_of(layout, arrow.later), color)
}

fn paint_lounger(pen: Pen, lounger: Int, unrolled: F64) {
  if pointer.hovered == :lounger(lounger) { loungers.paint_outline(pen, 4.0, hover_color) }
  if selection.lounger == lounger { loungers.paint_outline(pen, 4.0, selection_color) }
  loungers.paint_frame(pen, lounger)
  if unrolled < 1.0 {
    loungers.paint_plain_towel(pen)
    loungers.paint_possible_waves(pen, game.outlook.possible[lounger], game.puzzle.wave_count)
  }

  if game.outlook.settled(lounger) is some(wave) { loungers.paint_wave_towel(pen, wave, unrolled) }
  if game.puzzle.clues[lounger] is some(clue) {
    neighbors = game.deck.neighbors[lounger]
    is_done = neighbors.count(other => game.outlook.is_earlier_for_hints(other, lounger)) == clue
      and not neighbors.any(other => game.outlook.is_undecided(lounger, other))
    loungers.paint_clue(pen, clue, is_done)
  }
}

fn center_of(layout: Layout, lounger: Int) -> Point { layout.center(game.deck.loungers[lounger]) }
