// The replay: the deck at night, lit by the pool and the guests' flashlights.
import browser
import ../game
import ../layout { Layout }
import ../night
import ../point { Point }
import ./arrows { paint_arrow }
import ./guests { Guest, paint_guest }
import ./loungers
import ./shapes { Pen, placed, wash }

pub fn paint_scramble(pen: Pen, layout: Layout, time: Int) {
  for lounger, wave in game.morning.answer {
    placed(pen, layout.center(game.deck.loungers[lounger]), 0.0, () => {
      unrolled = night.unrolled(wave, time)
      loungers.paint_frame(pen, lounger)
      if unrolled > 0.0 { loungers.paint_wave_towel(pen, wave, unrolled) }
      if unrolled > 0.55 and game.puzzle.clues[lounger] is some(clue) {
        loungers.paint_clue(pen, clue, false)
      }
    })
  }

  for lounger, wave in game.morning.answer {
    pen.global_alpha = night.unrolled(wave, time)
    paint_towels_found(pen, layout, lounger)
  }

  pen.global_alpha = 1
  for guest in guests_out(layout, time) { paint_guest(pen, guest) }
}

// Each towel that was there already points at the new one, so that its clue can be counted off.
fn paint_towels_found(pen: Pen, layout: Layout, lounger: Int) {
  (spots, answer) = (game.deck.loungers, game.morning.answer)
  for other in game.deck.neighbors[lounger] {
    if answer[other] > answer[lounger] { continue }
    color = loungers.wave_color(answer[other])
    paint_arrow(pen, layout.center(spots[other]), layout.center(spots[lounger]), color)
  }
}

// Paints how much light falls on each part of the deck, where white is full daylight.
pub fn paint_light(pen: Pen, layout: Layout, time: Int) {
  wash(pen, "#1d2458")
  for spot in game.deck.water { glow(pen, layout.center(spot), 135.0, "130 225 255", 0.65) }
  for lounger, wave in game.morning.answer {
    center = layout.center(game.deck.loungers[lounger])
    glow(pen, center, 105.0, "215 215 255", 0.8 * night.unrolled(wave, time))
  }

  for guest in guests_out(layout, time) { paint_flashlight(pen, guest) }

  sunrise = night.sunrise(game.puzzle.wave_count, time)
  wash(pen, "rgb(255 150 130 / {min(sunrise * 1.5, 1.0)})")
  wash(pen, "rgb(255 255 255 / {max(sunrise * sunrise, 1.0 - night.dusk(time))})")
}

fn paint_flashlight(pen: Pen, guest: Guest) {
  glow(pen, guest.position, 60.0, "255 240 215", 0.9 * guest.opacity)
  placed(pen, guest.position, guest.heading + guest.stride * 0.1, () => {
    pen.begin_path()
    pen.move_to(28, 14)
    pen.arc(28, 14, 190, -0.5, 0.3)
    pen.clip()
    glow(pen, Point(28.0, 14.0), 190.0, "255 246 190", guest.opacity)
  })
}

fn glow(pen: Pen, center: Point, radius: F64, channels: Str, strength: F64) {
  light = pen.create_radial_gradient(center.x, center.y, radius * 0.2, center.x, center.y, radius)
  light.add_color_stop(0, "rgb({channels} / {strength})")
  light.add_color_stop(0.5, "rgb({channels} / {strength * 0.35})")
  light.add_color_stop(1, "rgb({channels} / 0)")
  pen.fill_style = light
  pen.fill_rect(center.x - radius, center.y - radius, radius * 2.0, radius * 2.0)
}

fn guests_out(layout: Layout, time: Int) -> List<Guest> {
  var out = List<Guest>()
  for lounger, wave in game.morning.answer {
    if not night.is_out(wave, time) { continue }
    goal = layout.center(game.deck.loungers[lounger])
    out.push(Guest(layout, game.guest_routes[lounger], goal, lounger, wave, time))
  }

  out
}
