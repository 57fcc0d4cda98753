// A guest in a bathrobe, seen from above.
import browser
import math { pi }
import ../layout { Layout }
import ../deck { Spot }
import ../night
import ../point { Point }
import ../routes { Paver }
import ./loungers { wave_color }
import ./shapes { Pen, disc, ink, jitter, line, oval, placed, white }

const hair_colors: List<Text> = ["#3a2a22", "#e0b85c", "#a8502a", "#c9ccd4", "#1d1a20"]
const skin_colors: List<Text> = ["#f3c6a5", "#b57a52", "#f0a08c", "#7d5034"]

pub data Guest {
  lounger: Int,
  wave: Int,
  position: Point,
  heading: F64,
  // This swings from -1 to 1 and back with each pair of steps.
  stride: F64,
  opacity: F64,
  has_towel: Bool,
}

pub fn Guest.new(
  layout: Layout,
  route: [Paver],
  goal: Point,
  lounger: Int,
  wave: Int,
  time: Int,
) -> Guest {
  walked = night.walked(wave, time)

  // They dart and hesitate, and not all at the same moments.
  progress = walked + (walked * pi * F64(4 + lounger % 3)).sin() * 0.05
  position = along(layout, route, progress) + Point(jitter(lounger), jitter(lounger + 40)) * 6.0
  onward = along(layout, route, progress + 0.08) - along(layout, route, progress - 0.08)
  facing = if night.is_leaving(wave, time) { onward * -1.0 } else { onward }
  turn = ((walked - 0.9) * 10.0).clamp(0.0, 1.0)
  Guest {
    lounger,
    wave,
    position,
    heading: facing.toward(goal - position, turn).angle(),
    stride: (progress * F64(route.size) * pi * 2.0).sin(),
    opacity: min(walked * 6.0, 1.0),
    has_towel: night.unrolled(wave, time) == 0.0,
  }
}

fn along(layout: Layout, route: [Paver], progress: F64) -> Point {
  steps = progress.clamp(0.0, 1.0) * F64(route.size - 1)
  passed = steps.floor().to_int_clamped(0, route.size - 2)
  center(layout, route[passed]).toward(center(layout, route[passed + 1]), steps - F64(passed))
}

fn center(layout: Layout, paver: Paver) -> Point {
  layout.center(Spot { column: paver.column * 2, row: paver.half_row }) / 2.0
}

pub fn paint_guest(pen: Pen, guest: Guest) {
  skin = skin_colors[guest.lounger % skin_colors.size]
  placed(pen, guest.position, guest.heading + guest.stride * 0.1, () => {
    pen.global_alpha = guest.opacity
    pen.scale(1.15, 1.15)
    oval(pen, Point(-3.0, 0.0), Point(16.0, 21.0), "rgb(0 0 20 / 0.3)")
    for side in [-1.0, 1.0] {
      oval(pen, Point(guest.stride * side * 13.0, side * 7.0), Point(7.0, 4.0), "#ff9ec0")
      line(pen, Point(0.0, side * 14.0), Point(12.0, side * 13.0), 8.0, "#e6ebf5")
    }

    if guest.has_towel {
      line(pen, Point(17.0, -18.0), Point(17.0, 3.0), 11.0, wave_color(guest.wave))
    }

    line(pen, Point(17.0, 13.0), Point(26.0, 12.0), 5.0, ink)
    disc(pen, Point(28.0, 12.0), 3.0, "#fff3b0")
    for side in [-1.0, 1.0] { disc(pen, Point(17.0, side * 13.0), 3.6, skin) }
    oval(pen, Point {}, Point(10.0, 18.0), white)
    disc(pen, Point(4.0, 0.0), 8.0, skin)
    disc(pen, Point(1.0, 0.0), 8.8, hair_colors[guest.lounger % hair_colors.size])
  })
}
