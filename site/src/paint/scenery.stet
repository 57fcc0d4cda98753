// The terrace, the pool and the plants. None of these is part of the puzzle.
import browser
import math { tau }
import ../deck { Deck, Spot, are_adjacent }
import ../layout { Layout }
import ../point { Point }
import ./shapes {
  Pen, disc, jitter, line, oval, placed, ring, shadow, shadow_offset, stroke, white,
}

const tile_size = 62.0
const pool_radius = 47.0

pub fn paint_scenery(pen: Pen, layout: Layout, deck: Deck, seconds: F64) {
  paint_terrace(pen, layout)
  paint_pool(pen, layout, deck.water, seconds)
  for spot in deck.parasols { paint_parasol(pen, layout.center(spot)) }
  for spot in deck.palms { paint_palm(pen, layout.center(spot), seconds) }
}

fn paint_terrace(pen: Pen, layout: Layout) {
  first = layout.from_pixels(Point {})
  last = layout.from_pixels(layout.size)
  sunlight = pen.create_linear_gradient(last.x, first.y, first.x, last.y)
  sunlight.add_color_stop(0, "#ffeccb")
  sunlight.add_color_stop(1, "#f0c9b0")
  pen.fill_style = sunlight
  pen.fill_rect(first.x, first.y, last.x - first.x, last.y - first.y)
  for row in tile_at(first.y)..=tile_at(last.y) {
    for column in tile_at(first.x)..=tile_at(last.x) {
      pen.fill_style = "rgb(255 250 240 / {0.17 + 0.07 * jitter(row * 37 + column)})"
      pen.fill_rect(F64(column) * tile_size, F64(row) * tile_size, tile_size - 2.0, tile_size - 2.0)
    }
  }
}

fn tile_at(distance: F64) -> Int { (distance / tile_size).floor().to_int_clamped(-99, 99) }

fn paint_pool(pen: Pen, layout: Layout, water: [Spot], seconds: F64) {
  trace_pool(pen, layout, water)
  stroke(pen, pool_radius * 2.0 + 21.0, "#dcb99c")
  stroke(pen, pool_radius * 2.0 + 18.0, "#fffaf0")
  stroke(pen, pool_radius * 2.0, "#1d9db8")
  for depth in 0..12 {
    stroke(pen, pool_radius * 2.0 - 7.0 - F64(depth) * 7.0, "hsl({183 + depth} 68% {66 - depth}%)")
  }

  pen.fill_style = "hsl(194 68% 55%)"
  pen.fill()
  for i, spot in water { paint_glints(pen, layout.center(spot), i, seconds) }
  if water.first() is some(spot) { paint_flamingo(pen, layout.center(spot), seconds) }
}

// Joins neighboring patches of water by lines and triangles, which a wide stroke rounds into a
// pool.
pub fn trace_pool(pen: Pen, layout: Layout, water: [Spot]) {
  pen.begin_path()
  for i, a in water {
    trace_polygon(pen, [layout.center(a), layout.center(a) + Point(0.1, 0.0)])
    for j, b in water[..i] {
      if not are_adjacent(a, b) { continue }
      trace_polygon(pen, [layout.center(a), layout.center(b)])
      for c in water[..j].filter(it => are_adjacent(a, it) and are_adjacent(b, it)) {
        trace_polygon(pen, [layout.center(a), layout.center(b), layout.center(c)])
      }
    }
  }
}

fn trace_polygon(pen: Pen, corners: [Point]) {
  pen.move_to(corners[0].x, corners[0].y)
  for corner in corners[1..] { pen.line_to(corner.x, corner.y) }
}

fn paint_glints(pen: Pen, center: Point, patch: Int, seconds: F64) {
  for glint in 0..5 {
    seed = patch * 11 + glint
    phase = seconds * 0.9 + jitter(seed) * tau
    x = center.x + jitter(seed + 70) * 18.0 + phase.cos() * 4.0
    y = center.y + F64(glint - 2) * 13.0
    pen.begin_path()
    pen.move_to(x - 11.0, y)
    pen.bezier_curve_to(x - 3.0, y - 7.0, x + 3.0, y + 7.0, x + 11.0, y)
    stroke(pen, 2.0, "rgb(255 255 255 / {0.3 + 0.3 * phase.sin()})")
  }
}

fn paint_flamingo(pen: Pen, mooring: Point, seconds: F64) {
  center = mooring + Point((seconds * 0.21).sin(), (seconds * 0.13).cos()) * 9.0
  ring(pen, center + shadow_offset * 0.7, 14.0, 11.0, "rgb(10 90 130 / 0.25)")
  placed(pen, center, seconds * 0.1 - 0.6, () => {
    oval(pen, Point(-19.0, 0.0), Point(7.0, 4.0), "#f2709c")
    ring(pen, Point {}, 14.0, 11.0, "#ff8fb3")
    ring(pen, Point {}, 15.0, 2.5, "#ffc2d6")
    oval(pen, Point(28.0, 0.0), Point(5.0, 2.5), "#33283a")
    disc(pen, Point(24.5, 0.0), 3.6, white)
    oval(pen, Point(17.0, 0.0), Point(8.5, 6.0), "#f2709c")
  })
}

fn paint_parasol(pen: Pen, center: Point) {
  disc(pen, center + shadow_offset * 2.0, 47.0, shadow)
  for panel in 0..10 {
    placed(pen, center, F64(panel) * tau / 10.0, () => {
      pen.begin_path()
      trace_polygon(pen, [Point {}, Point(47.0, -15.5), Point(47.0, 15.5)])
      pen.fill_style = if panel % 2 == 0 { "#1fa5a0" } else { "#fffaf0" }
      pen.fill()
    })
  }

  disc(pen, center, 4.0, "#a9713f")
}

fn paint_palm(pen: Pen, center: Point, seconds: F64) {
  sway = (seconds * 0.8 + center.x).sin() * 0.04
  paint_fronds(pen, center + shadow_offset * 2.0, sway, 62.0, shadow)
  paint_fronds(pen, center, sway, 62.0, "#27805a")
  paint_fronds(pen, center, 0.45 - sway, 48.0, "#4fae6b")
  for i in 0..3 {
    placed(pen, center, F64(i) * tau / 3.0, () => disc(pen, Point(4.5, 0.0), 4.5, "#7a4b2a"))
  }
}

fn paint_fronds(pen: Pen, center: Point, angle: F64, length: F64, color: Str) {
  for frond in 0..7 {
    placed(pen, center, angle + F64(frond) * tau / 7.0, () => {
      pen.begin_path()
      pen.move_to(0, 0)
      pen.quadratic_curve_to(length * 0.6, -24.0, length, 4.0)
      pen.quadratic_curve_to(length * 0.5, 11.0, 0, 0)
      pen.fill_style = color
      pen.fill()
      line(pen, Point {}, Point(length * 0.8, -1.0), 1.0, "rgb(255 255 200 / 0.2)")
    })
  }
}
