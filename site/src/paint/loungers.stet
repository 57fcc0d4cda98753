// A lounger, its towel and what's written on them. Each is painted around the pen's origin.
import browser
import ../deck { letter }
import ../layout { lounger_height, lounger_width }
import ../point { Point }
import ./shapes { Pen, disc, ink, label, line, ring, shadow, shadow_offset, slab, stroke, white }

pub const wave_colors: List<Literal> = [
  "#3548a8", "#8a42b8", "#cf2f78", "#cc4e14", "#2c8534", "#0a7f9e",
]

const towel_top = -28.0
const towel_length = 72.0
const towel_width = 62.0
pub const clue_center = Point { y: -9.0 }

pub fn wave_color(wave: Int) -> Literal { wave_colors[wave - 1] }

pub fn paint_frame(pen: Pen, lounger: Int) {
  size = Point(lounger_width, lounger_height)
  slab(pen, shadow_offset, size, 9.0, shadow)
  slab(pen, Point(0.0, -8.0), Point(lounger_width + 8.0, 30.0), 3.0, "#a9713f")
  slab(pen, Point {}, size, 8.0, "#b9814b")
  for slat in 0..8 {
    slab(pen, Point(0.0, -22.0 + F64(slat) * 8.8), Point(60.0, 6.6), 2.0, "#e3b47c")
  }

  slab(pen, Point(0.0, -37.5), Point(46.0, 16.0), 7.0, "#fbeed6")
  label(pen, letter(lounger), Point(0.0, -37.5), 13.5, "#5c3a1c")
}

// `unrolled` is the share of the towel that's been laid out, starting from the pillow.
pub fn paint_towel(pen: Pen, color: Str, stripe_color: Str, unrolled: F64) {
  length = towel_length * unrolled
  slab(pen, Point(0.0, towel_top + length / 2.0), Point(towel_width, length), 2.0, color)
  for distance in [13.0, 19.0, 25.0] {
    if distance < length {
      slab(pen, Point(0.0, towel_top + distance), Point(towel_width, 3.0), 0.0, stripe_color)
    }
  }

  end = Point(0.0, towel_top + length)
  if unrolled < 1.0 {
    roll = Point(towel_width + 2.0, 14.0 - 9.0 * unrolled)
    slab(pen, end, roll, 5.0, color)
    slab(pen, end, roll, 5.0, "rgb(255 255 255 / 0.3)")
    return
  }

  for tassel in 0..11 {
    root = end + Point(F64(tassel - 5) * 5.7, 0.0)
    line(pen, root, root + Point(0.0, 3.5), 2.0, color)
  }
}

pub fn paint_plain_towel(pen: Pen) { paint_towel(pen, "#fffdf8", "#c5e3ea", 1.0) }

pub fn paint_wave_towel(pen: Pen, wave: Int, unrolled: F64) {
  paint_towel(pen, wave_color(wave), "rgb(255 255 255 / 0.4)", unrolled)
  if unrolled > 0.9 { label(pen, "wave {wave}", Point(0.0, 25.0), 15.0, white) }
}

// A clue that's been accounted for turns pale, so that the others stand out.
pub fn paint_clue(pen: Pen, clue: Int, is_done: Bool) {
  disc(pen, clue_center, 14.0, if is_done { white } else { ink })
  ring(pen, clue_center, 14.0, 1.5, if is_done { "#aeb8c8" } else { white })
  label(pen, "{clue}", clue_center, 20.0, if is_done { "#5b6880" } else { white })
}

pub fn paint_possible_waves(pen: Pen, possible: [Int], wave_count: Size) {
  for wave in 1..=wave_count {
    center = chip_center(wave, wave_count)
    if possible.has(wave) {
      slab(pen, center, Point(17.5, 16.0), 4.0, wave_color(wave))
      label(pen, "{wave}", center, 13.0, white)
    } else {
      disc(pen, center, 1.6, "#cfc8bc")
    }
  }
}

// Marks a wave that a hint would cross out.
pub fn paint_strike(pen: Pen, color: Str) {
  ring(pen, Point {}, 11.0, 3.0, color)
  line(pen, Point(-7.5, 7.5), Point(7.5, -7.5), 2.5, color)
}

// The wave that a lounger would need, on a chain that's too long. One that doesn't exist stands
// out.
pub fn paint_needed_wave(pen: Pen, wave: Int, wave_count: Size, color: Str) {
  center = Point(0.0, 25.0)
  exists = wave <= wave_count
  slab(pen, center, Point(60.0, 26.0), 6.0, if exists { "#ffe3e0" } else { color })
  label(
    pen,
    if exists { "wave {wave}" } else { "wave {wave}?" },
    center,
    13.5,
    if exists { color } else { white },
  )
}

// Up to three waves go in one row, and more than that in two.
pub fn chip_center(wave: Int, wave_count: Size) -> Point {
  if wave_count <= 3 { return Point(across(wave, wave_count), 24.0) }
  upper_count = wave_count.ceil_div(2)
  if wave <= upper_count { return Point(across(wave, upper_count), 15.5) }
  Point(across(wave - upper_count, wave_count - upper_count), 33.5)
}

fn across(place: Int, row_size: Int) -> F64 { F64(2 * place - row_size - 1) * 9.75 }

pub fn paint_outline(pen: Pen, width: F64, color: Str) {
  size = Point(lounger_width + 14.0, lounger_height + 11.0)
  pen.begin_path()
  pen.round_rect(-size.x / 2.0, 1.0 - size.y / 2.0, size.x, size.y, [12.0])
  stroke(pen, width, color)
}
