// What's painted in the gap between two loungers. `from` and `to` are the loungers' centers.
import browser
import ../point { Point }
import ./shapes { Pen, disc, ink, line, placed, ring, stroke, white }

pub const faint = "#b98f70"
pub const badge_color = "#ffe23d"

pub fn paint_open_link(pen: Pen, from: Point, to: Point) {
  line(pen, from, to, 2.5, "rgb(160 112 78 / 0.4)")
  disc(pen, from.toward(to, 0.5), 6.5, "#fffaf0")
  ring(pen, from.toward(to, 0.5), 6.5, 2.0, faint)
}

pub fn paint_implied_arrow(pen: Pen, from: Point, to: Point) {
  line(pen, from, to, 2.0, "rgb(160 112 78 / 0.25)")
  placed(pen, from.toward(to, 0.5), (to - from).angle(), () => {
    line(pen, Point(1.0, -5.5), Point(7.0, 0.0), 2.5, faint)
    line(pen, Point(1.0, 5.5), Point(7.0, 0.0), 2.5, faint)
  })
}

pub fn paint_arrow(pen: Pen, from: Point, to: Point, color: Str) {
  placed(pen, from.toward(to, 0.5), (to - from).angle(), () => {
    pen.begin_path()
    pen.move_to(19, 0)
    for (x, y) in [(2, 11), (2, 3), (-18, 3), (-18, -3), (2, -3), (2, -11)] { pen.line_to(x, y) }
    pen.close_path()
    stroke(pen, 4.0, white)
    pen.fill_style = color
    pen.fill()
  })
}

// Goes behind an arrow, so that it differs from the others in shape as well as in color.
pub fn paint_badge(pen: Pen, from: Point, to: Point) {
  disc(pen, from.toward(to, 0.5), 24.0, badge_color)
  ring(pen, from.toward(to, 0.5), 24.0, 3.0, ink)
}

// The dotted line from a drag's last lounger to the pointer.
pub fn paint_tether(pen: Pen, from: Point, pointer: Point) {
  pen.save()
  pen.set_line_dash([1, 9])
  line(pen, pointer, from, 4.5, ink)
  pen.restore()
  disc(pen, pointer, 6.0, ink)
}
