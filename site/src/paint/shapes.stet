// Plain shapes, for the other painters to use.
import browser
import math { tau }
import ../point { Point }

pub type Pen = CanvasRenderingContext2D

pub const ink = "#23304a"
pub const white = "#ffffff"

// The sun is still low, so shadows are long.
pub const shadow = "rgb(110 62 50 / 0.2)"
pub const shadow_offset = Point { x: -7.0, y: 5.0 }

// Paints with the origin moved to `center`, and leaves the pen as it was.
pub fn placed(pen: Pen, center: Point, angle: F64, paint: fn()) {
  pen.save()
  pen.translate(center.x, center.y)
  pen.rotate(angle)
  paint()
  pen.restore()
}

// Covers the whole canvas.
pub fn wash(pen: Pen, color: Str) {
  pen.save()
  pen.reset_transform()
  pen.fill_style = color
  pen.fill_rect(0, 0, pen.canvas.width, pen.canvas.height)
  pen.restore()
}

pub fn disc(pen: Pen, center: Point, radius: F64, color: Str) {
  oval(pen, center, Point(radius, radius), color)
}

pub fn oval(pen: Pen, center: Point, radii: Point, color: Str) {
  pen.fill_style = color
  pen.begin_path()
  pen.ellipse(center.x, center.y, radii.x, radii.y, 0, 0, tau)
  pen.fill()
}

pub fn ring(pen: Pen, center: Point, radius: F64, width: F64, color: Str) {
  pen.begin_path()
  pen.arc(center.x, center.y, radius, 0, tau)
  stroke(pen, width, color)
}

pub fn slab(pen: Pen, center: Point, size: Point, corner_radius: F64, color: Str) {
  pen.fill_style = color
  pen.begin_path()
  pen.round_rect(center.x - size.x / 2.0, center.y - size.y / 2.0, size.x, size.y, [corner_radius])
  pen.fill()
}

pub fn line(pen: Pen, from: Point, to: Point, width: F64, color: Str) {
  pen.begin_path()
  pen.move_to(from.x, from.y)
  pen.line_to(to.x, to.y)
  stroke(pen, width, color)
}

pub fn stroke(pen: Pen, width: F64, color: Str) {
  pen.stroke_style = color
  pen.line_width = width
  pen.line_cap = :round
  pen.line_join = :round
  pen.stroke()
}

pub fn label(pen: Pen, text: Str, center: Point, size: F64, color: Str) {
  pen.font = "700 {size}px ui-rounded, 'Trebuchet MS', Arial, sans-serif"
  pen.text_align = :center
  pen.fill_style = color

  // Digits and capitals are about 0.7 of the font's size in height.
  pen.fill_text(text, center.x, center.y + size * 0.35)
}

// A number from -1 to 1 that looks random, but is the same in every frame.
pub fn jitter(seed: Int) -> F64 { (F64(seed * seed) * 12.9898 + F64(seed) * 4.1).sin() }
