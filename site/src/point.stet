// A position or an offset, with y pointing down.
pub data Point { x: F64 = 0.0, y: F64 = 0.0 }
pub Point is vector

pub fn Point.new(x: F64, y: F64) -> Point { Point { x, y } }
pub fn Point.length(self) -> F64 { (@x * @x + @y * @y).sqrt() }
pub fn Point.angle(self) -> F64 { @y.atan2(@x) }

// The point that's this share of the way to `target`.
pub fn Point.toward(self, target: Point, share: F64) -> Point { self + (target - self) * share }
