// Where things go on the canvas. Drawing and pointing both use this, so they can't disagree.
// Lengths are in the deck's own units, of which `scale` pixels make one.
import ./deck { Deck, Spot }
import ./point { Point }

pub const lounger_width = 68.0
pub const lounger_height = 92.0

const margin = Point { x: 60.0, y: 76.0 }
const largest_scale = 1.5
const link_reach = 26.0

// On a tall screen the deck is turned, so that its rows run downward.
pub data Layout { size: Point, is_turned: Bool, scale: F64, origin: Point }

// What a pointer can be on. A link is the gap between two neighbors.
pub type Target = lounger(Int) | link(a: Int, b: Int)

// Fits the deck to a canvas of this many pixels, whichever way round makes it larger.
pub fn Layout.new(deck: Deck, size: Point) -> Layout {
  upright = fitted(deck, size, false)
  turned = fitted(deck, size, true)
  if turned.scale > upright.scale { turned } else { upright }
}

fn fitted(deck: Deck, size: Point, is_turned: Bool) -> Layout {
  span = position(deck.far_corner(), is_turned)
  needed = span + margin * 2.0
  scale = min(min(size.x / needed.x, size.y / needed.y), largest_scale)
  Layout { size, is_turned, scale, origin: (size - span * scale) / 2.0 }
}

fn position(spot: Spot, is_turned: Bool) -> Point {
  (column, row) = (F64(spot.column), F64(spot.row))
  if is_turned { Point(row * 108.0, column * 68.0) } else { Point(column * 62.0, row * 136.0) }
}

pub fn height_when_turned(deck: Deck) -> F64 {
  position(deck.far_corner(), true).y + margin.y * 2.0
}

pub fn Layout.center(self, spot: Spot) -> Point { position(spot, @is_turned) }
pub fn Layout.to_pixels(self, point: Point) -> Point { @origin + point * @scale }
pub fn Layout.from_pixels(self, pixel: Point) -> Point { (pixel - @origin) / @scale }

pub fn Layout.target_at(self, deck: Deck, point: Point) -> Target? {
  var nearest: Target? = none, nearest_distance = link_reach
  for lounger, spot in deck.loungers {
    offset = point - @center(spot)
    if offset.x.abs() <= lounger_width / 2.0 and offset.y.abs() <= lounger_height / 2.0 {
      return :lounger(lounger)
    }

    for other in deck.neighbors[lounger] {
      distance = (point - @center(spot).toward(@center(deck.loungers[other]), 0.5)).length()
      if lounger < other and distance < nearest_distance {
        nearest = :link(lounger, other)
        nearest_distance = distance
      }
    }
  }

  nearest
}
