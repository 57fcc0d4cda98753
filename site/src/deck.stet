// The pool deck: where everything stands, and which loungers are neighbors.

// Rows are staggered like bricks, so two things that stand side by side are two columns apart.
pub data Spot { column: Int, row: Int }

// The six spots that touch this one: two beside it, two above and two below.
pub spec fn Spot.is_next_to(self, other: Spot) -> Bool {
  (other.row == @row and (other.column == @column - 2 or other.column == @column + 2))
    or (other.row == @row - 1 and (other.column == @column - 1 or other.column == @column + 1))
    or (other.row == @row + 1 and (other.column == @column - 1 or other.column == @column + 1))
}

pub fn are_adjacent(a: Spot, b: Spot) -> Bool {
  claim result == a.is_next_to(b)

  across = (a.column - b.column).abs()
  down = (a.row - b.row).abs()
  (down == 0 and across == 2) or (down == 1 and across == 1)
}

// With a column as half a step and the rows spaced as in a honeycomb, to be adjacent is to be one
// step away.
pub proof fn adjacent_is_one_step(a: Spot, b: Spot) {
  spec across = a.column - b.column
  spec down = a.row - b.row
  claim a.is_next_to(b) == (across * across + 3 * down * down == 4)
}

// A lounger is known by its position in `loungers`.
pub type Deck {
  pub readonly loungers: List<Spot>,
  pub readonly neighbors: List<List<Int>>,
  pub readonly water: List<Spot>,
  pub readonly palms: List<Spot>,
  pub readonly parasols: List<Spot>,
}
  claim @neighbors.size == @loungers.size
  claim every lounger in 0..@loungers.size {
    lists_neighbors(@neighbors[lounger], @loungers, @loungers[lounger])
  }

// Whether `found` has every lounger that's next to `spot`, once each, and nothing else.
spec fn lists_neighbors(found: [Int], loungers: [Spot], spot: Spot) -> Bool {
  (every other in found { 0 <= other < loungers.size })
    and (every other in 0..loungers.size { found.has(other) == spot.is_next_to(loungers[other]) })
    and (every i in 1..found.size { found[i - 1] < found[i] })
}

// Nobody is their own neighbor, and a neighbor's neighbors include you.
pub proof fn neighbors_are_mutual(deck: Deck, a: Int, b: Int) {
  require 0 <= a < deck.size(), 0 <= b < deck.size()

  claim not deck.neighbors[a].has(a)
  claim deck.neighbors[a].has(b) == deck.neighbors[b].has(a)
}

// Reads a plan in which `L` is a lounger, `~` is water, `*` is a palm and `o` is a parasol.
pub fn Deck.new(plan: Str) -> Deck {
  claim every spot: Spot { result.loungers.has(spot) == is_marked(plan, 'L', spot) }

  loungers = spots_marked(plan, 'L')
  var neighbors = List<List<Int>>()
  for spot in loungers { neighbors.push(loungers_next_to(loungers, spot)) }

  Deck {
    loungers,
    neighbors,
    water: spots_marked(plan, '~'),
    palms: spots_marked(plan, '*'),
    parasols: spots_marked(plan, 'o'),
  }
}

pub fn Deck.size(self) -> Size { @loungers.size }

pub fn Deck.things(self) -> List<Spot> { @loungers + @water + @palms + @parasols }

// The last column and the last row that have anything in them.
pub fn Deck.far_corner(self) -> Spot {
  var corner = Spot { column: 0, row: 0 }
  for spot in @things() {
    corner = Spot { column: max(corner.column, spot.column), row: max(corner.row, spot.row) }
  }

  corner
}

spec fn is_marked(plan: Str, mark: u8, spot: Spot) -> Bool {
  plan.lines().get(spot.row) is some(line) and line.bytes.get(spot.column) == mark
}

fn spots_marked(plan: Str, mark: u8) -> List<Spot> {
  claim every spot: Spot { result.has(spot) == is_marked(plan, mark, spot) }

  var spots = List<Spot>()
  for row, line in plan.lines() {
    for column, byte in line.bytes {
      if byte == mark { spots.push(Spot { column, row }) }
    }
  }

  spots
}

fn loungers_next_to(loungers: [Spot], spot: Spot) -> List<Int> {
  claim lists_neighbors(result, loungers, spot)

  var found = List<Int>()
  for other in 0..loungers.size {
    if are_adjacent(spot, loungers[other]) { found.push(other) }
  }

  found
}

// Loungers are lettered in reading order, so a deck has at most 26.
pub fn letter(lounger: Int) -> Text { "{Char(u8(lounger) + 'A')}" }
