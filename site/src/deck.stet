// The pool deck: where everything stands, and which loungers are neighbors.

// Rows are staggered like bricks, so two things that stand side by side are two columns apart.
pub data Spot { column: Int, row: Int }

pub fn are_adjacent(a: Spot, b: Spot) -> Bool {
  across = (a.column - b.column).abs()
  down = (a.row - b.row).abs()
  (down == 0 and across == 2) or (down == 1 and across == 1)
}

// A lounger is known by its position in `loungers`.
pub type Deck {
  pub readonly loungers: List<Spot>,
  pub readonly neighbors: List<List<Int>>,
  pub readonly water: List<Spot>,
  pub readonly palms: List<Spot>,
  pub readonly parasols: List<Spot>,
}
  claim @neighbors.size == @loungers.size
  claim every lounger in 0..@loungers.size {
    lists_neighbors(@neighbors[lounger], @loungers, @loungers[lounger])
  }

// Whether `found` has every lounger that's next to `spot`, once each, and nothing else.
spec fn lists_neighbors(found: [Int], loungers: [Spot], spot: Spot) -> Bool {
  (every other in found { 0 <= other < loungers.size })
    and (every other in 0..loungers.size {
      found.has(other) == are_adjacent(spot, loungers[other])
    })
    and (every i in 1..found.size { found[i - 1] < found[i] })
}

// Reads a plan in which `L` is a lounger, `~` is water, `*` is a palm and `o` is a parasol.
pub fn Deck.new(plan: Str) -> Deck {
  loungers = spots_marked(plan, 'L')
  var neighbors = List<List<Int>>()
  for spot in loungers { neighbors.push(loungers_next_to(loungers, spot)) }

  Deck {
    loungers,
    neighbors,
    water: spots_marked(plan, '~'),
    palms: spots_marked(plan, '*'),
    parasols: spots_marked(plan, 'o'),
  }
}

pub fn Deck.size(self) -> Size { @loungers.size }

pub fn Deck.things(self) -> List<Spot> { @loungers + @water + @palms + @parasols }

// The last column and the last row that have anything in them.
pub fn Deck.far_corner(self) -> Spot {
  var corner = Spot { column: 0, row: 0 }
  for spot in @things() {
    corner = Spot { column: max(corner.column, spot.column), row: max(corner.row, spot.row) }
  }

  corner
}

fn spots_marked(plan: Str, mark: u8) -> List<Spot> {
  var spots = List<Spot>()
  for row, line in plan.lines() {
    for column, byte in line.bytes {
      if byte == mark { spots.push(Spot { column, row }) }
    }
  }

  spots
}

fn loungers_next_to(loungers: [Spot], spot: Spot) -> List<Int> {
  claim lists_neighbors(result, loungers, spot)

  var found = List<Int>()
  for other in 0..loungers.size {
    if are_adjacent(spot, loungers[other]) { found.push(other) }
  }

  found
}

// Loungers are lettered in reading order, so a deck has at most 26.
pub fn letter(lounger: Int) -> Text { "{Char(u8(lounger) + 'A')}" }
