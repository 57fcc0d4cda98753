// The ways that the guests take to their loungers: along the aisles, and round the pool.
import ./deck { Deck, Spot, are_adjacent }

// A place to tread. Odd half rows are the aisles between the deck's rows.
pub data Paver { column: Int, half_row: Int }

// For each lounger, the shortest way from a gate to its side.
pub fn find_routes(deck: Deck) -> List<List<Paver>> {
  corner = paver_under(deck.far_corner())
  var routes = Map<Paver, List<Paver>>()
  var waiting = Deque<Paver>()
  for gate in gates(corner) {
    routes[gate] = [gate]
    waiting.push_back(gate)
  }

  while waiting.pop_front() is some(paver) {
    for next in paver.sides() {
      is_on_deck =
        -1 <= next.column <= corner.column + 1 and -1 <= next.half_row <= corner.half_row + 1
      if routes.has(next) or not is_on_deck or is_blocked(deck, next) { continue }
      routes[next] = copy routes[paver] + [next]
      waiting.push_back(next)
    }
  }

  deck.loungers.map(spot => {
    ways = paver_under(spot).sides().filter(side => routes.has(side)).map(side => copy routes[side])
    ways.min_by(way => way.size) else panic("no deck has a lounger that can't be reached")
  })
}

// There's a gate just outside the middle of each side.
fn gates(corner: Paver) -> List<Paver> {
  (column, half_row) = (corner.column / 2, corner.half_row / 2)
  [
    Paver { column: -2, half_row },
    Paver { column: corner.column + 2, half_row },
    Paver { column, half_row: -2 },
    Paver { column, half_row: corner.half_row + 2 },
  ]
}

fn is_blocked(deck: Deck, paver: Paver) -> Bool {
  deck.things().any(spot => paver_under(spot) == paver)
    or deck.water.any(a => deck.water.any(b => are_adjacent(a, b) and paver.is_between(a, b)))
}

fn paver_under(spot: Spot) -> Paver { Paver { column: spot.column, half_row: spot.row * 2 } }

fn Paver.is_between(self, a: Spot, b: Spot) -> Bool {
  @half_row == a.row + b.row and (2 * @column - a.column - b.column).abs() <= 1
}

fn Paver.sides(self) -> List<Paver> {
  [(0, 1), (1, 0), (-1, 0), (0, -1)].map(((across, down)) => Paver {
    column: @column + across,
    half_row: @half_row + down,
  })
}
