import random
import ./arrivals { make_up_arrivals }
import ./hotels { Hotel }
import ./notes { Arrow, Cross }
import ./remarks { explain_trouble }
import ./samples { arrows, diamond, loungers }

test "blank notes are no trouble" {
  expect find_trouble(diamond(3, clues: [0, 1, 1, 3]), Notes {}) is none
}

test "a chain that's too long is reported ahead of the clue that it breaks" {
  puzzle = diamond(3, clues: [0, none, none, none])
  expect find_trouble(puzzle, Notes { arrows: arrows("BADC") }) == :too_long(loungers("BADC"))
}

test "a wave that contradicts an arrow strands both of its ends" {
  var notes = Notes { arrows: arrows("AB") }
  notes.pick(1, 1, 3)
  expect find_trouble(diamond(3), notes) == :no_wave_left(loungers("AB"))
}

test "neighbors can't share a wave, though others can" {
  var notes = Notes {}
  notes.pick(1, 2, 3)
  notes.pick(2, 2, 3)
  expect find_trouble(diamond(3), notes) is none
  notes.pick(3, 2, 3)
  expect find_trouble(diamond(3), notes) == :shared_wave(1, 3, 2)
}

test "a clue can be broken either way" {
  puzzle = diamond(4, clues: [1, none, none, none])
  expect find_trouble(puzzle, Notes { arrows: arrows("BA AC AD") }) is none
  expect find_trouble(puzzle, Notes { arrows: arrows("BA CA") }) == :too_many_earlier(0, 1, 2)
  expect find_trouble(puzzle, Notes { arrows: arrows("AB AC AD") }) == :too_few_earlier(0, 1, 0)
}

fn warning(puzzle: Puzzle, notes: Notes) -> Text {
  trouble = find_trouble(puzzle, notes) else return ""
  explain_trouble(puzzle, Outlook.on(puzzle, notes), trouble).text
}

test "a clue is broken by waves alone too, and its warning has each number in its place" {
  var notes = Notes {}
  for (lounger, wave) in [(0, 1), (1, 2), (2, 2), (3, 3)] { notes.pick(lounger, wave, 4) }

  expect warning(diamond(4, clues: [none, none, none, 2]), notes)
    == "D found 2 towels, but you have 3 of its neighbors there before it."
  expect warning(diamond(4, clues: [none, none, 2, none]), notes)
    == "C found 2 towels, but now only 1 of its neighbors can have come before it."
  expect warning(diamond(4, clues: [0, 1, 1, 3]), notes) == ""
}

// The fewest of these arrows that lead from one lounger to another, if any do.
fn distance(drawn: [Arrow], from: Int, to: Int) -> Int? {
  var reached: List<Int> = [from]
  for steps in 0..=drawn.size {
    if reached.has(to) { return steps }
    reached = drawn.filter(it => reached.has(it.earlier)).map(it => it.later)
  }

  none
}

// The orders among these that the notes insist on. This is written from README.md.
fn insisted_on(orders: [Arrow], outlook: Outlook) -> List<Arrow> {
  orders.filter(
    it => distance(outlook.arrows, it.earlier, it.later) is not none
      or outlook.possible[it.earlier].all(a => outlook.possible[it.later].all(b => a <= b))
  )
}

// Each counted order has a shortest chain lit, or else its own mark. Any other arrow that's lit
// would be a stray.
fn expect_lit(lit: [Arrow], counted: [Arrow], drawn: [Arrow]) {
  var needed = List<Arrow>()
  for order in counted {
    steps = distance(drawn, order.earlier, order.later) else {
      expect lit.has(order)
      needed.push(order)
      continue
    }

    expect distance(lit.filter(it => drawn.has(it)), order.earlier, order.later) == steps
    for arrow in drawn {
      before = distance(drawn, order.earlier, arrow.earlier) else continue
      after = distance(drawn, arrow.later, order.later) else continue
      if before + 1 + after == steps { needed.push(arrow) }
    }
  }

  expect lit.all(it => needed.has(it))
}

// Notes that are true of some waves, so that only a clue can be broken.
fn scribble(puzzle: Puzzle, seed: Int) -> Notes {
  var rng = random.new(seed), notes = Notes {}
  waves = make_up_arrivals(puzzle.deck, puzzle.wave_count, edit rng)
  for earlier, neighbors in puzzle.deck.neighbors {
    for later in neighbors {
      if waves[earlier] < waves[later] and rng.chance(0.6) { notes.draw(Arrow { earlier, later }) }
    }

    cross = Cross { lounger: earlier, wave: 1 + rng.below(puzzle.wave_count) }
    if cross.fits(waves) and rng.chance(0.3) { notes.toggle(cross) }
  }

  rng.shuffle(edit notes.arrows)
  notes
}

test "on any deck, a clue's warning has the count and the arrows that a plain model gives" (
  hotel: Hotel,
  seed: u16,
) {
  set_time_limit(120s)
  deck = hotel.deck(Int(seed) + 1)
  blank = Puzzle { deck, wave_count: hotel.wave_count, clues: List.filled(deck.size(), none) }
  notes = scribble(blank, seed)
  outlook = Outlook.on(blank, notes)
  for lounger, neighbors in deck.neighbors {
    before = insisted_on(neighbors.map(it => Arrow { earlier: it, later: lounger }), outlook)
    after = insisted_on(neighbors.map(it => Arrow { earlier: lounger, later: it }), outlook)
    possible = neighbors.size - after.size
    for clue in 0..=neighbors.size {
      var puzzle = copy blank
      puzzle.clues[lounger] = clue
      trouble = find_trouble(puzzle, notes) else {
        expect before.size <= clue <= possible
        continue
      }

      lit = explain_trouble(puzzle, outlook, trouble).arrows
      if clue < before.size {
        expect trouble == :too_many_earlier(lounger, clue, before.size)
        expect_lit(lit, before, notes.arrows)
      } else {
        expect clue > possible and trouble == :too_few_earlier(lounger, clue, possible)
        expect_lit(lit, after, notes.arrows)
      }
    }
  }
}
