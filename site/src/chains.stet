// A chain is a list of loungers with an arrow from each to the next, so each needs a later wave.
import ./notes { Arrow }

pub spec fn is_chain(chain: [Int], arrows: [Arrow]) -> Bool {
  every i in 1..chain.size { arrows.has(Arrow { earlier: chain[i - 1], later: chain[i] }) }
}

pub spec fn joins(chain: [Int], arrows: [Arrow], first: Int, last: Int) -> Bool {
  is_chain(chain, arrows) and chain.first() == first and chain.last() == last
}

// Whether the arrows can be followed from one lounger to another.
pub spec fn leads_to(arrows: [Arrow], first: Int, last: Int) -> Bool {
  any chain: List<Int> { joins(chain, arrows, first, last) }
}

// Whether these are just the arrows along the chain, in its order.
pub spec fn are_links(arrows: [Arrow], chain: [Int]) -> Bool {
  arrows.size == max(chain.size - 1, 0)
    and every i, arrow in arrows { arrow == Arrow { earlier: chain[i], later: chain[i + 1] } }
}

// Whether these waves all exist, and put every arrow's loungers in its order.
pub spec fn is_schedule(waves: [Int], arrows: [Arrow], wave_count: Int) -> Bool {
  (every wave in waves { 1 <= wave <= wave_count })
    and (every arrow in arrows { arrow.fits(waves) })
}

// Finds a chain that has more loungers than there are waves. Arrows that form a loop make an
// endless chain, so the one that's found may visit a lounger twice.
pub fn too_long_chain(arrows: [Arrow], lounger_count: Size, wave_count: Size) -> List<Int>? {
  require wave_count >= 1

  claim terminates

  // The chain stops at the first lounger that would need a missing wave.
  claim if result is some(chain) { is_chain(chain, arrows) and chain.size == wave_count + 1 }

  // It finds one exactly when the arrows demand more waves than exist.
  claim (result is none) == any waves: List<Int> { is_schedule(waves, arrows, wave_count) }

  // This has the longest chain that's known to end at each lounger.
  var longest = List.filled_by(lounger_count, lounger => List.filled(1, Int(lounger)))
  loop {
    invariant every lounger, chain in longest {
      is_chain(chain, arrows) and 1 <= chain.size <= wave_count and chain[chain.size - 1] == lounger
    }

    decreases longest.sum(chain => wave_count - chain.size)

    arrow = arrows.first_where(it => longest[it.later].size <= longest[it.earlier].size) else {
      // No chain can grow, so the length of each lounger's chain will do as its wave.
      prove is_schedule(longest.map(chain => Int(chain.size)), arrows, wave_count)
      return none
    }

    chain = copy longest[arrow.earlier] + [arrow.later]
    if chain.size > wave_count {
      // Its last lounger would need a wave that doesn't exist.
      prove every waves: List<Int> { not is_schedule(waves, arrows, wave_count) } by {
        // Each arrow along it climbs by a wave or more.
        chain_climbs(chain, arrows, waves, wave_count, chain.size - 1)
      }

      return chain
    }

    longest[arrow.later] = chain
  }
}

// The second lounger of a chain is in wave 2 or later, the third in wave 3 or later, and so on.
proof fn chain_climbs(chain: [Int], arrows: [Arrow], waves: [Int], wave_count: Int, at: Int) {
  require is_chain(chain, arrows), 1 <= at < chain.size
  claim if is_schedule(waves, arrows, wave_count) {
    0 <= chain[at] < waves.size
      and waves[chain[at]] > at
      and 0 <= chain[0] < waves.size
      and waves[chain[at]] > waves[chain[0]]
  }

  if at > 1 { chain_climbs(chain, arrows, waves, wave_count, at - 1) }
}

// An arrow from a lounger that can be reached leads to another that can. The schedule shows that a
// list has room for the longer chain.
pub proof fn leads_on(arrows: [Arrow], waves: [Int], wave_count: Int, first: Int, arrow: Arrow) {
  require is_schedule(waves, arrows, wave_count), wave_count < Size.max_items(), arrows.has(arrow)
  claim if leads_to(arrows, first, arrow.earlier) { leads_to(arrows, first, arrow.later) }

  prove every chain: List<Int> {
    if joins(chain, arrows, first, arrow.earlier) {
      chain.size <= wave_count and joins(chain + [arrow.later], arrows, first, arrow.later)
    }
  }
}

pub spec fn is_shortest(chain: [Int], arrows: [Arrow], first: Int, last: Int) -> Bool {
  joins(chain, arrows, first, last) and every other: List<Int> {
    if joins(other, arrows, first, last) { chain.size <= other.size }
  }
}

pub fn shortest_chain(arrows: [Arrow], first: Int, last: Int) -> List<Int>? {
  claim terminates
  claim (result is not none) == leads_to(arrows, first, last)
  claim if result is some(chain) { is_shortest(chain, arrows, first, last) }

  // This has the shortest chain that's known from `first` to each lounger.
  var shortest = Map<Int, List<Int>>()
  shortest[first] = [first]
  loop {
    invariant shortest.get(first)?.size == 1
    invariant every lounger, chain in shortest { joins(chain, arrows, first, lounger) }
    decreases (arrows.count(it => not shortest.has(it.later)), shortest.values().sum(it => it.size))

    arrow = arrows.first_where(it => is_shortcut(it, shortest)) else break
    shortest[arrow.later] = copy shortest[arrow.earlier] + [arrow.later]
  }

  prove every chain: List<Int> {
    if joins(chain, arrows, first, last) {
      shortest.get(last) is some(found) and found.size <= chain.size
    }
  } by {
    none_is_shorter(chain, arrows, shortest, chain.size - 1)
  }

  shortest.get(last)
}

// Whether the arrow leads somewhere new, or gets there sooner than the chain that's known.
fn is_shortcut(arrow: Arrow, shortest: Map<Int, List<Int>>) -> Bool {
  before = shortest.get(arrow.earlier) else return false
  known = shortest.get(arrow.later) else return true
  before.size + 1 < known.size
}

// Once no arrow is a shortcut, the known chains keep pace with any other, a lounger at a time.
proof fn none_is_shorter(chain: [Int], arrows: [Arrow], shortest: Map<Int, List<Int>>, at: Int) {
  require is_chain(chain, arrows), 0 <= at < chain.size, shortest.get(chain[0])?.size == 1
  require every arrow in arrows { not is_shortcut(arrow, shortest) }
  claim shortest.get(chain[at]) is some(known) and known.size <= at + 1

  if at > 0 { none_is_shorter(chain, arrows, shortest, at - 1) }
}

pub spec fn has_no_repeats(loungers: [Int]) -> Bool {
  every later in 0..loungers.size {
    every earlier in 0..later { loungers[earlier] != loungers[later] }
  }
}

// The first loop in a chain, which starts and ends at the same lounger.
pub fn loop_in(chain: [Int]) -> List<Int>? {
  claim match result {
    some(circle) => circle.size >= 2
      and circle[0] == circle[circle.size - 1]
      and has_no_repeats(circle[1..])
      and any start in 0..=chain.size - circle.size { circle == chain[start..start + circle.size] }
    none => has_no_repeats(chain)
  }

  for end, lounger in chain {
    if chain[..end].find(lounger) is some(start) { return chain[start..end + 1] }
  }

  none
}

// The arrows that make a chain too long. If it has a loop, those that lead into it aren't to blame.
pub fn arrows_to_blame(chain: [Int]) -> List<Arrow> {
  require chain.size >= 2

  // Even without the others, they can't do with fewer waves than the chain has loungers.
  claim every waves: List<Int> { not is_schedule(waves, result, chain.size - 1) }

  part = loop_in(chain) else copy chain
  arrows = arrows_along(part)
  prove every waves: List<Int> { not is_schedule(waves, arrows, chain.size - 1) } by {
    chain_climbs(part, arrows, waves, chain.size - 1, part.size - 1)
  }

  arrows
}

pub fn arrows_along(chain: [Int]) -> List<Arrow> {
  claim are_links(result, chain)

  var arrows = List<Arrow>()
  for i in 1..chain.size {
    arrows.push(Arrow { earlier: chain[i - 1], later: chain[i] })
  }

  arrows
}
