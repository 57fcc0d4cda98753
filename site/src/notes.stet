// What the player has written down: arrows between neighbors, and waves that are crossed out.
import json { Json }
import ./puzzle { Puzzle }

pub data Arrow { earlier: Int, later: Int }
pub data Cross { lounger: Int, wave: Int }
pub data Notes { arrows: List<Arrow> = [], crosses: List<Cross> = [] }

pub Arrow is Json
pub Cross is Json
pub Notes is Json

pub fn Arrow.reversed(self) -> Arrow { Arrow { earlier: @later, later: @earlier } }

pub fn Arrow.touches(self, lounger: Int) -> Bool { @earlier == lounger or @later == lounger }

pub fn Arrow.fits(self, waves: [Int]) -> Bool {
  0 <= @earlier < waves.size and 0 <= @later < waves.size and waves[@earlier] < waves[@later]
}

pub fn Cross.fits(self, waves: [Int]) -> Bool {
  0 <= @lounger < waves.size and waves[@lounger] != @wave
}

// Whether everything that's written down is true of these waves.
pub spec fn Notes.fit(self, waves: [Int]) -> Bool {
  (every arrow in @arrows { arrow.fits(waves) }) and (every cross in @crosses { cross.fits(waves) })
}

// Whether a player could have made these notes: each arrow joins two neighbors, no two join the
// same pair, and each cross is on a wave that exists.
pub spec fn Notes.belong_on(self, puzzle: Puzzle) -> Bool {
  (every i, arrow in @arrows {
    0 <= arrow.earlier < puzzle.size()
      and puzzle.deck.neighbors[arrow.earlier].has(arrow.later)
      and every it in @arrows[..i] { it != arrow and it != arrow.reversed() }
  })
    and every cross in @crosses {
      0 <= cross.lounger < puzzle.size() and 1 <= cross.wave <= puzzle.wave_count
    }
}

pub fn Notes.is_empty(self) -> Bool { @arrows.is_empty() and @crosses.is_empty() }

pub fn Notes.has_cross(self, lounger: Int, wave: Int) -> Bool {
  @crosses.has(Cross { lounger, wave })
}

pub fn Notes.includes(self, other: Notes) -> Bool {
  other.arrows.all(it => @arrows.has(it)) and other.crosses.all(it => @crosses.has(it))
}

pub fn Notes.add(edit self, more: Notes) {
  @arrows.extend(more.arrows)
  @crosses.extend(more.crosses)
}

// The arrows that aren't between the same two loungers as this one.
pub spec fn others(arrows: [Arrow], arrow: Arrow) -> [Arrow] {
  arrows.filter(it => it != arrow and not (it.earlier == arrow.later and it.later == arrow.earlier))
}

// Replaces any arrow between the same two loungers.
pub fn Notes.draw(edit self, arrow: Arrow) {
  // Arrows stay in the order that they were drawn, and drawing one again doesn't make it newer.
  claim @crosses == old @crosses
  claim @arrows
    == if (old @arrows).has(arrow) { old @arrows } else { others(old @arrows, arrow) + [arrow] }

  if @arrows.has(arrow) { return }
  @erase(arrow)
  @arrows.push(arrow)
}

// Removes the arrow between two loungers, whichever way it points.
pub fn Notes.erase(edit self, arrow: Arrow) {
  claim @crosses == old @crosses and @arrows == others(old @arrows, arrow)

  @arrows.retain(other => other != arrow and other != arrow.reversed())
}

// Steps from no arrow to this one, then to its reverse, and then back to none.
pub fn Notes.cycle(edit self, arrow: Arrow) {
  spec was = old @arrows
  spec rest = others(was, arrow)
  claim @crosses == old @crosses
  claim match (was.has(arrow), was.has(arrow.reversed())) {
    (false, false) => @arrows == was + [arrow]
    (true, false) => @arrows == rest + [arrow.reversed()]
    (false, true) => @arrows == rest
    (true, true) => @arrows == was
  }

  if @arrows.has(arrow) {
    @draw(arrow.reversed())
  } else if @arrows.has(arrow.reversed()) {
    @erase(arrow)
  } else {
    @draw(arrow)
  }
}

pub fn Notes.toggle(edit self, cross: Cross) {
  claim @arrows == old @arrows
  claim every it: Cross {
    @crosses.has(it) == ((old @crosses).has(it) != (it == cross))
  }

  if @crosses.has(cross) { @crosses.retain(other => other != cross) } else { @crosses.push(cross) }
}

// Whether this is the one wave that isn't crossed out on the lounger.
pub fn Notes.has_picked(self, lounger: Int, wave: Int, wave_count: Size) -> Bool {
  claim result == every other in 1..=wave_count { @has_cross(lounger, other) == (other != wave) }

  for other in 1..=wave_count {
    if @has_cross(lounger, other) == (other == wave) { return false }
  }

  true
}

// Crosses out a lounger's other waves. Picking the same wave again brings them all back.
pub fn Notes.pick(edit self, lounger: Int, wave: Int, wave_count: Size) {
  claim @arrows == old @arrows
  claim every it: Cross {
    @crosses.has(it)
      == if it.lounger != lounger {
        (old @crosses).has(it)
      } else {
        1 <= it.wave <= wave_count
          and it.wave != wave
          and not (old self).has_picked(lounger, wave, wave_count)
      }
  }

  was_picked = @has_picked(lounger, wave, wave_count)
  @crosses.retain(cross => cross.lounger != lounger)
  if was_picked { return }
  for other in 1..wave_count + 1 {
    invariant every it: Cross {
      @crosses.has(it)
        == if it.lounger != lounger {
          (old @crosses).has(it)
        } else {
          1 <= it.wave < other and it.wave != wave
        }
    }

    if other != wave { @crosses.push(Cross { lounger, wave: other }) }
  }
}
