// What follows from the notes alone, without looking at any clue.
import ./chains
import ./notes { Arrow, Notes }
import ./puzzle { Puzzle, is_answer }

// `possible` has the waves that each lounger has left, in order.
pub data Outlook { arrows: List<Arrow>, possible: List<List<Int>> }

pub spec fn Outlook.allows(self, waves: [Int]) -> Bool {
  waves.size == @possible.size
    and (every lounger in 0..waves.size { @possible[lounger].has(waves[lounger]) })
    and (every arrow in @arrows { arrow.fits(waves) })
}

pub spec fn is_candidate(waves: [Int], notes: Notes, lounger_count: Int, wave_count: Int) -> Bool {
  waves.size == lounger_count
    and notes.fit(waves)
    and every wave in waves { 1 <= wave <= wave_count }
}

// Whether narrowing has gone as far as it can. Each lounger's waves exist, are in order and aren't
// crossed out, and an arrow's later lounger both starts and ends later than its earlier one.
pub spec fn Outlook.is_narrowed(self, notes: Notes, wave_count: Int) -> Bool {
  (every lounger, waves in @possible {
    is_ascending(waves) and every wave in waves {
      1 <= wave <= wave_count and not notes.has_cross(lounger, wave)
    }
  })
    and every arrow in notes.arrows {
      0 <= arrow.earlier < @possible.size
        and 0 <= arrow.later < @possible.size
        and is_ahead(@possible[arrow.earlier], @possible[arrow.later])
    }
}

pub spec fn is_ascending(waves: [Int]) -> Bool {
  every i in 0..waves.size {
    every j in i + 1..waves.size { waves[i] < waves[j] }
  }
}

spec fn is_ahead(early: [Int], late: [Int]) -> Bool {
  early.is_empty()
    or late.is_empty()
    or (early[0] < late[0] and early[early.size - 1] < late[late.size - 1])
}

// Each arrow pushes its later lounger's waves up, and its earlier lounger's waves down.
pub fn Outlook.new(notes: Notes, lounger_count: Size, wave_count: Size) -> Outlook {
  require wave_count >= 1

  claim result.arrows == notes.arrows and result.possible.size == lounger_count
  claim result.is_narrowed(notes, wave_count)

  // A lounger never loses a wave that the notes leave room for.
  claim every waves: List<Int> {
    if is_candidate(waves, notes, lounger_count, wave_count) { result.allows(waves) }
  }

  earliest = earliest_waves(notes, lounger_count, wave_count)
  latest = latest_waves(notes, lounger_count, wave_count)
  var possible = List<List<Int>>()
  for lounger in 0..lounger_count {
    possible.push(open_waves(notes, lounger, earliest[lounger], latest[lounger]))
  }

  Outlook { arrows: notes.arrows, possible }
}

pub fn Outlook.on(puzzle: Puzzle, notes: Notes) -> Outlook {
  claim result.possible.size == puzzle.size() and result.is_narrowed(notes, puzzle.wave_count)
  claim every waves: List<Int> {
    if is_answer(puzzle, waves) and notes.fit(waves) { result.allows(waves) }
  }

  Outlook(notes, puzzle.size(), puzzle.wave_count)
}

// Narrowing misses nothing. Unless a lounger has no wave left, each wave that's shown is part of a
// choice for the whole deck that fits every arrow and cross.
pub proof fn shown_waves_are_possible(puzzle: Puzzle, notes: Notes, lounger: Int, wave: Int) {
  require every cross in notes.crosses { 0 <= cross.lounger < puzzle.size() }

  spec outlook = Outlook.on(puzzle, notes)

  require 0 <= lounger < puzzle.size(), outlook.possible[lounger].has(wave)
  require every waves in outlook.possible { not waves.is_empty() }

  claim any waves: List<Int> {
    is_candidate(waves, notes, puzzle.size(), puzzle.wave_count) and waves[lounger] == wave
  }

  // Those who can't start as early as this lounger take their last wave, and the rest their first.
  spec start = outlook.possible[lounger][0]
  spec choice = outlook.possible
    .map(it => if it[0] > start { it[it.size - 1] } else { it[0] })
    .with_item_at(lounger, wave)
  prove is_candidate(choice, notes, puzzle.size(), puzzle.wave_count)
}

// One round for each wave reaches the end of any chain that isn't too long.
fn earliest_waves(notes: Notes, lounger_count: Size, wave_count: Size) -> List<Int> {
  claim result.size == lounger_count and are_floors(result, notes, wave_count)
  claim every floor in result { floor >= 1 }
  claim if wave_count >= 1 {
    every arrow in notes.arrows { has_pushed_up(arrow, notes, result, wave_count) }
  }

  var earliest = List.filled(lounger_count, 1)
  for round in 0..wave_count {
    invariant every floor in earliest { floor >= 1 }
    invariant round == 0
      or every arrow in notes.arrows { has_pushed_up(arrow, notes, earliest, round) }

    for done, arrow in notes.arrows {
      invariant every floor in earliest { floor >= 1 }
      invariant round == 0 or every it in notes.arrows { has_pushed_up(it, notes, earliest, round) }
      invariant every it in notes.arrows[..done] { has_pushed_up(it, notes, earliest, round + 1) }

      wave = first_open(notes, arrow.earlier, earliest[arrow.earlier])
      prove every waves: List<Int> {
        if is_candidate(waves, notes, lounger_count, wave_count) {
          arrow.fits(waves)
            and not notes.has_cross(arrow.earlier, waves[arrow.earlier])
            and wave <= waves[arrow.earlier]
        }
      }

      earliest[arrow.later] = max(earliest[arrow.later], wave + 1)
    }
  }

  earliest
}

fn latest_waves(notes: Notes, lounger_count: Size, wave_count: Size) -> List<Int> {
  claim result.size == lounger_count and are_ceilings(result, notes, wave_count)
  claim every ceiling in result { ceiling <= wave_count }
  claim if wave_count >= 1 {
    every arrow in notes.arrows { has_pushed_down(arrow, notes, result, 1) }
  }

  var latest = List.filled(lounger_count, Int(wave_count))
  for round in 0..wave_count {
    invariant every ceiling in latest { ceiling <= wave_count }
    invariant round == 0 or every arrow in notes.arrows {
      has_pushed_down(arrow, notes, latest, wave_count + 1 - round)
    }

    for done, arrow in notes.arrows {
      invariant every ceiling in latest { ceiling <= wave_count }
      invariant round == 0
        or every it in notes.arrows { has_pushed_down(it, notes, latest, wave_count + 1 - round) }
      invariant every it in notes.arrows[..done] {
        has_pushed_down(it, notes, latest, wave_count - round)
      }

      wave = last_open(notes, arrow.later, latest[arrow.later])
      prove every waves: List<Int> {
        if is_candidate(waves, notes, lounger_count, wave_count) {
          arrow.fits(waves)
            and not notes.has_cross(arrow.later, waves[arrow.later])
            and waves[arrow.later] <= wave
        }
      }

      latest[arrow.earlier] = min(latest[arrow.earlier], wave - 1)
    }
  }

  latest
}

spec fn are_floors(floors: [Int], notes: Notes, wave_count: Int) -> Bool {
  every waves: List<Int> {
    if is_candidate(waves, notes, floors.size, wave_count) {
      every lounger in 0..floors.size { floors[lounger] <= waves[lounger] }
    }
  }
}

spec fn are_ceilings(ceilings: [Int], notes: Notes, wave_count: Int) -> Bool {
  every waves: List<Int> {
    if is_candidate(waves, notes, ceilings.size, wave_count) {
      every lounger in 0..ceilings.size { waves[lounger] <= ceilings[lounger] }
    }
  }
}

// Whether an arrow's later lounger starts after an open wave of its earlier one, or else beyond
// `reach`. Each round extends the reach by a wave.
spec fn has_pushed_up(arrow: Arrow, notes: Notes, floors: [Int], reach: Int) -> Bool {
  0 <= arrow.earlier < floors.size
    and 0 <= arrow.later < floors.size
    and (floors[arrow.later] > reach or any wave in floors[arrow.earlier]..floors[arrow.later] {
      not notes.has_cross(arrow.earlier, wave)
    })
}

spec fn has_pushed_down(arrow: Arrow, notes: Notes, ceilings: [Int], reach: Int) -> Bool {
  0 <= arrow.earlier < ceilings.size
    and 0 <= arrow.later < ceilings.size
    and (ceilings[arrow.earlier] < reach
      or any wave in ceilings[arrow.earlier] + 1..ceilings[arrow.later] + 1 {
        not notes.has_cross(arrow.later, wave)
      })
}

fn first_open(notes: Notes, lounger: Int, from: Int) -> Int {
  claim result >= from and not notes.has_cross(lounger, result)
  claim every wave in from..result { notes.has_cross(lounger, wave) }

  var wave = from
  while notes.has_cross(lounger, wave) { wave += 1 }
  wave
}

fn last_open(notes: Notes, lounger: Int, up_to: Int) -> Int {
  claim result <= up_to and not notes.has_cross(lounger, result)
  claim every wave in result + 1..up_to + 1 { notes.has_cross(lounger, wave) }

  var wave = up_to
  while notes.has_cross(lounger, wave) { wave -= 1 }
  wave
}

fn open_waves(notes: Notes, lounger: Int, first: Int, last: Int) -> List<Int> {
  claim every wave in first..last + 1 { result.has(wave) or notes.has_cross(lounger, wave) }
  claim every wave in result { first <= wave <= last and not notes.has_cross(lounger, wave) }
  claim is_ascending(result)

  var open = List<Int>()
  for wave in first..last + 1 {
    if not notes.has_cross(lounger, wave) { open.push(wave) }
  }

  open
}

// A lounger's wave, once it has only one left.
pub fn Outlook.settled(self, lounger: Int) -> Int? {
  if @possible[lounger].size == 1 { @possible[lounger][0] } else { none }
}

pub fn Outlook.settled_count(self) -> Int { @possible.count(waves => waves.size == 1) }

// The loungers that have no wave left.
pub fn Outlook.stranded(self) -> List<Int> {
  claim result == range_list(0, @possible.size).filter(lounger => @possible[lounger].is_empty())
  claim every waves: List<Int> {
    if @allows(waves) { result.is_empty() }
  }

  var stranded = List<Int>()
  for lounger, waves in @possible {
    if waves.is_empty() { stranded.push(lounger) }
  }

  stranded
}

// Every lounger's wave, once they're all settled.
pub fn Outlook.waves(self) -> List<Int>? {
  claim (result is not none) == every waves in @possible { waves.size == 1 }
  claim if result is some(found) {
    found.size == @possible.size and every lounger, wave in found { @possible[lounger] == [wave] }
  }

  claim if result is some(found) {
    every waves: List<Int> {
      if @allows(waves) { waves == found }
    }
  }

  if not @possible.all(waves => waves.size == 1) { return none }
  @possible.map(waves => waves[0])
}

// The notes can show that one lounger is earlier than another in two senses.
//
// Hints use the narrow one, and so do the deck's faint marks and pale clues. Hints decide which
// clues can be hidden, so any change to it would change the puzzles, under players' saved notes.
//
// Warnings use the wide one, which has no bearing on the puzzles.

// The narrow sense: one arrow says that `a` came before `b`, or all of its waves are before `b`'s.
pub spec fn Outlook.shows_earlier_for_hints(self, a: Int, b: Int) -> Bool {
  @arrows.has(Arrow { earlier: a, later: b })
    or (@possible.get(a) is some(early)
      and @possible.get(b) is some(late)
      and early.size > 0
      and late.size > 0
      and every x in early {
        every y in late { x < y }
      })
}

pub fn Outlook.is_earlier_for_hints(self, a: Int, b: Int) -> Bool {
  claim result == @shows_earlier_for_hints(a, b)
  claim every waves: List<Int> {
    if result and @allows(waves) { Arrow { earlier: a, later: b }.fits(waves) }
  }

  if @arrows.has(Arrow { earlier: a, later: b }) { return true }
  if @possible[a].is_empty() or @possible[b].is_empty() { return false }
  @possible[a].all(early => @possible[b].all(late => early < late))
}

// Whether neither is earlier in the narrow sense.
pub fn Outlook.is_undecided(self, a: Int, b: Int) -> Bool {
  not @is_earlier_for_hints(a, b) and not @is_earlier_for_hints(b, a)
}

// The wide sense: a chain of arrows says that `a` came before its neighbor `b`, or their waves do.
// Neighbors can't share a wave, so it's enough that `a`'s end by the time that `b`'s start.
pub spec fn Outlook.shows_earlier_for_warnings(self, a: Int, b: Int) -> Bool {
  chains.leads_to(@arrows, a, b) or @shows_waves_end_by(a, b)
}

pub fn Outlook.is_earlier_for_warnings(self, a: Int, b: Int) -> Bool {
  claim result == @shows_earlier_for_warnings(a, b)
  claim every waves: List<Int> {
    if result and a != b and @allows(waves) {
      0 <= a < waves.size and 0 <= b < waves.size and waves[a] <= waves[b]
    }
  }

  @waves_end_by(a, b) or chains.shortest_chain(@arrows, a, b) is not none
}

// Whether the last wave that `a` has left is `b`'s first, or comes before that.
pub spec fn Outlook.shows_waves_end_by(self, a: Int, b: Int) -> Bool {
  @possible.get(a) is some(early)
    and @possible.get(b) is some(late)
    and early.size > 0
    and late.size > 0
    and every x in early {
      every y in late { x <= y }
    }
}

fn Outlook.waves_end_by(self, a: Int, b: Int) -> Bool {
  claim result == @shows_waves_end_by(a, b)
  claim every waves: List<Int> {
    if result and @allows(waves) { waves[a] <= waves[b] }
  }

  latest = @possible[a].max() else return false
  earliest = @possible[b].min() else return false
  latest <= earliest
}
