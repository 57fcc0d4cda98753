// What follows from the notes alone, without looking at any clue.
import ./notes { Arrow, Notes }
import ./puzzle { Puzzle, is_answer }

// `possible` has the waves that each lounger has left, in order.
pub data Outlook { arrows: List<Arrow>, possible: List<List<Int>> }

pub spec fn Outlook.allows(self, waves: [Int]) -> Bool {
  waves.size == @possible.size
    and (every lounger in 0..waves.size { @possible[lounger].has(waves[lounger]) })
    and (every arrow in @arrows { arrow.fits(waves) })
}

spec fn is_candidate(waves: [Int], notes: Notes, lounger_count: Int, wave_count: Int) -> Bool {
  waves.size == lounger_count
    and notes.fit(waves)
    and every wave in waves { 1 <= wave <= wave_count }
}

// Each arrow pushes its later lounger's waves up, and its earlier lounger's waves down.
pub fn Outlook.new(notes: Notes, lounger_count: Size, wave_count: Size) -> Outlook {
  // A lounger never loses a wave that the notes leave room for.
  claim every waves: List<Int> {
    if is_candidate(waves, notes, lounger_count, wave_count) { result.allows(waves) }
  }

  earliest = earliest_waves(notes, lounger_count, wave_count)
  latest = latest_waves(notes, lounger_count, wave_count)
  var possible = List<List<Int>>()
  for lounger in 0..lounger_count {
    possible.push(open_waves(notes, lounger, earliest[lounger], latest[lounger]))
  }

  Outlook { arrows: notes.arrows, possible }
}

pub fn Outlook.on(puzzle: Puzzle, notes: Notes) -> Outlook {
  claim every waves: List<Int> {
    if is_answer(puzzle, waves) and notes.fit(waves) { result.allows(waves) }
  }

  Outlook(notes, puzzle.size(), puzzle.wave_count)
}

// One round for each wave reaches the end of any chain that isn't too long.
fn earliest_waves(notes: Notes, lounger_count: Size, wave_count: Size) -> List<Int> {
  claim result.size == lounger_count and are_floors(result, notes, wave_count)

  var earliest = List.filled(lounger_count, 1)
  for _ in 0..wave_count {
    for arrow in notes.arrows {
      wave = first_open(notes, arrow.earlier, earliest[arrow.earlier])
      prove every waves: List<Int> {
        if is_candidate(waves, notes, lounger_count, wave_count) {
          arrow.fits(waves)
            and not notes.has_cross(arrow.earlier, waves[arrow.earlier])
            and wave <= waves[arrow.earlier]
        }
      }

      earliest[arrow.later] = max(earliest[arrow.later], wave + 1)
    }
  }

  earliest
}

fn latest_waves(notes: Notes, lounger_count: Size, wave_count: Size) -> List<Int> {
  claim result.size == lounger_count and are_ceilings(result, notes, wave_count)

  var latest = List.filled(lounger_count, Int(wave_count))
  for _ in 0..wave_count {
    for arrow in notes.arrows {
      wave = last_open(notes, arrow.later, latest[arrow.later])
      prove every waves: List<Int> {
        if is_candidate(waves, notes, lounger_count, wave_count) {
          arrow.fits(waves)
            and not notes.has_cross(arrow.later, waves[arrow.later])
            and waves[arrow.later] <= wave
        }
      }

      latest[arrow.earlier] = min(latest[arrow.earlier], wave - 1)
    }
  }

  latest
}

spec fn are_floors(floors: [Int], notes: Notes, wave_count: Int) -> Bool {
  every waves: List<Int> {
    if is_candidate(waves, notes, floors.size, wave_count) {
      every lounger in 0..floors.size { floors[lounger] <= waves[lounger] }
    }
  }
}

spec fn are_ceilings(ceilings: [Int], notes: Notes, wave_count: Int) -> Bool {
  every waves: List<Int> {
    if is_candidate(waves, notes, ceilings.size, wave_count) {
      every lounger in 0..ceilings.size { waves[lounger] <= ceilings[lounger] }
    }
  }
}

fn first_open(notes: Notes, lounger: Int, from: Int) -> Int {
  claim every wave in from..result { notes.has_cross(lounger, wave) }

  var wave = from
  while notes.has_cross(lounger, wave) { wave += 1 }
  wave
}

fn last_open(notes: Notes, lounger: Int, up_to: Int) -> Int {
  claim every wave in result + 1..up_to + 1 { notes.has_cross(lounger, wave) }

  var wave = up_to
  while notes.has_cross(lounger, wave) { wave -= 1 }
  wave
}

fn open_waves(notes: Notes, lounger: Int, first: Int, last: Int) -> List<Int> {
  claim every wave in first..last + 1 { result.has(wave) or notes.has_cross(lounger, wave) }

  var open = List<Int>()
  for wave in first..last + 1 {
    if not notes.has_cross(lounger, wave) { open.push(wave) }
  }

  open
}

// A lounger's wave, once it has only one left.
pub fn Outlook.settled(self, lounger: Int) -> Int? {
  if @possible[lounger].size == 1 { @possible[lounger][0] } else { none }
}

pub fn Outlook.settled_count(self) -> Int { @possible.count(waves => waves.size == 1) }

// The loungers that have no wave left.
pub fn Outlook.stranded(self) -> List<Int> {
  claim every waves: List<Int> {
    if @allows(waves) { result.is_empty() }
  }

  var stranded = List<Int>()
  for lounger, waves in @possible {
    if waves.is_empty() { stranded.push(lounger) }
  }

  stranded
}

// Every lounger's wave, once they're all settled.
pub fn Outlook.waves(self) -> List<Int>? {
  claim if result is some(found) {
    every waves: List<Int> {
      if @allows(waves) { waves == found }
    }
  }

  if not @possible.all(waves => waves.size == 1) { return none }
  @possible.map(waves => waves[0])
}

// Whether an arrow says that `a` came before `b`, or else their waves leave no doubt of it.
pub fn Outlook.is_before(self, a: Int, b: Int) -> Bool {
  claim every waves: List<Int> {
    if result and @allows(waves) { Arrow { earlier: a, later: b }.fits(waves) }
  }

  if @arrows.has(Arrow { earlier: a, later: b }) { return true }
  if @possible[a].is_empty() or @possible[b].is_empty() { return false }
  @possible[a].all(early => @possible[b].all(late => early < late))
}

pub fn Outlook.is_undecided(self, a: Int, b: Int) -> Bool {
  not @is_before(a, b) and not @is_before(b, a)
}
