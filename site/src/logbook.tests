import ./notes { Cross }
import ./samples { arrows, diamond }

const villa = Case { hotel: :villa, number: 7 }

test "old entries go, but not a hotel's latest" {
  var logbook = Logbook {}
  logbook.record(villa, Notes { arrows: arrows("AB") })
  for number in 1..=150 {
    logbook.record(Case { hotel: :motel, number }, Notes { arrows: arrows("BA") })
  }

  expect logbook.entries.size == 100
  expect logbook.latest() == Case { hotel: :motel, number: 150 }
  expect logbook.latest_at(:villa) == villa
  expect logbook.notes_on(villa, diamond(4)).arrows == arrows("AB")
}

test "leafing through blank mornings costs no notes" {
  var logbook = Logbook {}
  logbook.record(villa, Notes { arrows: arrows("AB") })
  for number in 8..=200 { logbook.record(Case { hotel: :villa, number }, Notes {}) }

  expect logbook.notes_on(villa, diamond(4)).arrows == arrows("AB")
  expect logbook.latest() == Case { hotel: :villa, number: 200 }
}

type Progress = blank | unfinished | solved

// This is written from README.md. `noted` starts with the puzzle that was opened longest ago.
type Model { noted: List<Case> = [], solved: Set<Case> = Set(), places: Map<Hotel, Case> = Map() }

fn Model.play(edit self, case: Case, progress: Progress) {
  @places[case.hotel] = case
  @noted.retain(it => it != case)
  if progress != :blank { @noted.push(case) }
  if progress == :solved { _ = @solved.add(case) } else { _ = @solved.swap_remove(case) }
  if @noted.size <= 100 { return }
  spare = @noted.filter(it => @places[it.hotel] != it)
  dropped = spare.sorted_by(it => not @solved.has(it))[0]
  @noted.retain(it => it != dropped)
}

test "round its limit, the logbook keeps the notes and places that a plain model does" (
  solved_at_first: List<u8>,
  plays: List<(Hotel, u8, Progress)>,
) {
  var logbook = Logbook {}, model = Model {}
  filling = List.filled_by(99, it => {
    progress = if solved_at_first.has(u8(it)) { Progress.solved } else { :unfinished }
    (Hotel.all[(it + 32) / 33], u8(it), progress)
  })

  for (hotel, number, progress) in filling + plays {
    case = Case { hotel, number: Int(number) + 1 }
    notes = Notes { arrows: arrows(if progress == :blank { "" } else { "AB" }) }
    logbook.record(case, notes, is_solved: progress == :solved)
    model.play(case, progress)
    expect logbook.entries.filter(it => not it.notes.is_empty()).map(it => it.case) == model.noted
    expect logbook.latest() == case
    expect model.places.all((visited, place) => logbook.latest_at(visited) == place)
    expect logbook.entries.size <= model.noted.size + model.places.size
  }
}

test "a solved puzzle stays while it's the player's place, so an unfinished one goes" {
  var logbook = Logbook {}
  logbook.record(villa, Notes { arrows: arrows("AB") }, is_solved: true)
  for number in 1..=100 {
    logbook.record(Case { hotel: :motel, number }, Notes { arrows: arrows("BA") })
  }

  expect logbook.entries[..2].map(it => it.case) == [villa, Case { hotel: :motel, number: 2 }]
}

test "notes that don't belong on the puzzle are left out" {
  var logbook = Logbook {}
  crosses = [Cross { lounger: 9, wave: 1 }, Cross { lounger: 0, wave: 5 }]
  logbook.record(villa, Notes { arrows: arrows("AB BC ZA AZ AA BA"), crosses })
  expect logbook.notes_on(villa, diamond(4)) == Notes { arrows: arrows("BA") }
}
