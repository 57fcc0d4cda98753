import ./notes { Cross }
import ./samples { arrows, diamond }

const villa = Case { hotel: :villa, number: 7 }

test "old entries go, but not a hotel's latest" {
  var logbook = Logbook {}
  logbook.record(villa, Notes { arrows: arrows("AB") })
  for number in 1..=150 {
    logbook.record(Case { hotel: :motel, number }, Notes { arrows: arrows("BA") })
  }

  expect logbook.entries.size == 100
  expect logbook.latest() == Case { hotel: :motel, number: 150 }
  expect logbook.latest_at(:villa) == villa
  expect logbook.notes_on(villa, diamond(4)).arrows == arrows("AB")
}

test "leafing through blank mornings costs no notes" {
  var logbook = Logbook {}
  logbook.record(villa, Notes { arrows: arrows("AB") })
  for number in 8..=200 { logbook.record(Case { hotel: :villa, number }, Notes {}) }

  expect logbook.notes_on(villa, diamond(4)).arrows == arrows("AB")
  expect logbook.latest() == Case { hotel: :villa, number: 200 }
}

// This is written from README.md. `noted` starts with the puzzle that was opened longest ago.
type Model { noted: List<Case> = [], places: Map<Hotel, Case> = Map() }

fn Model.play(edit self, case: Case, has_notes: Bool) {
  @places[case.hotel] = case
  @noted.retain(it => it != case)
  if has_notes { @noted.push(case) }
  if @noted.size <= 100 { return }
  oldest = @noted.first_where(it => @places[it.hotel] != it) else panic("there are four hotels")
  @noted.retain(it => it != oldest)
}

test "round its limit, the logbook keeps the notes and places that a plain model does" (
  plays: List<(Hotel, u8, Bool)>,
) {
  var logbook = Logbook {}, model = Model {}
  filling = List.filled_by(99, it => (Hotel.all[(it + 32) / 33], u8(it), true))
  for (hotel, number, has_notes) in filling + plays {
    case = Case { hotel, number: Int(number) + 1 }
    logbook.record(case, Notes { arrows: arrows(if has_notes { "AB" } else { "" }) })
    model.play(case, has_notes)
    expect logbook.entries.filter(it => not it.notes.is_empty()).map(it => it.case) == model.noted
    expect logbook.latest() == case
    expect model.places.all((visited, place) => logbook.latest_at(visited) == place)
    expect logbook.entries.size <= model.noted.size + model.places.size
  }
}

test "notes that don't belong on the puzzle are left out" {
  var logbook = Logbook {}
  crosses = [Cross { lounger: 9, wave: 1 }, Cross { lounger: 0, wave: 5 }]
  logbook.record(villa, Notes { arrows: arrows("AB BC ZA AZ AA BA"), crosses })
  expect logbook.notes_on(villa, diamond(4)) == Notes { arrows: arrows("BA") }
}
