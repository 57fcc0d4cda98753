import ./notes { Cross }
import ./samples { arrows, diamond }

const villa = Case { hotel: :villa, number: 7 }

test "old entries go, but not a hotel's latest" {
  var logbook = Logbook {}
  logbook.record(villa, Notes { arrows: arrows("AB") })
  for number in 1..=150 { logbook.record(Case { hotel: :motel, number }, Notes {}) }

  expect logbook.entries.size == 100
  expect logbook.latest() == Case { hotel: :motel, number: 150 }
  expect logbook.latest_at(:villa) == villa
  expect logbook.notes_on(villa, diamond(4)).arrows == arrows("AB")
}

test "leafing through blank mornings costs no notes" {
  var logbook = Logbook {}
  logbook.record(villa, Notes { arrows: arrows("AB") })
  for number in 8..=200 { logbook.record(Case { hotel: :villa, number }, Notes {}) }

  expect logbook.notes_on(villa, diamond(4)).arrows == arrows("AB")
  expect logbook.latest() == Case { hotel: :villa, number: 200 }
}

test "notes that don't belong on the puzzle are left out" {
  var logbook = Logbook {}
  crosses = [Cross { lounger: 9, wave: 1 }, Cross { lounger: 0, wave: 5 }]
  logbook.record(villa, Notes { arrows: arrows("AB BC ZA AZ AA BA"), crosses })
  expect logbook.notes_on(villa, diamond(4)) == Notes { arrows: arrows("BA") }
}
