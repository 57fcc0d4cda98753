const forward = Arrow { earlier: 0, later: 1 }
const backward = Arrow { earlier: 1, later: 0 }

test "two loungers have at most one arrow between them" {
  var notes = Notes {}
  notes.draw(forward)
  notes.draw(forward)
  expect notes.arrows == [forward]
  notes.draw(backward)
  expect notes.arrows == [backward]
}

test "cycling draws an arrow, turns it round and removes it" {
  var notes = Notes {}
  notes.cycle(forward)
  expect notes.arrows == [forward]
  notes.cycle(forward)
  expect notes.arrows == [backward]
  notes.cycle(forward)
  expect notes.is_empty()
}

test "picking a wave crosses out the rest, even if that wave was crossed out" {
  var notes = Notes {}
  notes.toggle(Cross { lounger: 0, wave: 2 })
  notes.pick(0, 2, 3)
  expect notes.crosses == [Cross { lounger: 0, wave: 1 }, Cross { lounger: 0, wave: 3 }]
}

test "picking a wave twice clears that lounger and no other" {
  var notes = Notes {}
  notes.toggle(Cross { lounger: 1, wave: 1 })
  notes.pick(0, 2, 3)
  notes.pick(0, 2, 3)
  expect notes.crosses == [Cross { lounger: 1, wave: 1 }]
}
