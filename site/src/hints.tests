import ./hotels { Hotel }
import ./samples { arrows, scribbled }

test "a wrong note is pointed out, even if it breaks no rule yet" {
  morning = Morning(:motel, 1)
  expect choose_hint(morning, Notes { arrows: arrows("BC HG") }) == :wrong_arrow(arrows("BC")[0])
  cross = Cross { lounger: 1, wave: 3 }
  expect choose_hint(morning, Notes { crosses: [cross] }) == :wrong_cross(cross)
}

test "hints lead to the answer from any notes" (
  hotel: Hotel,
  number: u16,
  scribbles: List<(u8, u8, Bool)>,
) {
  set_time_limit(300s)
  morning = Morning(hotel, Int(number) + 1)
  var notes = scribbled(morning.puzzle, scribbles)
  while choose_hint(morning, notes) is some(hint) { hint.apply(edit notes) }

  expect Outlook.on(morning.puzzle, notes).waves() == morning.answer
}
