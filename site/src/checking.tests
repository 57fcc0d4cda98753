// Check, on the real page.
import json
import test_tabs { wait }
import ./casebook { Casebook }
import ./logbook { Case, Logbook }
import ./morning { Morning }
import ./notes { Arrow, Cross, Notes }
import ./playing { Player, motel_logbook, open_game }

with test_tabs

const nothing_wrong = "Nothing wrong so far."
const one_wrong = "1 of your notes is wrong."
const two_wrong = "2 of your notes are wrong."

test "Check needs notes, and its message outlasts a selection but not Escape" {
  player = open_game()
  player.tab.press("c")
  expect player.tab.is_disabled("Check") and player.checked() == "" and player.standing() == ""
  player.draw("DAB")
  expect player.check() == nothing_wrong
  player.click("E")
  expect player.checked() == nothing_wrong
  player.tab.press("escape")
  expect player.checked() == ""
}

test "Check leaves the arrows, Undo and Redo as they were" {
  player = open_game()
  player.draw("BC HG")
  player.tab.press("c")
  expect player.checked() == one_wrong and player.painted_arrows() == "BC HG"
  player.tab.click("Undo")
  expect player.checked() == "" and player.painted_arrows() == "BC"
  expect player.check() == one_wrong
  player.tab.click("Redo")
  expect player.checked() == "" and player.painted_arrows() == "BC HG"
  player.tab.click("Undo")
  expect player.checked() == ""
}

test "the message doesn't outlast another puzzle or a reload" {
  player = open_game()
  player.draw("BAD")
  expect player.check() == two_wrong
  player.click_all(["The morning after", "The morning before"])
  expect player.painted_arrows() == "AD BA" and player.checked() == ""
  expect player.check() == two_wrong
  player.tab.reload()
  expect player.checked() == ""
}

test "the message doesn't follow you to a puzzle that has the very same notes" {
  player = open_game(logbook: motel_logbook([(2, "AB"), (1, "AB")]))
  expect player.check() == nothing_wrong
  player.tab.click("The morning after")
  expect player.checked() == "" and player.check() == one_wrong
}

test "a wrong pick is one wrong note, and crosses and arrows add up" {
  player = open_game()
  player.click("B")
  player.tab.click("Came in wave 1")
  expect player.check() == one_wrong
  player.tab.click("Came in wave 3")
  expect player.checked() == "" and player.check() == nothing_wrong
  player.click("C")
  player.tab.click("Cross out wave 1")
  player.draw("EC")
  expect player.check() == two_wrong
}

test "a hint takes the message away, and Check waits until it's hidden" {
  player = open_game()
  player.draw("BC")
  player.click_all(["Check", "Hint"])
  player.tab.press("c")
  expect player.checked() == "" and player.hears() == "B didn't come before C."
  expect player.tab.is_disabled("Check") and player.standing() == "Help so far: 2 hints"
  player.tab.click("Hide the hint")
  expect player.checked() == "" and player.check() == one_wrong
}

test "another tab's notes take the message away, and its notes on another puzzle don't" {
  set_time_limit(120s)
  (first, second) = (open_game(), open_game())
  first.draw("BC")
  expect first.check() == one_wrong and second.checked() == ""
  second.tab.click("The morning after")
  second.at(2).draw("AB")
  second.tab.click("The morning before")
  expect first.checked() == one_wrong
  second.click("I")
  second.tab.click("Cross out wave 3")
  expect first.checked() == "" and first.check() == two_wrong
}

test "a tab that slept through another's notes checks those, and drops its message on waking" {
  player = open_game()
  player.draw("AB")
  expect player.check() == nothing_wrong
  player.tab.store(:local, "logbook", motel_logbook([(1, "BAD")]), is_heard: false)
  expect player.check() == two_wrong and player.standing() == "Help so far: 2 hints"
  player.tab.hide()
  player.tab.store(:local, "logbook", motel_logbook([(1, "BC")]), is_heard: false)
  player.tab.show()
  expect player.checked() == ""
}

test "there's no Check while the deck is solved, or in the replay" {
  player = open_game()
  player.win_first()
  player.tab.press("c")
  expect not player.tab.is_visible("Check")
  wait(2s)
  player.tab.press("c")
  expect player.tab.is_visible("Pause") and not player.tab.is_visible("Check")
  player.tab.click("Back to the puzzle")
  player.tab.press("c")
  expect not player.tab.is_visible("Check") and player.checked() == ""

  // A check after the first win changes no result.
  player.tab.click("Undo")
  expect player.check() == nothing_wrong and player.standing() == "Solved unaided"
}

test "the message outlasts whatever changes no note, but not the replay" {
  set_time_limit(120s)
  player = open_game()
  player.draw("BC")
  expect player.check() == one_wrong
  player.draw("BC")
  player.tab.press("ctrl+shift+z")
  player.click_all([
    "Show the answer", "Keep trying", "Casebook", "Morning 1, Begun", "How to play",
  ])
  player.tab.press("escape")
  expect player.checked() == one_wrong
  player.watch_answer()
  player.tab.press("c")
  player.tab.click("Back to the puzzle")
  expect player.checked() == "" and player.standing() == "Help so far: 1 hint and the answer"
}

test "the message goes as soon as a drag shows a new arrow" {
  player = open_game()
  player.draw("BC")
  expect player.check() == one_wrong
  player.start_drag("B")
  expect player.checked() == one_wrong
  player.point_at("A")
  expect player.checked() == ""
  player.point_at("B")
  player.tab.pointer_up()
  expect player.checked() == "" and player.painted_arrows() == "BC"
}

test "C in the middle of a drag checks the arrows on show, for as long as they last" {
  player = open_game()
  player.draw("BC")
  player.start_drag("BA")
  player.tab.press("c")
  expect player.checked() == two_wrong
  player.tab.pointer_up()
  expect player.checked() == two_wrong and player.painted_arrows() == "BA BC"
  player.start_drag("GH")
  player.tab.press("c")
  expect player.checked() == "3 of your notes are wrong."
  player.point_at("G")
  expect player.checked() == ""
}

test "a held C checks once, and neither Ctrl+C nor a C in a dialog checks at all" {
  player = open_game()
  player.draw("BC")
  player.tab.press("ctrl+c")
  for opener in ["How to play", "Casebook", "Show the answer"] {
    player.tab.click(opener)
    player.press_all("c escape")
  }

  expect player.standing() == ""
  player.tab.key_down("c")
  expect player.checked() == one_wrong
  player.draw("HG")
  player.tab.key_repeat("c")
  expect player.checked() == "" and player.standing() == "Help so far: 1 hint"
}

test "the keys go on working when Check is disabled with the focus on it" {
  player = open_game()
  player.draw("BC")
  player.tab.click("Check")
  player.press_all("h escape c")
  expect player.checked() == one_wrong and player.standing() == "Help so far: 3 hints"

  // Reading the canvas moves this test to Chromium, whose focus is real.
  expect player.painted_arrows() == "BC"
}

// The colors on each lounger, round its edge and on each link.
fn deck_colors(player: Player) -> List<Text> {
  wait(500ms)
  var colors: List<Text> = [player.painted_arrows(), player.painted_waves(), player.highlight()]
  for lounger in 0..player.deck.size() { colors.push(player.hex_at(player.center(lounger))) }

  colors + [player.badged()]
}

test "Check adds its message and its cost to the page, and nothing else, even beside a warning" {
  set_time_limit(120s)
  player = open_game()
  player.draw(each("BC HG", "DABC"))
  (colors, screen) = (deck_colors(player), player.tab.screen())
  expect player.check() == one_wrong and deck_colors(player) == colors
  expect player.tab.screen().replace("{one_wrong}\n", "").replace("Help so far: 1 hint\n", "")
    == screen
}

test "a win after a check isn't unaided, even if nothing was wrong" {
  player = open_game()
  player.draw("DAB")
  expect player.check() == nothing_wrong and player.standing() == "Help so far: 1 hint"
  player.tab.click("Clear")
  player.tab.reload()
  expect player.glance() == "0 solved, 0 unaided / Begun"
  player.win_first()
  expect player.glance() == "1 solved, 0 unaided / Solved with 1 hint"
}

test "each check that puts the message up counts, in any tab, and asking again doesn't" {
  set_time_limit(120s)
  (first, second) = (open_game(), open_game())
  first.draw("DAB")
  first.click_all(["Check", "Check"])
  expect first.checked() == nothing_wrong and first.standing() == "Help so far: 1 hint"
  first.tab.press("escape")
  for player in [first, second] { player.tab.click("Check") }

  second.tab.click("Hint")
  second.win_first()
  expect first.standing() == "Solved with 4 hints" and first.checked() == ""
}

test "at the Palace, with 10,000 results, Check counts every note that can be wrong" {
  set_time_limit(120s)
  palace = Morning(:palace, 1)
  var notes = Notes {}, logbook = Logbook {}, casebook = Casebook()
  for lounger, neighbors in palace.puzzle.deck.neighbors {
    for wave in 1..=6 { notes.toggle(Cross { lounger, wave }) }
    for other in neighbors.filter(it => palace.answer[it] < palace.answer[lounger]) {
      notes.draw(Arrow { earlier: lounger, later: other })
    }
  }

  logbook.record(Case { hotel: :palace, number: 1 }, notes)
  for number in 2..=10_001 { casebook.enter(Case { hotel: :palace, number }, :win) }

  player = open_game(logbook: json.encode(logbook))
  player.tab.store(:unsent, "casebook", json.encode(casebook))
  expect player.check() == "{notes.arrows.size + 25} of your notes are wrong."
  expect player.glance() == "10,000 solved, 10,000 unaided / Begun"
}
