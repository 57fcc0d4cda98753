// What the browser keeps: the notes and their limit, other tabs, full storage and old wins.
import json
import test_tabs { css }
import ./hotels { Hotel }
import ./logbook { Case, Entry, Logbook }
import ./notes { Notes }
import ./playing { Player, Screen, first_win, motel_logbook, open_game }
import ./samples { arrows }

with test_tabs

test "each puzzle keeps its own notes, and the page reopens where it was" {
  player = open_game()
  player.draw("HG")
  player.click("I")
  player.tab.click("Villa 4 waves")
  expect player.tab.is_disabled("Undo") and player.tab.is_disabled("Clear")
  player.tab.click("The morning after")
  player.tab.reload()
  expect player.tab.is_visible("Villa, morning 2")
  player.tab.click("Motel 3 waves")
  expect player.tab.is_disabled("The morning before")
  expect player.painted_arrows() == "HG"
}

// This is the text that the first version saved. The puzzle is made afresh by the page's
// JavaScript.
test "notes that were saved on an earlier visit open on the puzzle that they were written for" {
  text = `{"entries":[{"case":{"hotel":"palace","number":2},"notes":`
    + `{"arrows":[{"earlier":0,"later":1}],"crosses":[{"lounger":1,"wave":3}]}}]}`
  player = open_game(logbook: text)
  tab = player.tab
  expect tab.is_visible("Palace, morning 2")
  player.click("B")
  expect tab.texts(css(".inspector p")) == ["Lounger B · found 1 towel · wave 2, 4, 5 or 6"]

  // Both notes are true of this puzzle, so the hint finds no mistake.
  tab.click("Hint")
  expect tab.count(css(".attendant.hint")) == 1
}

test "with notes on 100 puzzles, looking at others loses none of them" {
  entries = List.filled_by(100, place => Entry {
    case: Case { hotel: :motel, number: place + 1 },
    notes: Notes { arrows: arrows("AB") },
  })

  player = open_game(logbook: json.encode(Logbook { entries }))
  tab = player.tab
  player.click_all(["The morning after", "Villa 4 waves", "The morning after", "Motel 3 waves"])
  expect tab.is_visible("Motel, morning 101")
  expect player.saved_logbook().entries.filter(it => not it.notes.is_empty()) == entries
}

// The Motel's mornings, up to this one, that have no saved notes.
fn blank_mornings(player: Player, last: Int) -> List<Int> {
  noted = player.saved_logbook().entries.filter(it => not it.notes.is_empty())
  List
    .filled_by(last, it => Int(it) + 1)
    .filter(number => not noted.any(it => it.case.number == number))
}

test "a 101st puzzle pushes out the solved ones, oldest first, before one that's unfinished" {
  set_time_limit(180s)
  player = open_game()
  tab = player.tab
  player.draw("AB")
  for _ in 2..=3 {
    tab.click("The morning after")
    while not tab.is_visible("Case closed!") { tab.press("h") }
  }

  player.draw_on_next(4)
  player.draw_elsewhere(5, 99)
  player.draw_on_next(100)
  expect blank_mornings(player, 100) == []
  player.draw_on_next(101)
  expect blank_mornings(player, 101) == [2]
  tab.reload()
  player.draw_on_next(102)
  expect blank_mornings(player, 102) == [2, 3]
  player.draw_on_next(103)
  expect blank_mornings(player, 103) == [1, 2, 3]
}

fn solved_mornings(player: Player) -> List<Int> {
  player.saved_logbook().entries.filter(it => it.is_solved).map(it => Int(it.case.number))
}

test "a puzzle that's solved and then cleared in part is unfinished" {
  player = open_game()
  player.draw("DAB DFG HEI CE")
  player.tab.click("Undo")
  expect solved_mornings(player) == []
  player.tab.click("Redo")
  expect solved_mornings(player) == [1]
  player.click("CE")
  player.click("CE")
  player.tab.click("The morning after")
  expect solved_mornings(player) == [] and blank_mornings(player, 1) == []
}

test "two tabs on one puzzle build on each other's notes" {
  set_time_limit(120s)
  first = open_game()
  second = open_game()
  first.draw("HG")
  first.tab.click("Hint")
  second.draw("AB")
  expect first.tab.is_disabled("Undo") and first.tab.is_visible("Hint")
  first.draw("CE")
  expect second.painted_arrows() == "AB CE HG"
  first.tab.click("Villa 4 waves")
  expect second.tab.is_visible("Motel, morning 1")
}

// A tab that's frozen, or is in the back/forward cache, doesn't hear of another tab's saves.
test "a tab that slept through another's notes adds to them" {
  player = open_game()
  player.tab.store(:local, "logbook", motel_logbook([(1, "AB")]), is_heard: false)
  player.draw("HG")
  expect player.painted_arrows() == "AB HG"
  player.tab.reload()
  expect player.painted_arrows() == "AB HG"
}

test "a tab that slept through another's notes doesn't erase them by opening their puzzle" {
  player = open_game()
  player.tab.store(:local, "logbook", motel_logbook([(2, "BA"), (1, "")]), is_heard: false)
  player.tab.click("The morning after")
  player.tab.reload()
  expect player.at(2).painted_arrows() == "BA"
}

type Move =
  | drag
  | click_link
  | pick
  | cross
  | follow_hint
  | check
  | undo
  | redo
  | clear
  | next_morning
  | leave_and_return
  | wake

fn make(move: Move, player: Player) {
  tab = player.tab
  match move {
    :drag => player.draw("CE")
    :click_link => player.click("AB")
    :pick => tab.click("Came in wave 2")
    :cross => tab.click("Cross out wave 1")
    :follow_hint => tab.press("h")
    :check => tab.press("c")
    :undo => tab.press("ctrl+z")
    :redo => tab.press("ctrl+shift+z")
    :clear => tab.click("Clear")
    :next_morning => tab.click("The morning after")
    :leave_and_return => player.click_all(["Villa 4 waves", "Motel 3 waves"])
    :wake => {
      tab.hide()
      tab.show()
    }
  }
}

// What the page shows and has saved after a move that follows another tab's save.
fn outcome(move: Move, is_heard: Bool) -> (Text, Text?) {
  player = open_game(screen: Screen { frame_rate: 2 }, browser: "{is_heard}")
  tab = player.tab

  // This leaves a lounger selected, a hint up, and something both to undo and to redo.
  player.press_all("n x 3 x 1 ctrl+z h")
  var theirs = Logbook {}
  for (hotel, number) in [(Hotel.villa, 2), (:motel, 2), (:motel, 1)] {
    theirs.record(Case { hotel, number }, Notes { arrows: arrows("AB") })
  }

  tab.store(:local, "logbook", json.encode(theirs), is_heard: is_heard)
  make(move, player)
  (tab.screen(), tab.stored(:local, "logbook"))
}

test "every kind of move does the same in a tab that missed another's save as in one that heard it" {
  set_time_limit(300s)
  move = Move.all[each(0..Move.all.size)]
  expect outcome(move, false) == outcome(move, true)
}

test "saved text that's damaged, or storage that's full, doesn't stop the game" {
  damaged = each("[", `{"entries":[{"case":{"hotel":"motel","number":0},"notes":{}}]}`)
  player = open_game(logbook: damaged)
  tab = player.tab
  player.draw("HG")
  tab.set_storage_full(true)
  player.draw("AB")
  tab.set_storage_full(false)
  player.draw("CE")
  tab.reload()
  expect player.painted_arrows() == "AB CE HG"
}

test "while storage is full, reading it again doesn't undo the notes that couldn't be saved" {
  player = open_game()
  player.draw("HG")
  player.tab.set_storage_full(true)
  player.draw("AB")
  for move in [Move.wake, :drag, :leave_and_return] { make(move, player) }

  expect player.painted_arrows() == "AB CE HG"
}

test "a win that was saved without its mark counts once it's opened, even by loading the page" {
  winning = Notes { arrows: arrows("DAB DFG HEI CE") }
  won = `{"case":{"hotel":"motel","number":1},"notes":` + json.encode(winning) + "}"
  later = `{"case":{"hotel":"motel","number":2},"notes":{"arrows":[],"crosses":[]}}`
  is_latest = each(true, false)
  text = `{"entries":[` + won + (if is_latest { "" } else { ",{later}" }) + "]}"
  player = open_game(logbook: text)
  tab = player.tab
  if not is_latest { tab.click("The morning before") }
  expect tab.is_visible("Case closed!")
  tab.click("The morning after")
  expect player.saved_logbook().entries[0]
    == Entry { case: Case { hotel: :motel, number: 1 }, notes: winning, is_solved: true }
}

test "an old win is plain Solved, with or without its mark, and stays so when it's won again" {
  set_time_limit(120s)
  (is_marked, is_open) = (each(true, false), each(true, false))
  text = motel_logbook(
    if is_open { [(2, "AB"), (1, first_win)] } else { [(1, first_win), (2, "AB")] },
    marked: if is_marked { [1] } else { [] },
  )
  player = open_game(logbook: text)
  if not is_open { player.tab.click("The morning before") }
  expect player.standing() == "Solved"
  player.click_all(["Clear", "Undo", "Clear"])
  player.tab.reload()
  player.at(1).win_first()
  expect player.standing() == "Solved"
}

test "an old win outlasts its notes, even if the first move drops them" {
  others = List.filled_by(99, it => (Int(it) + 3, "AB"))
  player = open_game(logbook: motel_logbook([(1, first_win)] + others + [(2, "")], marked: [1]))
  player.draw("AB")
  player.tab.reload()
  player.tab.click("The morning before")
  expect player.tab.is_disabled("Clear") and player.standing() == "Solved"
}

test "a win in a tab that has no casebook isn't unaided, and owns up to the help that's known" {
  set_time_limit(120s)
  (has_hint, is_heard) = (each(true, false), each(true, false))
  player = open_game()
  player.draw("AB")
  if has_hint { player.tab.click("Hint") }
  player.tab.store(
    :local,
    "logbook",
    motel_logbook([(1, first_win)], marked: [1]),
    is_heard: is_heard,
  )
  player.tab.click("Clear")
  expect player.standing() == if has_hint { "Solved with 1 hint" } else { "Solved" }
}

test "a damaged casebook loses its help and results, and a win in the notes is plain Solved" {
  set_time_limit(120s)
  player = open_game()
  tab = player.tab
  tab.click("Hint")
  player.win_first()
  player.click_all(["The morning after", "Hint", "The morning before"])
  expect player.standing() == "Solved with 1 hint"
  text = tab.stored(:unsent, "casebook") else panic("nothing was saved")
  tab.store(:unsent, "casebook", text[..text.size - 5], is_heard: false)
  tab.reload()
  tab.click("Casebook")
  expect player.states([1, 2]) == "Solved / New" and tab.is_visible("1 solved, 0 unaided")
}
