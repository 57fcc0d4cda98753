import json
import test_tabs { BrowserTab, css, wait }
import ./logbook { Entry }
import ./playing { Player, Screen, open_game }
import ./samples { arrows }

with test_tabs

test "each puzzle keeps its own notes, and the page reopens where it was" {
  player = open_game()
  player.draw("HG")
  player.click("I")
  player.tab.click("Villa 4 waves")
  expect player.tab.is_disabled("Undo") and player.tab.is_disabled("Clear")
  player.tab.click("The morning after")
  player.tab.reload()
  expect player.tab.is_visible("Villa, morning 2")
  player.tab.click("Motel 3 waves")
  expect player.tab.is_disabled("The morning before")
  expect player.painted_arrows() == "HG"
}

// This is the text that the first version saved. The puzzle is made afresh by the page's
// JavaScript.
test "notes that were saved on an earlier visit open on the puzzle that they were written for" {
  text = `{"entries":[{"case":{"hotel":"palace","number":2},"notes":`
    + `{"arrows":[{"earlier":0,"later":1}],"crosses":[{"lounger":1,"wave":3}]}}]}`
  player = open_game(logbook: text)
  tab = player.tab
  expect tab.is_visible("Palace, morning 2")
  player.click("B")
  expect tab.texts(css(".inspector p")) == ["Lounger B · found 1 towel · wave 2, 4, 5 or 6"]

  // Both notes are true of this puzzle, so the hint finds no mistake.
  tab.click("Hint")
  expect tab.count(css(".attendant.hint")) == 1
}

test "with notes on 100 puzzles, looking at others loses none of them" {
  entries = List.filled_by(100, place => Entry {
    case: Case { hotel: :motel, number: place + 1 },
    notes: Notes { arrows: arrows("AB") },
  })

  player = open_game(logbook: json.encode(Logbook { entries }))
  tab = player.tab
  for control in ["The morning after", "Villa 4 waves", "The morning after", "Motel 3 waves"] {
    tab.click(control)
  }

  expect tab.is_visible("Motel, morning 101")
  text = tab.stored(:local, "logbook") else panic("nothing was saved")
  expect json.decode<Logbook>(text).entries.filter(it => not it.notes.is_empty()) == entries
}

fn stored_logbook(tab: BrowserTab) -> Logbook {
  json.decode<Logbook>(tab.stored(:local, "logbook") else panic("nothing was saved"))
}

// The Motel's mornings, up to this one, that have no saved notes.
fn blank_mornings(tab: BrowserTab, last: Int) -> List<Int> {
  noted = stored_logbook(tab).entries.filter(it => not it.notes.is_empty())
  List
    .filled_by(last, it => Int(it) + 1)
    .filter(number => not noted.any(it => it.case.number == number))
}

// Goes on to this morning of the Motel's from the one before, and draws an arrow.
fn draw_on_next(tab: BrowserTab, number: Int) {
  tab.click("The morning after")
  Player(tab).at(number).draw("AB")
}

// It's much quicker to have another tab draw on these mornings of the Motel's. This one ends up on
// the last of them.
fn draw_elsewhere(tab: BrowserTab, first: Int, last: Int) {
  var logbook = stored_logbook(tab)
  for number in first..=last {
    logbook.record(Case { hotel: :motel, number }, Notes { arrows: arrows("AB") })
  }

  tab.store(:local, "logbook", json.encode(logbook))
  tab.reload()
}

test "a 101st puzzle pushes out the solved ones, oldest first, before one that's unfinished" {
  set_time_limit(180s)
  player = open_game()
  tab = player.tab
  player.draw("AB")
  for _ in 2..=3 {
    tab.click("The morning after")
    while not tab.is_visible("Case closed!") { tab.press("h") }
  }

  draw_on_next(tab, 4)
  draw_elsewhere(tab, 5, 99)
  draw_on_next(tab, 100)
  expect blank_mornings(tab, 100) == []
  draw_on_next(tab, 101)
  expect blank_mornings(tab, 101) == [2]
  tab.reload()
  draw_on_next(tab, 102)
  expect blank_mornings(tab, 102) == [2, 3]
  draw_on_next(tab, 103)
  expect blank_mornings(tab, 103) == [1, 2, 3]
}

fn solved_mornings(tab: BrowserTab) -> List<Int> {
  stored_logbook(tab).entries.filter(it => it.is_solved).map(it => Int(it.case.number))
}

test "a puzzle that's solved and then cleared in part is unfinished" {
  player = open_game()
  player.draw("DAB DFG HEI CE")
  player.tab.click("Undo")
  expect solved_mornings(player.tab) == []
  player.tab.click("Redo")
  expect solved_mornings(player.tab) == [1]
  player.click("CE")
  player.click("CE")
  player.tab.click("The morning after")
  expect solved_mornings(player.tab) == [] and blank_mornings(player.tab, 1) == []
}

test "a win that was saved without its mark counts once it's opened, even by loading the page" {
  winning = Notes { arrows: arrows("DAB DFG HEI CE") }
  won = `{"case":{"hotel":"motel","number":1},"notes":` + json.encode(winning) + "}"
  later = `{"case":{"hotel":"motel","number":2},"notes":{"arrows":[],"crosses":[]}}`
  is_latest = each(true, false)
  text = `{"entries":[` + won + (if is_latest { "" } else { ",{later}" }) + "]}"
  player = open_game(logbook: text)
  tab = player.tab
  if not is_latest { tab.click("The morning before") }
  expect tab.is_visible("Case closed!")
  tab.click("The morning after")
  expect stored_logbook(tab).entries[0]
    == Entry { case: Case { hotel: :motel, number: 1 }, notes: winning, is_solved: true }
}

test "two tabs on one puzzle build on each other's notes" {
  set_time_limit(120s)
  first = open_game()
  second = open_game()
  first.draw("HG")
  first.tab.click("Hint")
  second.draw("AB")
  expect first.tab.is_disabled("Undo") and first.tab.is_visible("Hint")
  first.draw("CE")
  expect second.painted_arrows() == "AB CE HG"
  first.tab.click("Villa 4 waves")
  expect second.tab.is_visible("Motel, morning 1")
}

// The logbook of a player who has drawn these arrows on the Motel's first mornings.
fn motel_logbook(mornings: [Str]) -> Text {
  var logbook = Logbook {}
  for place, chains in reverse mornings {
    logbook.record(Case { hotel: :motel, number: place + 1 }, Notes { arrows: arrows(chains) })
  }

  json.encode(logbook)
}

// A tab that's frozen, or is in the back/forward cache, doesn't hear of another tab's saves.
test "a tab that slept through another's notes adds to them" {
  player = open_game()
  player.tab.store(:local, "logbook", motel_logbook(["AB"]), is_heard: false)
  player.draw("HG")
  expect player.painted_arrows() == "AB HG"
  player.tab.reload()
  expect player.painted_arrows() == "AB HG"
}

test "a tab that slept through another's notes doesn't erase them by opening their puzzle" {
  player = open_game()
  player.tab.store(:local, "logbook", motel_logbook(["", "BA"]), is_heard: false)
  player.tab.click("The morning after")
  player.tab.reload()
  expect player.at(2).painted_arrows() == "BA"
}

type Move =
  | drag
  | click_link
  | pick
  | cross
  | follow_hint
  | check
  | undo
  | redo
  | clear
  | next_morning
  | leave_and_return
  | wake

fn make(move: Move, player: Player) {
  tab = player.tab
  match move {
    :drag => player.draw("CE")
    :click_link => player.click("AB")
    :pick => tab.click("Came in wave 2")
    :cross => tab.click("Cross out wave 1")
    :follow_hint => tab.press("h")
    :check => tab.press("c")
    :undo => tab.press("ctrl+z")
    :redo => tab.press("ctrl+shift+z")
    :clear => tab.click("Clear")
    :next_morning => tab.click("The morning after")
    :leave_and_return => for hotel in ["Villa 4 waves", "Motel 3 waves"] { tab.click(hotel) }
    :wake => {
      tab.hide()
      tab.show()
    }
  }
}

// What the page shows and has saved after a move that follows another tab's save.
fn outcome(move: Move, is_heard: Bool) -> (Text, Text?) {
  player = open_game(screen: Screen { frame_rate: 2 }, browser: "{is_heard}")
  tab = player.tab

  // This leaves a lounger selected, a hint up, and something both to undo and to redo.
  for key in "n x 3 x 1 ctrl+z h".words() { tab.press(key) }

  var theirs = Logbook {}
  for (hotel, number) in [(Hotel.villa, 2), (:motel, 2), (:motel, 1)] {
    theirs.record(Case { hotel, number }, Notes { arrows: arrows("AB") })
  }

  tab.store(:local, "logbook", json.encode(theirs), is_heard: is_heard)
  make(move, player)
  (tab.screen(), tab.stored(:local, "logbook"))
}

test "every kind of move does the same in a tab that missed another's save as in one that heard it" {
  set_time_limit(300s)
  move = Move.all[each(0..Move.all.size)]
  expect outcome(move, false) == outcome(move, true)
}

test "saved text that's damaged, or storage that's full, doesn't stop the game" {
  damaged = each("[", `{"entries":[{"case":{"hotel":"motel","number":0},"notes":{}}]}`)
  player = open_game(logbook: damaged)
  tab = player.tab
  player.draw("HG")
  tab.set_storage_full(true)
  player.draw("AB")
  tab.set_storage_full(false)
  player.draw("CE")
  tab.reload()
  expect player.painted_arrows() == "AB CE HG"
}

test "while storage is full, reading it again doesn't undo the notes that couldn't be saved" {
  player = open_game()
  player.draw("HG")
  player.tab.set_storage_full(true)
  player.draw("AB")
  for move in [Move.wake, :drag, :leave_and_return] { make(move, player) }

  expect player.painted_arrows() == "AB CE HG"
}

test "moving on straight after a win doesn't give away the next answer" {
  player = open_game()
  player.draw("DAB DFG HEI CE")
  player.tab.click("Next morning")
  wait(2s)
  expect player.tab.is_visible("Motel, morning 2") and player.tab.is_visible("Who came first?")
}

test "hints alone solve the largest hotel, and leaving it ends its replay" {
  set_time_limit(120s)
  player = open_game(hotel: :palace, screen: Screen { frame_rate: 4 })
  tab = player.tab
  while tab.is_visible("Hint") {
    tab.click("Hint")
    tab.click("Do it for me")
  }

  wait(2s)
  tab.click("Back to the puzzle")
  palace = Morning(:palace, 1)
  expect player.painted_waves() == palace.answer.map(wave => "{wave}").join(" ")
  tab.click("Watch the replay")
  expect tab.count(css(".report")) == 1
  tab.click("Motel 3 waves")
  expect tab.is_visible("0 of 9 loungers settled")
}
