import test_tabs { css, wait }
import ./playing { first_win, motel_logbook, open_game, second_answer }

with test_tabs

test "warnings and a declined answer are free, and a later win changes nothing" {
  set_time_limit(120s)
  player = open_game()
  player.draw("DABC")
  expect player.tab.count(css(".attendant.alarm")) == 1
  player.click_all(["Undo", "Show the answer"])
  expect player.tab.has_text(css("dialog"), "that will go in the casebook")
  player.tab.click("Keep trying")
  expect player.standing() == ""
  player.win_first()
  expect player.standing() == "Solved unaided"
  player.tab.click("Watch the replay")
  expect player.standing() == "Solved unaided"
  player.click_all(["Back to the puzzle", "Clear", "Show the answer"])
  expect not player.tab.has_text(css("dialog"), "casebook")
  player.tab.click("Keep trying")
  while not player.tab.is_visible("Case closed!") { player.tab.press("h") }

  expect player.standing() == "Solved unaided"
  expect player.glance() == "1 solved, 1 unaided / Solved unaided"
  player.tab.click("Villa 4 waves")
  expect player.glance() == "0 solved, 0 unaided / New"
}

test "a hint counts when it's put up, and Undo and a reload don't wipe it" {
  player = open_game()
  player.tab.click("Hint")
  expect player.standing() == "Help so far: 1 hint"
  player.click_all(["Hide the hint", "Hint", "Do it for me", "Undo"])
  player.tab.reload()
  expect player.painted_arrows() == "" and player.standing() == "Help so far: 2 hints"
  expect player.glance() == "0 solved, 0 unaided / Begun"
  player.win_first()
  expect player.standing() == "Solved with 2 hints"
}

test "H counts too, following a hint by hand adds nothing, and Clear wipes nothing" {
  player = open_game()
  player.tab.press("h")
  player.draw("HG")
  expect player.tab.is_visible("Do it for me")
  player.draw("FG")
  player.click_all(["Clear", "The morning after"])
  expect player.standing() == ""
  player.tab.click("The morning before")
  player.win_first()
  expect player.standing() == "Solved with 1 hint"
}

test "seeing the answer outweighs any hints" {
  player = open_game()
  player.click_all(["Hint", "Hide the hint", "Show the answer", "Watch"])
  expect player.standing() == "Help so far: 1 hint and the answer"
  player.tab.click("Back to the puzzle")
  player.tab.reload()
  player.win_first()
  expect player.standing() == "Solved after seeing the answer"
  expect player.glance() == "1 solved, 0 unaided / Solved after seeing the answer"
}

test "help in one tab counts in the other" {
  set_time_limit(120s)
  first = open_game()
  second = open_game()
  for player in [first, second] { player.tab.click("Hint") }

  second.win_first()
  expect first.standing() == "Solved with 2 hints" and second.standing() == "Solved with 2 hints"
  wait(2s)
  first.tab.reload()
  expect first.standing() == "Solved with 2 hints"
}

test "a tab that slept through another's help or result keeps to it" {
  hinted = `{"help":[[{"hotel":"motel","number":1},{"hints":2}]]}`
  solved = `{"verdicts":[["motel",[[1,"after_answer"]]]]}`
  (theirs, expected) =
    each((hinted, "Solved with 3 hints"), (solved, "Solved after seeing the answer"))
  player = open_game()
  player.tab.store(:unsent, "casebook", theirs, is_heard: false)
  player.tab.click("Hint")
  player.win_first()
  player.tab.reload()
  expect player.standing() == expected
}

test "help that full storage refused is saved with the next move" {
  player = open_game()
  player.tab.set_storage_full(true)
  player.click_all(["Show the answer", "Watch", "Back to the puzzle"])
  player.tab.set_storage_full(false)
  player.draw("AB")
  player.tab.reload()
  expect player.standing() == "Help so far: the answer"
}

test "on a phone, the deck stays put as help and a result come" {
  player = open_game()
  player.tab.resize(360, 1200)
  before = player.tab.bounding_box(css("canvas"))
  player.tab.click("Hint")
  expect player.tab.bounding_box(css("canvas")) == before
  player.pick_all("2 3 1 1 2 2 3 1 3")
  expect player.standing() == "Solved with 1 hint"
  expect player.tab.bounding_box(css("canvas")) == before
}

test "an old win is plain Solved, with or without its mark, and stays so when it's won again" {
  set_time_limit(120s)
  (is_marked, is_open) = (each(true, false), each(true, false))
  logbook = motel_logbook(
    if is_open { [(2, "AB"), (1, first_win)] } else { [(1, first_win), (2, "AB")] },
    marked: if is_marked { [1] } else { [] },
  )
  player = open_game(logbook: logbook)
  if not is_open { player.tab.click("The morning before") }
  expect player.standing() == "Solved"
  player.click_all(["Clear", "Undo", "Clear"])
  player.tab.reload()
  player.at(1).win_first()
  expect player.standing() == "Solved"
}

test "an old win outlasts its notes, even if the first move drops them" {
  others = List.filled_by(99, it => (Int(it) + 3, "AB"))
  player = open_game(logbook: motel_logbook([(1, first_win)] + others + [(2, "")], marked: [1]))
  player.draw("AB")
  player.tab.reload()
  player.tab.click("The morning before")
  expect player.tab.is_disabled("Clear") and player.standing() == "Solved"
}

test "a win in a tab that has no casebook isn't unaided, and owns up to the help that's known" {
  set_time_limit(120s)
  (has_hint, is_heard) = (each(true, false), each(true, false))
  player = open_game()
  player.draw("AB")
  if has_hint { player.tab.click("Hint") }
  player.tab.store(
    :local,
    "logbook",
    motel_logbook([(1, first_win)], marked: [1]),
    is_heard: is_heard,
  )
  player.tab.click("Clear")
  expect player.standing() == if has_hint { "Solved with 1 hint" } else { "Solved" }
}

test "Next morning passes over the mornings that have a result, and the arrows don't" {
  set_time_limit(120s)
  player = open_game()
  player.tab.click("The morning after")
  player.pick_all(second_answer)
  player.tab.click("The morning after")
  player.pick_all("2 3 1 2 1 3 2 3 2 1")
  player.click_all(["Clear", "The morning after"])
  player.at(4).draw("BA")
  for _ in 0..3 { player.tab.click("The morning before") }

  player.win_first()
  player.tab.click("Next morning")
  expect player.at(4).painted_arrows() == "BA"
  player.tab.click("The morning before")
  expect player.at(3).tab.is_disabled("Clear") and player.standing() == "Solved unaided"
}
