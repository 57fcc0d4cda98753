// The help that's counted on a morning, and the result that owns up to it.
import test_tabs { css, wait }
import ./playing { open_game }

with test_tabs

test "warnings and a declined answer are free, and a later win changes nothing" {
  set_time_limit(120s)
  player = open_game()
  player.draw("DABC")
  expect player.tab.count(css(".attendant.alarm")) == 1
  player.click_all(["Undo", "Show the answer"])
  expect player.tab.has_text(css("dialog"), "that will go in the casebook")
  player.tab.click("Keep trying")
  expect player.standing() == ""
  player.win_first()
  expect player.standing() == "Solved unaided"
  player.tab.click("Watch the replay")
  expect player.standing() == "Solved unaided"
  player.click_all(["Back to the puzzle", "Clear", "Show the answer"])
  expect not player.tab.has_text(css("dialog"), "casebook")
  player.tab.click("Keep trying")
  while not player.tab.is_visible("Case closed!") { player.tab.press("h") }

  expect player.standing() == "Solved unaided"
  expect player.glance() == "1 solved, 1 unaided / Solved unaided"
  player.tab.click("Villa 4 waves")
  expect player.glance() == "0 solved, 0 unaided / New"
}

test "a hint counts when it's put up, and Undo and a reload don't wipe it" {
  player = open_game()
  player.tab.click("Hint")
  expect player.standing() == "Help so far: 1 hint"
  player.click_all(["Hide the hint", "Hint", "Do it for me", "Undo"])
  player.tab.reload()
  expect player.painted_arrows() == "" and player.standing() == "Help so far: 2 hints"
  expect player.glance() == "0 solved, 0 unaided / Begun"
  player.win_first()
  expect player.standing() == "Solved with 2 hints"
}

test "H counts too, following a hint by hand adds nothing, and Clear wipes nothing" {
  player = open_game()
  player.tab.press("h")
  player.draw("HG")
  expect player.tab.is_visible("Do it for me")
  player.draw("FG")
  player.click_all(["Clear", "The morning after"])
  expect player.standing() == ""
  player.tab.click("The morning before")
  player.win_first()
  expect player.standing() == "Solved with 1 hint"
}

test "seeing the answer outweighs any hints" {
  player = open_game()
  player.click_all(["Hint", "Hide the hint", "Show the answer", "Watch"])
  expect player.standing() == "Help so far: 1 hint and the answer"
  player.tab.click("Back to the puzzle")
  player.tab.reload()
  player.win_first()
  expect player.standing() == "Solved after seeing the answer"
  expect player.glance() == "1 solved, 0 unaided / Solved after seeing the answer"
}

test "help in one tab counts in the other" {
  set_time_limit(120s)
  first = open_game()
  second = open_game()
  for player in [first, second] { player.tab.click("Hint") }

  second.win_first()
  expect first.standing() == "Solved with 2 hints" and second.standing() == "Solved with 2 hints"
  wait(2s)
  first.tab.reload()
  expect first.standing() == "Solved with 2 hints"
}

test "a tab that slept through another's help or result keeps to it" {
  hinted = `{"help":[[{"hotel":"motel","number":1},{"hints":2}]]}`
  solved = `{"verdicts":[["motel",[[1,"after_answer"]]]]}`
  (theirs, expected) =
    each((hinted, "Solved with 3 hints"), (solved, "Solved after seeing the answer"))
  player = open_game()
  player.tab.store(:unsent, "casebook", theirs, is_heard: false)
  player.tab.click("Hint")
  player.win_first()
  player.tab.reload()
  expect player.standing() == expected
}

test "help that full storage refused is saved with the next move" {
  player = open_game()
  player.tab.set_storage_full(true)
  player.click_all(["Show the answer", "Watch", "Back to the puzzle"])
  player.tab.set_storage_full(false)
  player.draw("AB")
  player.tab.reload()
  expect player.standing() == "Help so far: the answer"
}
