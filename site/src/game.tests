// Winning, and going from one puzzle to another.
import test_tabs { css, wait }
import ./playing { Screen, open_game, second_answer }

with test_tabs

test "solving the puzzle starts the replay" {
  player = open_game()
  player.draw("DAB DFG HEI")
  expect player.tab.is_visible("8 of 9 loungers settled")
    and not player.tab.is_visible("Case closed!")
  player.click("C")
  player.tab.click("Came in wave 1")
  expect player.hears() == "C, D and H came first. The attendant will be having a word."
  wait(2s)
  expect player.tab.texts(css(".report h2")) == ["Case closed!"] and player.tab.is_visible("Pause")
}

test "README.md's example wins the first morning, with no warning on the way" {
  player = open_game()
  for chain in ["DFG", "DAB", "HEI", "CE"] {
    expect player.tab.is_visible("Who came first?")
    player.draw(chain)
  }

  expect player.standing() == "Solved unaided"
  wait(2s)
  expect player.tab.is_visible("Pause")
}

test "settling every lounger wrongly isn't a win" {
  player = open_game()
  player.draw("DAB DFG IEH CE")
  expect player.tab.is_visible("9 of 9 loungers settled")
  expect player.tab.texts(css(".attendant h2")) == ["A dead heat"]
}

test "a win that's undone at once has no replay" {
  player = open_game()
  player.draw("DAB DFG HEI CE")
  expect player.tab.is_visible("Case closed!")
  player.tab.click("Undo")
  wait(2s)
  expect player.tab.is_visible("Who came first?")
}

test "a win by Redo has no replay, and one by a move has it again" {
  set_time_limit(120s)
  player = open_game()
  tab = player.tab
  player.win_first()
  wait(2s)
  for control in ["Back to the puzzle", "Undo", "Redo"] {
    expect player.standing() == "Solved unaided"
    tab.click(control)
  }

  wait(3s)
  expect tab.is_visible("Watch the replay") and tab.count(css(".report")) == 0
  expect player.standing() == "Solved unaided"
  tab.click("Undo")
  player.draw("CE")
  wait(2s)
  expect tab.is_visible("Pause") and player.standing() == "Solved unaided"
}

test "moving on straight after a win doesn't give away the next answer" {
  player = open_game()
  player.draw("DAB DFG HEI CE")
  player.tab.click("Next morning")
  wait(2s)
  expect player.tab.is_visible("Motel, morning 2") and player.tab.is_visible("Who came first?")
}

test "hints alone solve the largest hotel, and leaving it ends its replay" {
  set_time_limit(120s)
  player = open_game(hotel: :palace, screen: Screen { frame_rate: 4 })
  tab = player.tab
  while tab.is_visible("Hint") {
    tab.click("Hint")
    tab.click("Do it for me")
  }

  wait(2s)
  tab.click("Back to the puzzle")
  palace = Morning(:palace, 1)
  expect player.painted_waves() == palace.answer.map(wave => "{wave}").join(" ")
  tab.click("Watch the replay")
  expect tab.count(css(".report")) == 1
  tab.click("Motel 3 waves")
  expect tab.is_visible("0 of 9 loungers settled")
}

test "Next morning passes over the mornings that have a result, and the arrows don't" {
  set_time_limit(120s)
  player = open_game()
  player.tab.click("The morning after")
  player.pick_all(second_answer)
  player.tab.click("The morning after")
  player.pick_all("2 3 1 2 1 3 2 3 2 1")
  player.click_all(["Clear", "The morning after"])
  player.at(4).draw("BA")
  for _ in 0..3 { player.tab.click("The morning before") }

  player.win_first()
  player.tab.click("Next morning")
  expect player.at(4).painted_arrows() == "BA"
  player.tab.click("The morning before")
  expect player.at(3).tab.is_disabled("Clear") and player.standing() == "Solved unaided"
}
