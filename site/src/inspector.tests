import test_tabs { css }
import ./playing { open_game }

with test_tabs

test "waves are crossed out and picked on the selected lounger, and felt along its arrows" {
  player = open_game()
  player.draw("AB")
  player.click("A")
  expect player.tab.texts(css(".inspector p")) == ["Lounger A · found 1 towel · wave 1 or 2"]
  player.tab.click("Cross out wave 1")
  player.click("D")
  player.tab.click("Came in wave 1")
  expect player.tab.texts(css(".inspector p")) == ["Lounger D · wave 1"]
  expect player.painted_waves() == "2 3 123 1 123 123 123 123 123"
  player.tab.click("Came in wave 1")
  player.tab.click("Cross out wave 2")
  expect player.painted_waves() == "2 3 123 13 123 123 123 123 123"
  player.click("D")
  expect player.tab.count(css(".inspector")) == 0
}

test "a button draws the arrow to each neighbor" {
  player = open_game()
  player.click("E")
  player.tab.click("E ? I")
  player.tab.click("E ? C")
  player.tab.click("E → C")
  expect player.tab.texts(css(".links button")) == ["C → E", "E ? H", "E → I"]
  expect player.painted_arrows() == "CE EI"
}
