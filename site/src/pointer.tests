import test_tabs { css }
import ./notes { Notes }
import ./playing { open_game }
import ./samples { arrows }

with test_tabs

test "one drag draws a chain, which narrows its waves and is undone as one step" {
  player = open_game()
  player.draw("CB HEI")
  expect player.painted_arrows() == "CB EI HE"
  expect player.painted_waves() == "123 23 12 123 2 123 123 1 3"
  expect player.tab.is_visible("3 of 9 loungers settled")
  player.tab.click("Undo")
  expect player.painted_arrows() == "CB"
  player.tab.click("Redo")
  player.tab.click("Clear")
  expect player.painted_arrows() == ""
  player.tab.click("Undo")
  expect player.painted_arrows() == "CB EI HE"
}

test "clicking a link draws an arrow, turns it round and removes it" {
  player = open_game()
  for expected in ["AD", "DA", ""] {
    player.click("AD")
    expect player.painted_arrows() == expected
  }
}

test "a quick drag takes in the loungers that it passes over, but doesn't jump the pool" {
  player = open_game()
  player.draw("AC BG")
  expect player.saved_notes() == Notes { arrows: arrows("ABC") }
}

test "backing up takes an arrow away, and drawing one twice is one step" {
  player = open_game()
  player.draw("ABCB AB")
  expect player.painted_arrows() == "AB"
  player.tab.click("Undo")
  expect player.tab.is_disabled("Undo")
}

test "a finger draws, and a second finger is ignored" {
  player = open_game()
  (a, d, h) = (player.pixel("A"), player.pixel("D"), player.pixel("H"))
  player.tab.finger_down(css("canvas"), a.x, a.y)
  player.tab.finger_down(css("canvas"), h.x, h.y, finger: 2)
  player.tab.finger_up(finger: 2)
  player.tab.finger_move(css("canvas"), d.x, d.y)
  player.tab.finger_up()
  expect player.painted_arrows() == "AD"
}

test "a drag that's interrupted leaves nothing behind" {
  player = open_game()
  (a, b) = (player.pixel("A"), player.pixel("B"))
  player.tab.finger_down(css("canvas"), a.x, a.y)
  player.tab.finger_move(css("canvas"), b.x, b.y)
  expect player.painted_arrows() == "AB"
  player.tab.cancel_touch()
  expect player.painted_arrows() == "" and player.tab.is_disabled("Undo")
}
