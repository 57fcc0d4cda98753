// When a hint stays up on the real page, and when it goes.
import test_tabs { wait }
import ./paint/day { tone_color }
import ./playing { open_game }
import ./samples { arrows }

with test_tabs

const amber = tone_color(:hint)

test "a hint points out a mistake, and is dropped when the notes change" {
  player = open_game()
  player.draw("BC")
  player.tab.click("Hint")
  expect player.hears() == "B didn't come before C."
  player.tab.click("Undo")
  expect player.tab.is_visible("Hint") and player.tab.is_visible("Who came first?")
}

test "a step's hint goes away once a mistake has been made" {
  player = open_game()
  player.tab.click("Hint")
  player.draw("BC")
  expect player.tab.is_visible("Hint") and player.outlined(amber) == ""
}

test "a hint stays up until all of its arrows have been drawn by hand" {
  player = open_game()
  player.tab.click("Hint")
  player.click("E")
  expect player.painted_arrows(color: amber) == "FG HG"
  player.draw("FG")
  expect player.painted_arrows(color: amber) == "HG"
  player.draw("HG")

  // The deck takes this long to brighten again.
  wait(300ms)
  expect player.tab.is_visible("Hint") and player.painted_arrows() == "FG HG"
  expect player.standing() == "Help so far: 1 hint"
}

test "a move that a hint didn't suggest puts it away, whether it's right or wrong" {
  set_time_limit(120s)
  player = open_game()
  for chain in ["DA", "BC", "DFG"] {
    player.tab.click("Hint")
    player.draw(chain)
    expect player.tab.is_visible("Hint") and player.outlined(amber) == ""
    player.tab.click("Clear")
  }

  expect player.standing() == "Help so far: 3 hints"
}

test "a hint that a backward arrow put away doesn't come back when the arrow is turned round" {
  set_time_limit(120s)
  player = open_game()
  player.tab.click("Hint")
  player.click("FG")
  expect player.tab.is_visible("Do it for me") and player.painted_arrows(color: amber) == "HG"
  player.click("GH")
  expect player.tab.is_visible("Hint") and player.saved_notes().arrows == arrows("FGH")
  player.click("GH")
  expect player.tab.is_visible("Hint") and player.saved_notes().arrows == arrows("FG HG")
  expect player.standing() == "Help so far: 1 hint"
}

test "a hint's words keep up with a cross that it suggested, and Undo puts it away for good" {
  set_time_limit(120s)
  player = open_game(hotel: :resort)
  help = "Help so far: 16 hints"
  for _ in 0..31 { player.tab.press("h") }

  expect player.hears() == "Q found 3 towels, but in wave 1, 2 or 3 it would have found at most 2."
  expect player.standing() == help
  player.click("Q")
  player.tab.click("Cross out wave 3")
  expect player.hears() == "Q found 3 towels, but in wave 1 or 2 it would have found at most 2."
  expect player.standing() == help
  for control in ["Undo", "Redo"] {
    player.tab.click(control)
    expect player.tab.is_visible("Hint") and player.standing() == help
  }
}
