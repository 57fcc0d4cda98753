import test_tabs { css }
import ./playing { open_game }

with test_tabs

test "How to play explains Check, what it costs and its key" {
  player = open_game()
  player.tab.click("How to play")
  for words in [
    "how many of your notes are wrong",
    "each check counts as a hint",
    "Check your notes",
  ] {
    expect player.tab.has_text(css(".guide"), words)
  }
}

test "How to play explains the casebook" {
  player = open_game()
  player.tab.click("How to play")
  expect player.tab.texts(css(".guide h3")) == ["Your notes", "The casebook", "Keys"]
}
