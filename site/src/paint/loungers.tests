import test_tabs { wait }
import ../lettering { clues_on, labels_on, letters_on, sharp_screen, read_before }
import ../playing { open_game }

with test_tabs

test "the largest deck's loungers are lettered in reading order, from A to M" {
  set_time_limit(120s)
  player = open_game(hotel: :palace, screen: sharp_screen)
  player.click_all(["The morning after", "The morning after"])
  expect letters_on(player.at(3), "ABCDEFGHIJKLM") == "ABCDEFGHIJKLM"
}

test "the largest deck's loungers are lettered in reading order, from N to Z" {
  set_time_limit(120s)
  player = open_game(hotel: :palace, screen: sharp_screen)
  player.click_all(["The morning after", "The morning after"])
  expect letters_on(player.at(3), "NOPQRSTUVWXYZ") == "NOPQRSTUVWXYZ"
}

test "a chain that's too long is labeled in its own order, up to the wave that doesn't exist" {
  set_time_limit(120s)
  player = open_game(hotel: :palace, screen: sharp_screen)
  player.draw("IHDCBAF")
  expect labels_on(player, "IHDCBAF", 13.5) == "1 2 3 4 5 6 7?"
}

test "the labels are the same under a hint, and the chain's letters still show" {
  set_time_limit(120s)
  player = open_game(screen: sharp_screen)
  player.draw("DABC")
  player.tab.click("Hint")
  expect labels_on(player, "DABC", 13.5) == "1 2 3 4?" and letters_on(player, "DABC") == "DABC"
}

test "each chip has its wave's number" {
  set_time_limit(120s)
  player = open_game(hotel: :palace, screen: sharp_screen)
  wait(500ms)
  chips = [1, 2, 3, 4, 5, 6].map(
    wave => read_before(
      player,
      player.center(0) + chip_center(wave, 6) + Point(6.0, 0.0),
      13.0,
      :digits,
    )
  )
  expect chips.join("") == "123456"
}

test "a settled towel says which wave it came in" {
  set_time_limit(120s)
  player = open_game(hotel: :palace, screen: sharp_screen)
  player.draw("FABCDE")
  expect labels_on(player, "FABCDE", 15.0) == "1 2 3 4 5 6"
}

// Morning 1's clues are pinned in morning.tests.
test "larger clues are painted as they are" {
  set_time_limit(120s)
  expect clues_on(open_game(hotel: :palace, screen: sharp_screen), "BDEMHG") == "012345"
}
