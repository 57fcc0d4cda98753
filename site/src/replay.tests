import test_tabs { css, wait }
import ./deck { letter }
import ./lettering { clues_on, labels_on, letters_on, sharp_screen }
import ./paint/loungers { wave_color }
import ./playing { Player, open_game, touch_screen }
import ./point { Point }

with test_tabs

test "the replay is dark, lists the waves as they come, and ends on the answer in daylight" {
  player = open_game()
  player.watch_answer()
  wait(1s)
  expect player.color_at(Point {}).r < 60
  expect player.tab.texts(css(".report li"))
    == ["Wave 1 C, D and H", "Wave 2 still in bed", "Wave 3 still in bed"]
  player.tab.set_frame_rate(4)
  wait(15s)
  expect player.tab.texts(css(".report li"))
    == ["Wave 1 C, D and H", "Wave 2 A, E and F", "Wave 3 B, G and I"]
  expect player.painted_waves() == "2 3 1 1 2 2 3 1 3"
  expect player.painted_arrows(color: wave_color(1)) == "CB CE DA DF HE HG HI"
  expect player.painted_arrows(color: wave_color(2)) == "AB EI FG"
  expect player.tab.is_visible("6:30 am") and player.tab.is_visible("Play")
}

test "partway through the night, only the earlier waves' towels are down" {
  player = open_game()
  player.watch_answer()
  player.tab.type("Time of night", "4400")
  wait(2s)

  // Even in the dark, the first wave's towel is far bluer than bare wood.
  laid = [0, 1, 2, 3, 4, 5, 6, 7, 8].filter(
    it => player.color_at(player.center(it) + Point(0.0, 12.0)).b > 100
  )
  expect laid == [2, 3, 7]
  expect player.tab.is_visible("4:46 am")
}

test "at the end of each wave's turn, just its towels and the earlier ones are down" {
  player = open_game()
  player.watch_answer()
  for (time, expected) in [(799, ""), (4499, "CDH"), (8199, "ACDEFH"), (11_899, "ABCDEFGHI")] {
    player.tab.type("Time of night", "{time}")
    wait(200ms)

    // In any of the night's lights, these waves' towels have over twice as much blue as green.
    laid = [0, 1, 2, 3, 4, 5, 6, 7, 8].filter(it => {
      color = player.color_at(player.center(it) + Point(0.0, 12.0))
      color.b > 2 * color.g
    })

    expect laid.map(letter).join("") == expected
  }
}

test "the replay ends with each lounger's own letter, clue and wave written on it" {
  set_time_limit(120s)
  player = open_game(screen: sharp_screen)
  player.watch_answer()
  player.tab.type(
    "Time of night",
    player.tab.attribute("Time of night", "max") else panic("no max"),
  )
  expect letters_on(player, "AGH") == "AGH"
  expect clues_on(player, "AGH") == "120" and labels_on(player, "AGH", 15.0) == "2 3 1"
}

test "Pause holds the night still, and Play goes on from there or starts again from the end" {
  player = open_game()
  player.tab.set_frame_rate(4)
  player.watch_answer()
  wait(2s)
  player.tab.click("Pause")
  paused = player.tab.texts(css(".clock"))
  wait(2s)
  expect player.tab.texts(css(".clock")) == paused and paused != ["4:00 am"]
  player.tab.click("Play")
  wait(1s)
  expect player.tab.texts(css(".clock")) > paused
  player.tab.type("Time of night", "14300")
  player.tab.click("Play")
  expect player.tab.is_visible("4:00 am") and player.tab.is_visible("Pause")
}

test "the answer is only shown if it's wanted, and the notes can't be changed meanwhile" {
  player = open_game()
  player.draw("HG")
  player.tab.click("Show the answer")
  player.tab.click("Keep trying")
  expect player.tab.count(css(".report")) == 0
  player.watch_answer()
  player.draw("AB")
  player.click("CE")
  player.tab.click("Back to the puzzle")
  expect player.painted_arrows() == "HG"
}

test "a chain that's too long is left out of the replay, and is back after it" {
  player = open_game()
  player.draw("DABC")
  player.watch_answer()

  // The replay ends in daylight, where a highlight would have its true color.
  player.tab.type(
    "Time of night",
    player.tab.attribute("Time of night", "max") else panic("no max"),
  )
  expect player.painted_waves() == "2 3 1 1 2 2 3 1 3"
  expect player.highlight() == " /  / "
  player.tab.click("Back to the puzzle")
  expect player.highlight() == "ABCD / ABC?D / AB BC DA"
}

const slider = "Time of night"

// Where the slider stands, and what the clock says, as in "2000 4:20 am".
fn moment(player: Player) -> Text {
  "{player.tab.value(slider)} {player.tab.texts(css(".clock"))[0]}"
}

test "the slider's arrow keys move the replay by half a second, and Home and End reach its ends" {
  player = open_game()
  player.watch_answer()
  wait(1s)
  player.tab.press_in(slider, "home")
  expect moment(player) == "0 4:00 am"
  for _ in 0..4 { player.tab.press("right") }

  expect moment(player) == "2000 4:20 am" and player.tab.is_visible("Play")
  player.tab.press("end")
  expect moment(player) == "14300 6:30 am"
  player.tab.press("right")
  expect moment(player) == "14300 6:30 am"
  player.tab.press("left")
  expect moment(player) == "13800 6:24 am"
}

test "from anywhere, each arrow key moves half a second, stops at the ends and pauses" {
  set_time_limit(120s)
  player = open_game()
  player.watch_answer()
  player.tab.click("Pause")
  (key, step) = each(("left", -500), ("down", -500), ("right", 500), ("up", 500))

  // No frame comes between Play and the key, so the replay is still where it was put.
  for start in [0, 123, 7001, 14_299] {
    player.tab.type(slider, "{start}")
    player.tab.click("Play")
    expect player.tab.is_visible("Pause") and player.tab.value(slider) == "{start}"
    player.tab.press_in(slider, key)
    wait(300ms)
    expect player.tab.value(slider) == "{(start + step).clamp(0, 14_300)}"
    expect player.tab.is_visible("Play")
  }
}

test "an arrow key goes on from where the replay has played to, while the slider has the focus" {
  player = open_game()
  player.watch_answer()
  player.tab.press_in(slider, "home")
  expect player.tab.is_visible("Play")
  player.tab.click("Play")
  player.tab.focus(slider)
  wait(3s)
  played = player.tab.value(slider).to_int() else panic("no value")
  player.tab.press("right")
  expect played > 2500 and player.tab.value(slider) == "{played + 500}"
}

test "with reduced motion, the replay waits at its end" {
  player = open_game(hotel: :palace, screen: touch_screen(360, 740))
  player.watch_answer()
  expect player.tab.is_visible("6:30 am") and player.tab.is_visible("Play")
}
