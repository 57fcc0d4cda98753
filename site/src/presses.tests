// Double clicks and double taps, on the real page.
import test_tabs { css, wait }
import ./hotels { Hotel }
import ./playing { Player, morning_tile, open_motel, open_touch_screen }
import ./point { Point }

with test_tabs

test "double-clicking a morning in the casebook opens it with its notes as they were" {
  player = open_motel()
  tab = player.tab
  player.click_all(["The morning after", "The morning after"])
  player.at(3).draw("CD")
  player.click_all(["The morning before", "The morning before", "Casebook"])
  tab.double_click(morning_tile(3))
  for _ in 0..2 {
    expect player.at(3).painted_arrows() == "CD"
    expect tab.count(css(".inspector")) == 0 and tab.is_disabled("Undo")
    tab.reload()
  }
}

test "double-tapping a morning in the casebook opens it, and does no more" {
  set_time_limit(180s)
  player = open_touch_screen(390, 844)
  tab = player.tab
  for number in 2..=30 {
    tab.tap("Casebook")
    wait(1s)
    spot = player.middle(morning_tile(number))
    for _ in 0..2 {
      player.tap_at(spot)
      wait(150ms)
    }

    expect player.at(number).standing() == ""
    expect tab.count(css(".inspector")) == 0 and tab.is_disabled("Clear")
    wait(1s)
  }
}

test "double-clicking Keep trying draws nothing, but a double click on a link is two moves" {
  tab = open_motel().tab
  tab.click("Villa 4 waves")
  player = Player(tab, Hotel.villa.deck(1), 4)
  tab.click("Show the answer")
  tab.double_click("Keep trying")
  expect tab.count(css("dialog")) == 0 and player.standing() == ""
  expect player.painted_arrows() == "" and tab.is_disabled("Clear")
  wait(1s)
  player.point_at("AB")
  tab.double_click(css("canvas"))
  expect player.painted_arrows() == "BA"
  tab.click("Undo")
  expect player.painted_arrows() == "AB"
}

test "double-tapping a lounger doesn't press the controls that come up over it" {
  player = open_touch_screen(390, 664)
  player.draw("AB")
  deck = player.tab.bounding_box(css("canvas"))
  for _ in 0..2 {
    player.tap_at(Point(deck.x, deck.y) + player.pixel("G"))
    wait(150ms)
  }

  expect player.tab.texts(css(".inspector p")) == ["Lounger G · found 2 towels · wave 1, 2 or 3"]
}
