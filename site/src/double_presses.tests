// Double clicks and double taps, on the real page.
import random { Rng }
import test_tabs { css, wait }
import ./deck { letter }
import ./playing { Player, Screen, morning_tile, open_game, touch_screen }
import ./point { Point }

with test_tabs

test "double-clicking a morning in the casebook opens it with its notes as they were" {
  set_time_limit(120s)
  player = open_game()
  tab = player.tab
  player.click_all(["The morning after", "The morning after"])
  player.at(3).draw("CD")
  player.click_all(["The morning before", "The morning before", "Casebook"])
  tab.double_click(morning_tile(3))
  for _ in 0..2 {
    expect player.at(3).painted_arrows() == "CD"
    expect tab.count(css(".inspector")) == 0 and tab.is_disabled("Undo")
    tab.reload()
  }
}

test "double-tapping a morning in the casebook opens it, and does no more" {
  set_time_limit(300s)
  player = open_game(screen: touch_screen(390, 844))
  tab = player.tab
  for number in 2..=30 {
    tab.tap("Casebook")
    wait(1s)
    spot = player.middle(morning_tile(number))
    for _ in 0..2 {
      player.tap_at(spot)
      wait(150ms)
    }

    expect player.at(number).standing() == ""
    expect tab.count(css(".inspector")) == 0 and tab.is_disabled("Clear")
    wait(1s)
  }
}

test "double-clicking Keep trying draws nothing, but a double click on a link is two moves" {
  set_time_limit(120s)
  player = open_game(hotel: :villa)
  tab = player.tab
  tab.click("Show the answer")
  tab.double_click("Keep trying")
  expect tab.count(css("dialog")) == 0 and player.standing() == ""
  expect player.painted_arrows() == "" and tab.is_disabled("Clear")
  wait(1s)
  player.point_at("AB")
  tab.double_click(css("canvas"))
  expect player.painted_arrows() == "BA"
  tab.click("Undo")
  expect player.painted_arrows() == "AB"
}

test "double-tapping a lounger doesn't press the controls that come up over it" {
  set_time_limit(120s)
  player = open_game(screen: touch_screen(390, 664))
  player.draw("AB")
  deck = player.tab.bounding_box(css("canvas"))
  for _ in 0..2 {
    player.tap_at(Point(deck.x, deck.y) + player.pixel("G"))
    wait(150ms)
  }

  expect player.tab.texts(css(".inspector p")) == ["Lounger G · found 2 towels · wave 1, 2 or 3"]
}

table Device     | width: Int | height: Int {
  mouse          | 1280       | 800
  upright_phone  | 390        | 664
  sideways_phone | 844        | 390
}

fn open_on(device: Device) -> Player {
  if device == :mouse {
    return open_game(screen: Screen { has_reduced_motion: true })
  }

  open_game(screen: touch_screen(device.width, device.height))
}

fn press(player: Player, device: Device, spot: Point) {
  if device == :mouse { player.click_at(spot) } else { player.tap_at(spot) }
}

// What the page shows and has saved, and what has the focus.
fn state(player: Player) -> (Text, Text?, Text?, List<Text>) {
  tab = player.tab
  (
    tab.screen(),
    tab.stored(:local, "logbook"),
    tab.stored(:unsent, "casebook"),
    tab.texts(css(":focus")),
  )
}

// A second press comes at any speed, and seldom on the very same spot.
fn expect_second_press_is_idle(player: Player, device: Device, spot: Point, edit rng: Rng) {
  before = state(player)
  wait(Duration.from_ms(rng.below(450)))
  press(player, device, spot + Point(rng.float() - 0.5, rng.float() - 0.5) * 20.0)
  expect state(player) == before
}

test "wherever a press closes a dialog, a second one does nothing" {
  set_time_limit(300s)
  device = each(Device.mouse, :upright_phone, :sideways_phone)
  player = open_on(device)
  tab = player.tab
  var rng = random.new(Int(device)), closings = 0
  for opener in ["Casebook", "How to play", "Show the answer"] {
    for turn in 0..12 {
      // A note and a selection put every control to work behind the dialog.
      if tab.is_disabled("Clear") { player.press_all("n x 3") }

      wait(1s)
      tab.press_in(opener, "enter")
      buttons = tab.bounding_boxes(css("dialog button"))
        .map(it => Point(it.x + it.width / 2.0, it.y + it.height / 2.0))
        .filter(it => 12.0 < it.y < F64(device.height - 12))
      anywhere =
        Point(F64(12 + rng.below(device.width - 24)), F64(12 + rng.below(device.height - 24)))
      spot = if turn % 2 == 0 and not buttons.is_empty() {
        buttons[turn / 2 * 5 % buttons.size]
      } else {
        anywhere
      }

      press(player, device, spot)
      if tab.count(css("dialog")) == 0 {
        expect_second_press_is_idle(player, device, spot, edit rng)
        closings += 1
      }

      while not tab.is_visible("Undo") or tab.count(css("dialog")) > 0 { tab.press("escape") }
    }
  }

  expect closings >= 12
}

test "two quick taps on a lounger are two moves, unless the first brings the desk up over it" {
  set_time_limit(120s)
  player = open_game(screen: touch_screen(390, each(664, 740)))
  tab = player.tab
  player.press_all("n x 3 escape")
  var rng = random.new(1), covered = 0, clear = 0
  for lounger in 0..player.deck.size() {
    wait(1s)
    spot = player.pixel(letter(lounger)) + Point(0.0, tab.bounding_box(css("canvas")).y)
    player.tap_at(spot)
    expect tab.count(css(".inspector")) == 1
    if spot.y > tab.bounding_box(css(".counter")).y {
      expect_second_press_is_idle(player, :upright_phone, spot, edit rng)
      tab.press("escape")
      covered += 1
    } else {
      player.tap_at(spot)
      clear += 1
    }

    expect tab.count(css(".inspector")) == 0
  }

  expect covered > 0 and clear > 0
}

test "a second tap doesn't reach the deck that the first one uncovered" {
  set_time_limit(120s)
  player = open_game(screen: touch_screen(390, 664))
  player.pick_all("2 3 1 1 2 2 3 1")
  player.tab.press("n")
  spot = player.middle("Came in wave 3")
  player.tap_at(spot)
  expect player.standing() == "Solved unaided"
  var rng = random.new(1)
  expect_second_press_is_idle(player, :upright_phone, spot, edit rng)
}

test "a press counts if it's elsewhere, or half a second after the one that closed a dialog" {
  set_time_limit(120s)
  device = each(Device.mouse, :sideways_phone)
  player = open_on(device)
  deck = player.tab.bounding_box(css("canvas"))
  (link, other) = (player.pixel("AD"), player.pixel("BC"))
  for (second, delay) in [(other, 0ms), (link, 550ms)] {
    player.tab.press_in("How to play", "enter")
    press(player, device, Point(deck.x, deck.y) + link)
    expect player.tab.count(css("dialog")) == 0
    wait(delay)
    press(player, device, Point(deck.x, deck.y) + second)
    wait(1s)
  }

  expect player.painted_arrows() == "AD BC"
}

test "keys work straight after a double click that closed a dialog" {
  player = open_game()
  tab = player.tab
  tab.click("How to play")
  tab.double_click("To the pool")
  expect tab.count(css("dialog")) == 0
  tab.press("enter")
  expect tab.is_visible("To the pool")
  tab.press("escape")
  expect tab.count(css("dialog")) == 0 and tab.count(css(".inspector")) == 0
  for (key, lounger) in [("p", "A"), ("p", "I"), ("n", "A")] {
    tab.press(key)
    expect tab.texts(css(".inspector strong")) == ["Lounger {lounger}"]
  }
}
