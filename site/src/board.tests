import test_tabs { css, wait }
import ./layout { lounger_height }
import ./playing { Player, open_game, touch_screen }

with test_tabs

const phone = touch_screen(360, 740, frame_rate: 10)

// Gives how far the page scrolled.
fn swipe(player: Player, from: Point, to: Point) -> F64 {
  player.tab.finger_down(css("canvas"), from.x, from.y)
  start = player.tab.bounding_box(css("canvas")).y
  player.tab.finger_move(css("canvas"), to.x, to.y)
  player.tab.finger_up()
  start - player.tab.bounding_box(css("canvas")).y
}

test "on a phone, a finger draws from a lounger and scrolls from the pool" {
  player = open_game(hotel: :palace, screen: phone)
  expect not player.tab.overflows_horizontally(css("html"))
  expect swipe(player, player.pixel("B"), player.pixel("A")) == 0.0
  pool = player.layout.to_pixels(player.layout.center(player.deck.water[0])) - Point(0.0, 20.0)
  expect swipe(player, pool, pool - Point(0.0, 60.0)) > 0.0
  player.click("A")
  expect player.tab.texts(css(".links button")) == ["B → A", "A ? F", "A ? G"]
}

test "on a phone, each hint's lounger is brought out from behind the buttons" {
  set_time_limit(120s)
  player = open_game(hotel: :palace, screen: phone)
  for _ in 0..8 {
    player.tab.click("Hint")
    wait(200ms)
    y = player.tab.bounding_box(css("canvas")).y + player.pixel(player.hears()[..1]).y
    expect 0.0 < y < player.tab.bounding_box(css(".counter")).y
    player.tab.click("Do it for me")
  }
}

test "with reduced motion, the replay waits at its end" {
  player = open_game(hotel: :palace, screen: phone)
  player.watch_answer()
  expect player.tab.is_visible("6:30 am") and player.tab.is_visible("Play")
}

// Whether these loungers are all in the room above the buttons, from top to bottom.
fn are_in_view(player: Player, letters: Str) -> Bool {
  top = player.tab.bounding_box(css("canvas")).y
  room = player.tab.bounding_box(css(".counter")).y
  reach = lounger_height / 2.0 * player.layout.scale
  letters.words().list().all(name => reach < top + player.pixel(name).y < room - reach)
}

test "on a phone, a hint shows its arrow, and the whole chain if there's room" {
  set_time_limit(120s)
  player = open_game(hotel: :palace, screen: phone)
  for (chain, named) in [("TUVWXYS", "Y S"), ("SYXWVUT", "W V"), ("VWXYS TUV", "U V")] {
    // A taller window keeps the buttons out of the drag's way.
    player.tab.resize(360, 1200)
    player.draw(chain)
    player.tab.resize(360, 740)
    player.tab.click("Hint")
    expect player.badged() == named.words().list().sorted().join("")
    expect are_in_view(player, "T U V W X Y S")
    player.tab.click("Hide the hint")

    // The controls for a selected lounger leave too little room for it all.
    player.tab.press("n")
    player.tab.click("Hint")
    wait(200ms)
    expect are_in_view(player, named) and not are_in_view(player, "T S")
    player.tab.press("escape")
    player.tab.click("Clear")
  }
}
