// The page's layout on phones and other screens: first the desk, then the deck and the casebook.
import test_tabs { BoundingBox, css, wait }
import ./deck { letter }
import ./layout { lounger_height }
import ./playing { Player, Screen, morning_tile, motel_logbook, open_game, touch_screen }
import ./point { Point }

with test_tabs

// On a narrow screen, this scrolls the page to bring the lounger out from behind the desk.
fn bring_out(player: Player, lounger: Str) {
  y = player.tab.bounding_box(css("canvas")).y + player.pixel(lounger).y
  player.tab.point_at(css(".page"), 4.0, 4.0 - player.tab.bounding_box(css(".page")).y)
  player.tab.scroll_by(css(".page"), 0.0, y - 70.0)
}

// Scrolls the desk a little at a time, until the control is wholly above Hint and Check.
fn scroll_to(player: Player, control: Str) {
  for _ in 0..20 {
    box = player.tab.bounding_box(control)
    if box.y + box.height <= player.tab.bounding_box(css(".pinned")).y { return }
    player.tab.scroll_by("Hint", 0.0, 20.0)
  }

  panic("scrolling doesn't reach {control}")
}

test "on a phone held sideways, Hint, Check and its message are in view, and the rest scrolls" {
  set_time_limit(120s)
  (width, height) = each((844, 390), (932, 430), (740, 360), (667, 375))
  player = open_game(screen: touch_screen(width, height))
  bring_out(player, "A")
  player.draw("AB")
  for control in ["Hint", "Check"] { expect player.is_on_screen(control) }

  player.tap_at(player.middle("Check"))
  expect player.checked() == "Nothing wrong so far."
  expect player.is_on_screen(css(".checked"))
  player.press_all("n n")
  for control in ["Came in wave 3", "Cross out wave 3", "B ? C"] {
    scroll_to(player, control)
    player.tap_at(player.middle(control))
  }

  expect player.saved_notes().arrows.size == 2 and player.saved_notes().crosses.size == 3
  for control in ["Undo", "Clear"] {
    player.tab.scroll_by("Hint", 0.0, 1000.0)
    player.tap_at(player.middle(control))
  }

  expect player.saved_notes().is_empty()
}

// Phones both ways up, with and without the browser's bars, either side of the width at which the
// layout changes, and larger screens.
const sizes: List<(Int, Int)> = [
  (320, 480), (320, 568), (360, 560), (375, 553), (390, 844), (480, 320), (568, 320), (667, 375),
  (760, 300), (761, 300), (800, 280), (844, 390), (932, 430), (768, 1024), (1024, 600), (1280, 800),
]

// Each of these goes on from the last. Between them, they leave the desk with a hint, a warning,
// Check's message or none, both with and without a lounger's controls.
const keystrokes: List<Text> = [
  "escape", "h", "n", "escape n x 3", "c", "1", "c", "h", "escape", "c", "ctrl+z", "c", "ctrl+z",
]

// Looks at the desk in each of those states, scrolled to each end.
fn in_every_state(player: Player, look: fn()) {
  for keys in keystrokes {
    player.press_all(keys)
    look()
    for distance in [2000.0, -2000.0] {
      player.tab.scroll_by(css(".helping"), 0.0, distance)
      look()
    }
  }
}

test "on any screen, Hint, Check and its message are in view, whatever else is on the desk" {
  set_time_limit(120s)
  (width, height) = sizes[each(0..sizes.size)]
  player = open_game(screen: touch_screen(width, height))
  in_every_state(player, () => {
    for part in [".helping", ".checked p"].filter(it => player.tab.count(css(it)) > 0) {
      expect player.is_on_screen(css(part))
    }
  })
}

test "on a short phone, two taps on Undo's spot undo twice, and two on Redo's redo twice" {
  set_time_limit(120s)
  (width, height) = each((375, 553), (360, 560), (320, 568))
  player = open_game(screen: touch_screen(width, height))
  bring_out(player, "A")
  for (lounger, waves) in [("A", "2"), ("B", "2 3")] {
    player.click(lounger)
    for wave in waves.words() {
      wait(1s)
      player.tab.tap("Came in wave {wave}")
    }
  }

  for (control, crossed, left) in [("Undo", "A1 A3", "1, 2 or 3"), ("Redo", "A1 A3 B1 B2", "3")] {
    spot = player.middle(control)
    for _ in 0..2 {
      player.tap_at(spot)
      wait(1s)
    }

    expect player.standing() == ""
    expect player.saved_notes().crosses.map(it => "{letter(it.lounger)}{it.wave}").join(" ")
      == crossed
    expect player.tab.texts(css(".inspector p")) == ["Lounger B · wave {left}"]
  }
}

fn are_level(boxes: [BoundingBox], others: [BoundingBox]) -> Bool {
  boxes.size == others.size
    and boxes.all(
      box => others.any(
        it => it.x == box.x and it.width == box.width and (it.y - box.y).abs() < 1.0
      )
    )
}

test "on any screen, no button from Hint to Clear moves, whatever comes or goes on the desk" {
  set_time_limit(120s)
  (width, height) = sizes[each(0..sizes.size)]
  player = open_game(screen: touch_screen(width, height))
  buttons = css(".counter .buttons button")
  first = player.tab.bounding_boxes(buttons)
  in_every_state(player, () => expect are_level(player.tab.bounding_boxes(buttons), first))
  for control in ["Undo", "Redo", "Clear"] { expect player.is_on_screen(control) }

  player.pick_all("2 3 1 1 2 2 3 1 3")
  expect player.tab.is_visible("Case closed!")
  expect are_level(player.tab.bounding_boxes(buttons)[2..], first[3..])
}

test "where there's room, a lounger's controls stay put as they bring a warning or end a check" {
  set_time_limit(120s)
  (width, height) = each((360, 740), (390, 844), (1280, 800))
  player = open_game(screen: touch_screen(width, height))
  player.press_all("n x 3 c")
  expect player.checked() == "Nothing wrong so far."
  first = player.tab.bounding_boxes(css(".inspector button"))
  for (control, warnings) in [("Cross out wave 2", 1), ("Cross out wave 2", 0)] {
    player.tab.tap(control)
    expect player.checked() == "" and player.tab.count(css(".attendant.alarm")) == warnings
    expect are_level(player.tab.bounding_boxes(css(".inspector button")), first)
  }
}

test "Check's message lifts a lounger's controls, which only drop when the selection changes" {
  set_time_limit(120s)
  player = open_game(screen: touch_screen(390, 844))
  tab = player.tab
  player.click("A")
  tab.tap("Cross out wave 3")
  before = tab.bounding_boxes(css(".cross"))
  tab.press("c")
  lifted = tab.bounding_boxes(css(".cross"))
  expect player.checked() == "Nothing wrong so far." and lifted[0].y < before[0].y - 20.0
  tab.tap("Cross out wave 3")
  expect player.checked() == "" and are_level(tab.bounding_boxes(css(".cross")), lifted)
  tab.press("n")
  expect tab.texts(css(".inspector strong")) == ["Lounger B"]
  expect are_level(tab.bounding_boxes(css(".cross")), before)
}

test "on a small phone, Check and its message can both be seen, however full the desk is" {
  set_time_limit(120s)
  height = each(480, 568, 740)
  screen = Screen { width: 320, height, frame_rate: 5, has_touch: true }
  player = open_game(hotel: :villa, screen: screen)
  tab = player.tab
  player.press_all("n x 3 n x 2 n x 1 n x 1")
  tab.tap("Check")
  expect player.checked() == "3 of your notes are wrong."
  expect player.is_on_screen("Check") and player.is_on_screen(css(".checked"))
  expect tab.bounding_box("Check").width >= 44.0 and tab.bounding_box("Check").height >= 44.0

  // A warning and a lounger's controls fill the room above the buttons.
  player.press_all("1 p 1 c")
  expect tab.count(css(".attendant.alarm")) == 1
    and player.checked() == "3 of your notes are wrong."
  expect player.is_on_screen("Check") and player.is_on_screen(css(".checked"))
  for key in ["c", "h"] {
    tab.press(key)
    for part in ["html", ".counter", ".helping button"] {
      expect not tab.overflows_horizontally(css(part))
    }
  }
}

test "on a phone, the deck stays put as help and a result come" {
  player = open_game()
  player.tab.resize(360, 1200)
  before = player.tab.bounding_box(css("canvas"))
  player.tab.click("Hint")
  expect player.tab.bounding_box(css("canvas")) == before
  player.pick_all("2 3 1 1 2 2 3 1 3")
  expect player.standing() == "Solved with 1 hint"
  expect player.tab.bounding_box(css("canvas")) == before
}

const phone = touch_screen(360, 740, frame_rate: 10)

// Gives how far the page scrolled.
fn swipe(player: Player, from: Point, to: Point) -> F64 {
  player.tab.finger_down(css("canvas"), from.x, from.y)
  start = player.tab.bounding_box(css("canvas")).y
  player.tab.finger_move(css("canvas"), to.x, to.y)
  player.tab.finger_up()
  start - player.tab.bounding_box(css("canvas")).y
}

test "on a phone, a finger draws from a lounger and scrolls from the pool" {
  player = open_game(hotel: :palace, screen: phone)
  expect not player.tab.overflows_horizontally(css("html"))
  expect swipe(player, player.pixel("B"), player.pixel("A")) == 0.0
  pool = player.layout.to_pixels(player.layout.center(player.deck.water[0])) - Point(0.0, 20.0)
  expect swipe(player, pool, pool - Point(0.0, 60.0)) > 0.0
  player.click("A")
  expect player.tab.texts(css(".links button")) == ["B → A", "A ? F", "A ? G"]
}

test "on a phone, each hint's lounger is brought out from behind the buttons" {
  set_time_limit(120s)
  player = open_game(hotel: :palace, screen: phone)
  for _ in 0..8 {
    player.tab.click("Hint")
    wait(200ms)
    y = player.tab.bounding_box(css("canvas")).y + player.pixel(player.hears()[..1]).y
    expect 0.0 < y < player.tab.bounding_box(css(".counter")).y
    player.tab.click("Do it for me")
  }
}

// Whether these loungers are all in the room above the buttons, from top to bottom.
fn are_in_view(player: Player, letters: Str) -> Bool {
  top = player.tab.bounding_box(css("canvas")).y
  room = player.tab.bounding_box(css(".counter")).y
  reach = lounger_height / 2.0 * player.layout.scale
  letters.words().list().all(name => reach < top + player.pixel(name).y < room - reach)
}

test "on a phone, a hint shows its arrow, and the whole chain if there's room" {
  set_time_limit(120s)
  player = open_game(hotel: :palace, screen: phone)
  for (chain, named) in [("TUVWXYS", "Y S"), ("SYXWVUT", "W V"), ("VWXYS TUV", "U V")] {
    // A taller window keeps the buttons out of the drag's way.
    player.tab.resize(360, 1200)
    player.draw(chain)
    player.tab.resize(360, 740)
    player.tab.click("Hint")
    expect player.badged() == named.words().list().sorted().join("")
    expect are_in_view(player, "T U V W X Y S")
    player.tab.click("Hide the hint")

    // The controls for a selected lounger leave too little room for it all.
    player.tab.press("n")
    player.tab.click("Hint")
    wait(200ms)
    expect are_in_view(player, named) and not are_in_view(player, "T S")
    player.tab.press("escape")
    player.tab.click("Clear")
  }
}

test "on a small phone, even the longest numbers fit, and every morning is big enough to tap" {
  player = open_game(logbook: motel_logbook([(1_000_000, "")]))
  tab = player.tab
  tab.resize(320, 640)
  player.click_all(["Show the answer", "Watch", "Casebook"])
  for part in ["html", ".calendar", ".casebook", ".morning"] {
    expect not tab.overflows_horizontally(css(part))
  }

  expect tab.bounding_boxes(css(".morning"))
    .all(it => it.width >= 44.0 and it.height >= 44.0 and 0.0 <= it.x <= 320.0 - it.width)
  expect tab.texts(morning_tile(1_000_000)) == ["1000000 Begun Here"]
}
