// Where the desk's buttons are, on screens of many sizes.
import test_tabs { BoundingBox, css, wait }
import ./deck { letter }
import ./playing { Player, open_game, touch_screen }

with test_tabs

// On a narrow screen, this scrolls the page to bring the lounger out from behind the desk.
fn bring_out(player: Player, lounger: Str) {
  y = player.tab.bounding_box(css("canvas")).y + player.pixel(lounger).y
  player.tab.point_at(css(".page"), 4.0, 4.0 - player.tab.bounding_box(css(".page")).y)
  player.tab.scroll_by(css(".page"), 0.0, y - 70.0)
}

// Scrolls the desk a little at a time, until the control is wholly above Hint and Check.
fn scroll_to(player: Player, control: Str) {
  for _ in 0..20 {
    box = player.tab.bounding_box(control)
    if box.y + box.height <= player.tab.bounding_box(css(".pinned")).y { return }
    player.tab.scroll_by("Hint", 0.0, 20.0)
  }

  panic("scrolling doesn't reach {control}")
}

test "on a phone held sideways, Hint, Check and its message are in view, and the rest scrolls" {
  set_time_limit(120s)
  (width, height) = each((844, 390), (932, 430), (740, 360), (667, 375))
  player = open_game(screen: touch_screen(width, height))
  bring_out(player, "A")
  player.draw("AB")
  for control in ["Hint", "Check"] { expect player.is_on_screen(control) }

  player.tap_at(player.middle("Check"))
  expect player.checked() == "Nothing wrong so far."
  expect player.is_on_screen(css(".checked"))
  player.press_all("n n")
  for control in ["Came in wave 3", "Cross out wave 3", "B ? C"] {
    scroll_to(player, control)
    player.tap_at(player.middle(control))
  }

  expect player.saved_notes().arrows.size == 2 and player.saved_notes().crosses.size == 3
  for control in ["Undo", "Clear"] {
    player.tab.scroll_by("Hint", 0.0, 1000.0)
    player.tap_at(player.middle(control))
  }

  expect player.saved_notes().is_empty()
}

// Phones both ways up, with and without the browser's bars, either side of the width at which the
// layout changes, and larger screens.
const sizes: List<(Int, Int)> = [
  (320, 480), (320, 568), (360, 560), (375, 553), (390, 844), (480, 320), (568, 320), (667, 375),
  (760, 300), (761, 300), (800, 280), (844, 390), (932, 430), (768, 1024), (1024, 600), (1280, 800),
]

// Each of these goes on from the last. Between them, they leave the desk with a hint, a warning,
// Check's message or none, both with and without a lounger's controls.
const keystrokes: List<Text> = [
  "escape", "h", "n", "escape n x 3", "c", "1", "c", "h", "escape", "c", "ctrl+z", "c", "ctrl+z",
]

// Looks at the desk in each of those states, scrolled to each end.
fn in_every_state(player: Player, look: fn()) {
  for keys in keystrokes {
    player.press_all(keys)
    look()
    for distance in [2000.0, -2000.0] {
      player.tab.scroll_by(css(".helping"), 0.0, distance)
      look()
    }
  }
}

test "on any screen, Hint, Check and its message are in view, whatever else is on the desk" {
  set_time_limit(120s)
  (width, height) = sizes[each(0..sizes.size)]
  player = open_game(screen: touch_screen(width, height))
  in_every_state(player, () => {
    for part in [".helping", ".checked p"].filter(it => player.tab.count(css(it)) > 0) {
      expect player.is_on_screen(css(part))
    }
  })
}

test "on a short phone, two taps on Undo's spot undo twice, and two on Redo's redo twice" {
  set_time_limit(120s)
  (width, height) = each((375, 553), (360, 560), (320, 568))
  player = open_game(screen: touch_screen(width, height))
  bring_out(player, "A")
  for (lounger, waves) in [("A", "2"), ("B", "2 3")] {
    player.click(lounger)
    for wave in waves.words() {
      wait(1s)
      player.tab.tap("Came in wave {wave}")
    }
  }

  for (control, crossed, left) in [("Undo", "A1 A3", "1, 2 or 3"), ("Redo", "A1 A3 B1 B2", "3")] {
    spot = player.middle(control)
    for _ in 0..2 {
      player.tap_at(spot)
      wait(1s)
    }

    expect player.standing() == ""
    expect player.saved_notes().crosses.map(it => "{letter(it.lounger)}{it.wave}").join(" ")
      == crossed
    expect player.tab.texts(css(".inspector p")) == ["Lounger B · wave {left}"]
  }
}

fn are_level(boxes: [BoundingBox], others: [BoundingBox]) -> Bool {
  boxes.size == others.size
    and boxes.all(
      box => others.any(
        it => it.x == box.x and it.width == box.width and (it.y - box.y).abs() < 1.0
      )
    )
}

test "on any screen, no button from Hint to Clear moves, whatever comes or goes on the desk" {
  set_time_limit(120s)
  (width, height) = sizes[each(0..sizes.size)]
  player = open_game(screen: touch_screen(width, height))
  buttons = css(".counter .buttons button")
  first = player.tab.bounding_boxes(buttons)
  in_every_state(player, () => expect are_level(player.tab.bounding_boxes(buttons), first))
  for control in ["Undo", "Redo", "Clear"] { expect player.is_on_screen(control) }

  player.pick_all("2 3 1 1 2 2 3 1 3")
  expect player.tab.is_visible("Case closed!")
  expect are_level(player.tab.bounding_boxes(buttons)[2..], first[3..])
}

test "where there's room, a lounger's controls stay put as they bring a warning or end a check" {
  set_time_limit(120s)
  (width, height) = each((360, 740), (390, 844), (1280, 800))
  player = open_game(screen: touch_screen(width, height))
  player.press_all("n x 3 c")
  expect player.checked() == "Nothing wrong so far."
  first = player.tab.bounding_boxes(css(".inspector button"))
  for (control, warnings) in [("Cross out wave 2", 1), ("Cross out wave 2", 0)] {
    player.tab.tap(control)
    expect player.checked() == "" and player.tab.count(css(".attendant.alarm")) == warnings
    expect are_level(player.tab.bounding_boxes(css(".inspector button")), first)
  }
}
