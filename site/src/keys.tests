import test_tabs { BrowserTab, css, wait }
import ./playing { Player, open_motel }

with test_tabs

fn press_all(player: Player, names: Str) {
  for name in names.words() { player.tab.press(name) }
}

fn hold(player: Player, name: Str, repeats: Int) {
  player.tab.key_down(name)
  for _ in 0..repeats { player.tab.key_repeat(name) }

  player.tab.key_up(name)
}

test "keys select loungers, pick and cross out waves, undo and redo" {
  player = open_motel()
  press_all(player, "1 n 2 4 n x 1 p p 3 ctrl+z")
  expect player.painted_waves() == "2 23 123 123 123 123 123 123 123"
  press_all(player, "ctrl+shift+z")
  expect player.painted_waves() == "2 23 123 123 123 123 123 123 3"
}

test "Escape abandons a drag" {
  player = open_motel()
  player.start_drag("ABC")
  press_all(player, "escape")
  player.tab.pointer_up()
  expect player.painted_arrows() == ""
}

test "keys leave the notes alone behind the help, and during the replay" {
  player = open_motel()
  player.tab.click("How to play")
  press_all(player, "h h")
  player.tab.click("To the pool")
  player.tab.click("Show the answer")
  player.tab.click("Watch")
  press_all(player, "h h escape")
  expect player.painted_arrows() == ""
  press_all(player, "h h")
  expect player.painted_arrows() == "FG HG"
}

test "a held H shows one hint, and only the next press follows it" {
  set_time_limit(120s)
  player = open_motel()
  hold(player, "h", 60)
  expect player.tab.count(css(".attendant.hint")) == 1 and player.tab.is_disabled("Clear")
  player.tab.press("h")
  expect player.tab.count(css(".attendant.hint")) == 0 and player.painted_arrows() == "FG HG"
}

test "a held digit picks its wave once, or after X crosses it out once" {
  player = open_motel()
  player.click("A")
  hold(player, "2", 1)
  player.click("B")
  player.tab.press("x")
  hold(player, "1", 1)
  expect player.painted_waves() == "2 23 123 123 123 123 123 123 123"
}

// Presses a key, such as "h" or "ctrl+z", and says whether its repeat then changes what the page
// shows or has saved.
fn acts_again(tab: BrowserTab, chord: Str) -> Bool {
  names = chord.split('+').list()
  for name in names { tab.key_down(name) }

  pressed = (tab.screen(), tab.stored(:local, "logbook"))
  tab.key_repeat(names[names.size - 1])
  repeated = (tab.screen(), tab.stored(:local, "logbook"))
  for name in names.reversed() { tab.key_up(name) }

  repeated != pressed
}

test "of all the shortcuts, just N, P, Undo and Redo act again while they're held" {
  set_time_limit(120s)
  player = open_motel()
  player.tab.resize(800, 400)
  press_all(player, "n 2 n 3")
  var repeating = List<Text>()
  for shortcut in commands(3) {
    player.tab.press("n")
    for chord in shortcut.keys.replace("mod", "ctrl").words() {
      if acts_again(player.tab, chord) { repeating.push(shortcut.keys) }
    }
  }

  expect repeating == ["n", "p", "mod+z", "mod+shift+z"]
}

test "X waits a minute for its digit, but not past another key" {
  set_time_limit(120s)
  player = open_motel()
  player.click("A")
  player.tab.press("x")
  player.tab.set_frame_rate(1)
  wait(1m)
  player.tab.set_frame_rate(10)
  player.tab.press("3")
  wait(1s)
  expect player.painted_waves() == "12 123 123 123 123 123 123 123 123"
  press_all(player, "x n 1")
  expect player.tab.texts(css(".inspector p")) == ["Lounger B · wave 1"]
  expect player.painted_waves() == "12 1 123 123 123 123 123 123 123"
}
