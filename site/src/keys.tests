import test_tabs { BrowserTab, css, wait }
import ./playing { Player, open_game }

with test_tabs

fn hold(player: Player, name: Str, repeats: Int) {
  player.tab.key_down(name)
  for _ in 0..repeats { player.tab.key_repeat(name) }

  player.tab.key_up(name)
}

test "keys select loungers, pick and cross out waves, undo and redo" {
  player = open_game()
  player.press_all("1 n 2 4 n x 1 p p 3 ctrl+z")
  expect player.painted_waves() == "2 23 123 123 123 123 123 123 123"
  player.press_all("ctrl+shift+z")
  expect player.painted_waves() == "2 23 123 123 123 123 123 123 3"
}

test "Escape abandons a drag" {
  player = open_game()
  player.start_drag("ABC")
  player.press_all("escape")
  player.tab.pointer_up()
  expect player.painted_arrows() == ""
}

test "keys leave the notes alone behind the help, and during the replay" {
  player = open_game()
  player.tab.click("How to play")
  player.press_all("h h")
  player.tab.click("To the pool")
  player.watch_answer()
  player.press_all("h h escape")
  expect player.painted_arrows() == ""
  player.press_all("h h")
  expect player.painted_arrows() == "FG HG"
}

test "a held H shows one hint, and only the next press follows it" {
  set_time_limit(120s)
  player = open_game()
  hold(player, "h", 60)
  expect player.tab.count(css(".attendant.hint")) == 1 and player.tab.is_disabled("Clear")
  player.tab.press("h")
  expect player.tab.count(css(".attendant.hint")) == 0 and player.painted_arrows() == "FG HG"
}

test "a held digit picks its wave once, or after X crosses it out once" {
  player = open_game()
  player.click("A")
  hold(player, "2", 1)
  player.click("B")
  player.tab.press("x")
  hold(player, "1", 1)
  expect player.painted_waves() == "2 23 123 123 123 123 123 123 123"
}

// Presses a key, such as "h" or "ctrl+z", and says whether its repeat then changes what the page
// shows or has saved.
fn acts_again(tab: BrowserTab, chord: Str) -> Bool {
  names = chord.split('+').list()
  for name in names { tab.key_down(name) }

  pressed = (tab.screen(), tab.stored(:local, "logbook"))
  tab.key_repeat(names[names.size - 1])
  repeated = (tab.screen(), tab.stored(:local, "logbook"))
  for name in names.reversed() { tab.key_up(name) }

  repeated != pressed
}

test "of all the shortcuts, just N, P, Undo and Redo act again while they're held" {
  set_time_limit(120s)
  player = open_game()
  player.tab.resize(800, 400)
  player.press_all("n 2 n 3")
  var repeating = List<Text>()
  for shortcut in commands(3) {
    player.tab.press("n")
    for chord in shortcut.keys.replace("mod", "ctrl").words() {
      if acts_again(player.tab, chord) { repeating.push(shortcut.keys) }
    }
  }

  expect repeating == ["n", "p", "mod+z", "mod+shift+z"]
}

test "X waits a minute for its digit, but not past another key" {
  set_time_limit(120s)
  player = open_game()
  player.click("A")
  player.tab.press("x")
  player.tab.set_frame_rate(1)
  wait(1m)
  player.tab.set_frame_rate(10)
  player.tab.press("3")
  wait(1s)
  expect player.painted_waves() == "12 123 123 123 123 123 123 123 123"
  player.press_all("x n 1")
  expect player.tab.texts(css(".inspector p")) == ["Lounger B · wave 1"]
  expect player.painted_waves() == "12 1 123 123 123 123 123 123 123"
}

// What a player may do between X and a digit. Each leaves A selected.
type Interlude =
  | keys(Text)
  | clicks(Text)
  | think
  | draw
  | other_morning
  | other_hotel
  | dialog(opener: Text, closer: Text)
  | keys_in_dialog(opener: Text, keys: Text)
  | keys_in_replay(Text)

fn play(interlude: Interlude, player: Player) {
  tab = player.tab
  match interlude {
    :keys(names) => player.press_all(names)
    :clicks(names) => for name in names.words() { player.click(name) }
    :think => {
      tab.hide()
      wait(24h)
      tab.show()
    }
    :draw => player.draw("HG")
    :other_morning => {
      player.click_all(["The morning after", "The morning before"])
      player.click("A")
    }
    :other_hotel => {
      player.click_all(["Villa 4 waves", "Motel 3 waves"])
      player.click("A")
    }
    :dialog(opener, closer) => player.click_all([opener, closer])
    :keys_in_dialog(opener, names) => {
      tab.click(opener)
      player.press_all(names)
    }
    :keys_in_replay(names) => {
      player.watch_answer()
      player.press_all(names)
      tab.click("Back to the puzzle")
    }
  }
}

const waiting = "X is waiting for a wave's digit"

// Presses 3 on A, and then takes that back. It has to do what the Cross out buttons said it would.
fn is_waiting(player: Player) -> Bool {
  is_shown = player.tab.is_visible(waiting)
  player.tab.press("3")
  expect not player.tab.is_visible(waiting)
  summary = player.tab.texts(css(".inspector p"))[0]
  player.tab.press("ctrl+z")
  expect summary == "Lounger A · found 1 towel · " + if is_shown { "wave 1 or 2" } else { "wave 3" }
  is_shown
}

fn waits_through(interlude: Interlude, player: Player) -> Bool {
  player.press_all("escape n x")
  play(interlude, player)
  is_waiting(player)
}

test "X's wait outlasts time, modifiers, another X, and whatever takes no key" {
  set_time_limit(300s)
  player = open_game()
  interludes: List<Interlude> = [
    :think,
    :keys("x"),
    :keys("x x"),
    :keys("shift"),
    :keys("ctrl alt meta"),
    :draw,
    :dialog("How to play", "To the pool"),
    :dialog("Show the answer", "Keep trying"),
    :dialog("Casebook", "Morning 1, Begun"),
    :keys_in_replay("shift x"),
  ]
  expect interludes.filter(it => not waits_through(it, player)) == []
}

test "X's wait ends at any other key, and with the selection or the puzzle" {
  set_time_limit(300s)
  player = open_game()
  interludes: List<Interlude> = [
    :keys("q"),
    :keys("4"),
    :keys("left"),
    :keys("tab"),
    :keys("Insert"),
    :keys("ctrl+x"),
    :keys("h"),
    :keys("c"),
    :keys("ctrl+z"),
    :keys("1 ctrl+z"),
    :keys("n p"),
    :clicks("B A"),
    :clicks("A A"),
    :other_morning,
    :other_hotel,
    :keys_in_dialog("How to play", "escape"),
    :keys_in_dialog("Show the answer", "escape"),
    :keys_in_dialog("Casebook", "escape"),
    :keys_in_replay("1"),
  ]
  expect interludes.filter(it => waits_through(it, player)) == []
}

test "X does nothing with no lounger selected, and doesn't wait again for being held" {
  player = open_game()
  player.tab.press("x")
  player.click("A")
  expect not is_waiting(player)
  player.tab.key_down("x")
  player.tab.key_repeat("x")
  expect is_waiting(player)
  player.tab.key_repeat("x")
  expect not is_waiting(player)
}

test "the key that ends X's wait does its usual job, and a digit can restore its wave" {
  player = open_game()
  player.press_all("n x 3 x 2 x 3 x 1 x ctrl+z x h")
  expect player.tab.texts(css(".inspector p")) == ["Lounger A · found 1 towel · wave 1 or 3"]
  expect player.tab.is_visible("Do it for me")
}
