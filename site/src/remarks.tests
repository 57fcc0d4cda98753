import test_tabs
import ./paint/day { tone_color }
import ./playing { Player, open_game }

with test_tabs

const red = tone_color(:alarm)

test "a chain that's too long is highlighted, apart from the other arrows, until it's mended" {
  player = open_game()
  player.draw("HG ABC")

  // So far, this only breaks A's clue.
  expect player.highlight() == "A /  / AB AD"
  player.draw("DA")
  expect player.hears() == "D → A → B → C needs 4 waves, and there were only 3."
  expect player.outlined(red) == "ABCD"
  expect player.painted_arrows(color: red) == "AB BC DA"
  player.click("BC")
  expect player.outlined(red) == ""
  expect player.painted_arrows() == "AB CB DA HG"
}

test "the chain is highlighted while it's still being dragged" {
  player = open_game()
  player.start_drag("FGHI")
  expect player.outlined(red) == "FGHI"
}

test "a loop is highlighted" {
  player = open_game()
  player.draw("EHIE")
  expect player.hears()
    == "E → H → I → E has E arriving before itself. No number of waves is enough."
  expect player.painted_arrows(color: red) == "EH HI IE"
}

test "a broken clue is pointed out, with the arrows that break it" {
  player = open_game()
  player.draw("BA DA")
  expect player.hears() == "A found 1 towel, but you have 2 of its neighbors there before it."
  expect player.outlined(red) == "A" and player.painted_arrows(color: red) == "BA DA"
  player.draw("AB AD")
  expect player.hears() == "A found 1 towel, but now none of its neighbors can have come before it."
  expect player.painted_arrows(color: red) == "AB AD"
}

test "a clue's warning counts a neighbor that a chain puts before it" {
  player = open_game(hotel: :resort)
  player.draw("ABG")
  expect player.hears() == "G found 1 towel, but you have 2 of its neighbors there before it."
  expect player.outlined(red) == "G" and player.painted_arrows(color: red) == "AB BG"
  player.tab.click("Undo")
  player.draw("AGB")
  expect player.tab.is_visible("Who came first?")
  expect player.outlined(red) == "" and player.painted_arrows() == "AG GB"
}

test "a clue's warning counts a neighbor that a chain puts after it" {
  player = open_game(hotel: :resort)
  player.draw("QLM")
  expect player.hears()
    == "Q found 3 towels, but now only 2 of its neighbors can have come before it."
  expect player.outlined(red) == "Q" and player.painted_arrows(color: red) == "LM QL"
}

test "a clue's warning follows a chain of three arrows" {
  player = open_game(hotel: :palace)
  player.draw("DHIE")
  expect player.hears() == "E found 2 towels, but you have 3 of its neighbors there before it."
  expect player.outlined(red) == "E" and player.painted_arrows(color: red) == "DH HI IE"
}

test "neighbors in one wave are pointed out, and so are loungers with none" {
  player = open_game()
  for lounger in ["B", "C"] {
    player.click(lounger)
    player.tab.click("Came in wave 1")
  }

  expect player.hears() == "B and C are both in wave 1, but neighbors never share a wave."
  expect player.outlined(red) == "BC"
  player.draw("AB")
  expect player.hears() == "Your arrows and crosses leave no wave for A and B."
}

const none_before_a = "A found 1 towel, but now none of its neighbors can have come before it."
const two_before_a = "A found 1 towel, but you have 2 of its neighbors there before it."

fn pick(player: Player, lounger: Str, wave: Int) {
  player.tab.press("escape")
  player.click(lounger)
  player.tab.click("Came in wave {wave}")
}

test "nobody comes before a lounger in wave 1" {
  set_time_limit(120s)
  player = open_game()
  player.draw("ABC")
  expect player.hears() == none_before_a and player.highlight() == "A /  / AB AD"
  player.tab.click("Clear")
  pick(player, "A", 1)
  expect player.hears() == none_before_a
  player.tab.click("Clear")
  player.draw("GFD")
  expect player.hears()
    == "G found 2 towels, but now none of its neighbors can have come before it."
  player.tab.click("Clear")
  pick(player, "H", 1)
  expect player.tab.is_visible("Who came first?")
}

test "a neighbor is earlier if its latest wave is the lounger's earliest" {
  set_time_limit(120s)
  player = open_game()
  pick(player, "A", 3)
  expect player.hears() == two_before_a and player.highlight() == "A /  / BA DA"
  player.tab.click("Came in wave 2")
  for lounger in ["B", "D"] {
    expect player.tab.is_visible("Who came first?")
    player.click(lounger)
    player.tab.click("Cross out wave 3")
  }

  expect player.hears() == two_before_a
}

test "two neighbors in one wave are a dead heat, whatever that does to a clue beside them" {
  set_time_limit(120s)
  player = open_game()
  for (a, b, wave) in [("A", "B", 2), ("H", "I", 3)] {
    for lounger in [a, b] { pick(player, lounger, wave) }

    expect player.hears()
      == "{a} and {b} are both in wave {wave}, but neighbors never share a wave."
    player.tab.click("Clear")
  }
}

test "a warning gives way to one that comes ahead of it, and Undo brings it back" {
  set_time_limit(120s)
  player = open_game()
  warnings: List<Text> = [
    "G found 2 towels, but now only 1 of its neighbors can have come before it.",
    none_before_a,
    "H and I are both in wave 3, but neighbors never share a wave.",
    "Your arrows and crosses leave no wave for A and B.",
  ]
  for turn, (lounger, wave) in [("H", 3), ("A", 1), ("I", 3)] {
    pick(player, lounger, wave)
    expect player.hears() == warnings[turn]
  }

  player.draw("BA")
  expect player.hears() == warnings[3]
  player.draw("CBAD")
  expect player.hears() == "C → B → A → D needs 4 waves, and there were only 3."
  for warning in warnings.reversed() {
    player.tab.click("Undo")
    expect player.hears() == warning
  }
}
