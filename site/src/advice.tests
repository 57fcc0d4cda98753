import random
import test_tabs
import ./hints { choose_hint }
import ./hotels { Hotel }
import ./morning { Morning }
import ./notes { Cross }
import ./paint/day { tone_color }
import ./playing { open_game }
import ./samples { arrows, diamond }

const amber = tone_color(:hint)

fn say(reason: Reason, puzzle: Puzzle, notes: Notes) -> Text {
  conclusion = reason.conclusion(puzzle, Outlook.on(puzzle, notes))
  explain_step(puzzle, notes, Step { reason, conclusion }).text
}

test "a hint follows the chain that its arrows make" {
  expect say(:clue_is_met(2), diamond(4, clues: [none, none, 1, none]), Notes {
    arrows: arrows("BAC"),
  })
    == "C found 1 towel, and you know where: on A. So it came before D. "
      + "Then the chain B → A → C → D puts B in wave 1."
}

test "a hint names the chains that it relies on" {
  expect say(:no_room(0, 3), diamond(3), Notes { arrows: arrows("AB CD") })
    == "A came in wave 2 at the latest (A → B), and D in wave 2 at the earliest (C → D). "
      + "They can't share it, so A came first."
}

test "a hint that crosses out waves says how many towels they'd have meant" {
  puzzle = diamond(4, clues: [1, none, none, none])
  expect say(:too_soon(0), puzzle, Notes {})
    == "A found 1 towel, but in wave 1 it would have found none."
  expect say(:too_late(0), puzzle, Notes {})
    == "A found 1 towel, but in wave 4 it would have found at least 3."
}

test "a hint that counts towels lights the neighbors, and nobody else" {
  puzzle = diamond(4, clues: [none, 1, none, none])
  conclusion = Reason.too_soon(1).conclusion(puzzle, Outlook.on(puzzle, Notes {}))
  remark = explain_step(puzzle, Notes {}, Step { reason: :too_soon(1), conclusion })
  expect [0, 1, 2, 3].filter(lounger => remark.lights(lounger)) == [0, 1, 3]
}

test "a hint says who is shut out of a wave" {
  var notes = Notes {}
  notes.pick(1, 2, 3)
  expect say(:wave_is_taken(1), diamond(3), notes)
    == "B came in wave 2, so A and D next to it didn't."
  expect say(:pair(0, 3), diamond(3), Notes { arrows: arrows("AB DB") })
    == "A and D use up waves 1 and 2 between them. That leaves neither for B and C, next to them both."
}

// No two blanks in a sentence get the same value here, so a swap would show.
test "a hint's words put each lounger and number in its place" {
  expect in_words(:clue_is_met(0, 2, [1, 2], [3, 4]))
    == "A found 2 towels, and you know where: on B and C. So it came before D and E."
  expect in_words(:clue_is_met(0, 0, [], [3])) == "A found no towels. So it came before D."
  expect in_words(:clue_needs_all(0, 3, [1, 2, 4], [2]))
    == "A found 3 towels, which can only have been on B, C and E. So it came after C."
  expect in_words(:no_room(0, 3, 4, [0], [1, 2, 3]))
    == "A came in wave 4 at the latest, and D in wave 4 at the earliest (B → C → D). "
      + "They can't share it, so A came first."
  expect in_words(:wave_is_taken(1, 5, [2])) == "B came in wave 5, so C next to it didn't."
  expect in_words(:too_soon(0, 4, [1, 2], 3))
    == "A found 4 towels, but in wave 1 or 2 it would have found at most 3."
  expect in_words(:too_late(0, 2, [5, 6], 3))
    == "A found 2 towels, but in wave 5 or 6 it would have found at least 3."
  expect in_words(:pair(0, 1, 3, 5, [4]))
    == "A and B use up waves 3 and 5 between them. That leaves neither for E, next to them both."
}

test "on any morning, every hint can be put into words, and each chain that it names is lit" (
  hotel: Hotel,
  number: u16,
) {
  set_time_limit(300s)
  morning = Morning(hotel, Int(number) + 1)
  var notes = Notes {}
  while choose_hint(morning, notes) is some(hint) {
    remark = choose_remark(morning.puzzle, notes, hint) else panic("no remark")
    hint.apply(edit notes)
    pieces = remark.text.split_text(" → ").list()
    for i in 1..pieces.size {
      named = arrows(pieces[i - 1][pieces[i - 1].size - 1..] + pieces[i][..1])[0]
      expect notes.arrows.has(named) and remark.evidence.has(named)
    }
  }
}

// An arrow between every two neighbors, pointing either way and drawn in any order. That makes
// many chains that are too long, and loops with chains that lead into them.
fn tangle(puzzle: Puzzle, seed: Int) -> Notes {
  var rng = random.new(seed)
  var scribbles = List<Arrow>()
  for earlier, neighbors in puzzle.deck.neighbors {
    for later in neighbors { scribbles.push(Arrow { earlier, later }) }
  }

  rng.shuffle(edit scribbles)
  var notes = Notes { crosses: [Cross { lounger: rng.below(puzzle.size()), wave: 1 }] }
  for arrow in scribbles { notes.draw(arrow) }

  notes
}

test "in any tangle, a hint keeps the highlight and removes its latest backward arrow" (
  hotel: Hotel,
  number: u16,
) {
  set_time_limit(300s)
  morning = Morning(hotel, Int(number) + 1)
  (puzzle, answer) = (morning.puzzle, morning.answer)
  var notes = tangle(puzzle, number)
  while find_trouble(puzzle, notes) is some(:too_long(_)) {
    warning = choose_remark(puzzle, notes, none) else panic("no warning")
    hint = choose_hint(morning, notes) else panic("no hint")
    remark = choose_remark(puzzle, notes, hint) else panic("no remark")
    expect (remark.loungers, remark.arrows, remark.counts_waves)
      == (warning.loungers, warning.arrows, warning.counts_waves)

    backward = warning.arrows.filter(it => answer[it.earlier] > answer[it.later])
    latest = backward.max_by(it => notes.arrows.find(it) else panic("not drawn"))
      else panic("no backward arrow")
    expect remark.text == "{letter(latest.earlier)} didn't come before {letter(latest.later)}."
    expect remark.culprit == latest and warning.culprit is none

    rest = Notes { ..notes, arrows: notes.arrows.filter(it => it != latest) }
    hint.apply(edit notes)
    expect notes == rest
  }
}

test "a hint is shown on the deck, and changes nothing until it's followed" with test_tabs {
  player = open_game()
  player.tab.click("Hint")
  expect player.hears()
    .starts_with("G found 2 towels, which can only have been on F and H. So it came after F and H.")
  expect player.outlined(amber) == "G" and player.painted_arrows(color: amber) == "FG HG"
  player.tab.click("Hide the hint")
  expect player.outlined(amber) == "" and player.painted_arrows() == ""
  player.tab.click("Hint")
  player.tab.click("Do it for me")
  expect player.painted_arrows() == "FG HG"
}

test "the chain that a hint follows is lit, while the other arrows are dimmed" with test_tabs {
  player = open_game()
  player.draw("DF HE")
  player.tab.click("Hint")
  expect player.hears()
    == "F found 1 towel, and you know where: on D. So it came before G. "
      + "Then the chain D → F → G puts D in wave 1."
  expect player.painted_arrows(color: amber) == "FG" and player.painted_arrows() == "DF"
}

test "a hint points out a wrong cross, and following it brings back that wave alone"
    with test_tabs {
  player = open_game()
  player.click("B")
  player.tab.click("Cross out wave 3")
  player.tab.click("Cross out wave 1")
  player.tab.click("Hint")
  expect player.hears() == "You've crossed out the wave that B really came in."
  expect player.highlight() == "B /  / "
  player.tab.click("Do it for me")
  expect player.painted_waves() == "123 23 123 123 123 123 123 123 123"
}

test "a chain that's too long stays highlighted while a hint names its arrow" with test_tabs {
  set_time_limit(120s)
  player = open_game()
  player.draw("DABC EH")
  before = player.tab.screen()
  player.tab.click("Hint")
  expect player.highlight() == "ABCD / ABC?D / AB BC DA"
  expect player.hears() == "B didn't come before C." and player.badged() == "BC"
  player.tab.click("Hide the hint")
  expect player.highlight() == "ABCD / ABC?D / AB BC DA"
  expect player.hears() == "D → A → B → C needs 4 waves, and there were only 3."
  counted = before.replace("[The morning after]\n", "[The morning after]\nHelp so far: 1 hint\n")
  expect player.tab.screen() == counted and player.badged() == ""
}

test "following a hint on a chain removes that arrow alone" with test_tabs {
  set_time_limit(120s)
  player = open_game()
  player.draw("DABC EH")
  player.tab.click("Hint")
  player.tab.click("Do it for me")

  // The chain no longer hides the clue that E → H breaks.
  expect player.hears() == "H found no towels, but you have 1 of its neighbors there before it."
  expect player.highlight() == "H /  / EH"
  player.tab.click("Hint")
  expect player.hears() == "E didn't come before H."
  player.tab.click("Do it for me")
  expect player.painted_waves() == "2 3 123 1 123 123 123 123 123"
  expect player.painted_arrows() == "AB DA"
}

test "a loop stays highlighted while a hint names its arrow" with test_tabs {
  set_time_limit(120s)
  player = open_game()
  player.draw("EIHE BA")
  player.tab.press("h")
  expect player.highlight() == "EHI /  / EI HE IH"
  expect player.hears() == "I didn't come before H." and player.badged() == "HI"
}

test "of a chain's backward arrows, a hint names the one that was drawn last" with test_tabs {
  set_time_limit(120s)
  player = open_game()
  for (chains, hint) in [
    ("BADF", "A didn't come before D."),
    ("ADF BA", "B didn't come before A."),
  ] {
    player.draw(chains)
    player.tab.click("Hint")
    expect player.highlight() == "ABDF / ABDF? / AD BA DF"
    expect player.hears() == hint
    player.tab.click("Clear")
  }
}

test "the chain stays highlighted through whatever is done while a hint is up" with test_tabs {
  set_time_limit(120s)
  player = open_game()
  chain = "ABCD / ABC?D / AB BC DA"
  player.draw("DABC")
  player.tab.press("h")
  player.click("B")
  expect player.highlight() == chain and player.badged() == "BC"

  // The hint gives way to a drag, and is back if the drag is taken back.
  player.start_drag("FG")
  expect player.highlight() == chain and player.badged() == ""
  player.point_at("F")
  expect player.highlight() == chain and player.badged() == "BC"
  player.tab.pointer_up()

  for keys in ["1", "h ctrl+z", "h escape", "h h ctrl+z"] {
    player.press_all(keys)
    expect player.highlight() == chain and player.badged() == ""
  }
}

test "with no chain that's too long, a hint marks just the latest mistake" with test_tabs {
  player = open_game()
  player.draw("BC EH")
  player.tab.click("Hint")
  expect player.highlight() == " /  / EH" and player.badged() == ""
  expect player.hears() == "E didn't come before H."
}
