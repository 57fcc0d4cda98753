import json
import test_tabs { css }
import ./casebook { Casebook }
import ./logbook { Case }
import ./playing { Player, first_win, morning_tile, motel_logbook, open_game, second_answer }

with test_tabs

fn page_label(player: Player) -> Text { player.tab.texts(css(".pager p")).join("") }

fn listed(player: Player) -> Text { player.tab.texts(css(".morning strong")).join(" ") }

fn marked(player: Player) -> List<Text> {
  player.tab.texts(css(".morning[aria-current=true] strong"))
}

fn counting(first: Int, last: Int) -> Text {
  List.filled_by(last - first + 1, it => "{first + it}").join(" ")
}

test "it opens on the present morning's page, and leafing through it saves nothing" {
  player = open_game(logbook: motel_logbook([(1, "AB"), (60, "AB")]))
  tab = player.tab
  before = (tab.stored(:local, "logbook"), tab.stored(:unsent, "casebook"))
  tab.click("Casebook")
  expect page_label(player) == "31–60" and listed(player) == counting(31, 60)
  expect marked(player) == ["60"] and tab.is_focused(morning_tile(60))
  tab.click("Next page")
  expect page_label(player) == "61–90" and marked(player) == []
  tab.click("Previous page")
  expect tab.is_focused("Previous page")
  for _ in 0..2 { tab.press("enter") }

  expect listed(player) == counting(1, 30) and player.states([1, 2]) == "Begun / New"
  tab.press("escape")
  expect tab.is_focused("Casebook")
  expect (tab.stored(:local, "logbook"), tab.stored(:unsent, "casebook")) == before
}

test "choosing a morning opens it with its notes, and choosing the present one keeps Undo" {
  player = open_game()
  player.draw("HG")
  player.click_all(["Casebook", "Morning 1, Begun"])
  expect player.tab.count(css("dialog")) == 0 and player.tab.is_enabled("Undo")
  player.click_all(["Casebook", "Morning 17, New"])
  expect player.at(17).tab.is_disabled("Clear") and player.tab.count(css("dialog")) == 0
  player.click_all(["Casebook", "Morning 1, Begun"])
  expect player.at(1).painted_arrows() == "HG"
}

test "results and help outlast their notes" {
  set_time_limit(120s)
  player = open_game()
  tab = player.tab
  player.win_first()
  player.click_all(["The morning after", "Hint", "Hide the hint"])
  player.at(2).draw("AB")
  player.draw_elsewhere(3, 100)
  for number in 101..=102 { player.draw_on_next(number) }

  tab.reload()
  tab.click("Casebook")
  expect page_label(player) == "91–120"
  for _ in 0..3 { tab.click("Previous page") }

  expect player.states([1, 2]) == "Solved unaided / Begun"
  tab.click(morning_tile(2))
  expect player.at(2).tab.is_disabled("Clear")
  player.pick_all(second_answer)
  expect player.standing() == "Solved with 1 hint"
  tab.click("The morning before")
  expect tab.is_disabled("Clear") and player.standing() == "Solved unaided"
}

test "an older save's win is plain Solved, and its unfinished notes can still be won unaided" {
  set_time_limit(120s)
  player = open_game(logbook: motel_logbook([(1, first_win), (2, "AB")], marked: [1]))
  player.tab.click("Casebook")
  expect player.states([1, 2, 3]) == "Solved / Begun / New"
  expect player.tab.is_visible("1 solved, 0 unaided")
  player.click_all(["Morning 1, Solved", "Clear"])
  player.at(1).win_first()
  expect player.standing() == "Solved"
  player.click_all(["The morning after", "Clear"])
  player.pick_all(second_answer)
  expect player.standing() == "Solved unaided"
  expect player.glance() == "2 solved, 1 unaided / Solved"
}

test "it has what another tab saved while this one slept, and keeps up while it's open" {
  player = open_game()
  player.tab.store(:local, "logbook", motel_logbook([(2, "AB")]), is_heard: false)
  player.tab.click("Casebook")
  expect player.states([2, 3]) == "Begun / New"
  player.tab.store(:unsent, "casebook", `{"verdicts":[["motel",[[3,{"hinted":4}]]]]}`)
  expect player.states([2, 3]) == "Begun / Solved with 4 hints"
  expect player.tab.texts(morning_tile(3)) == ["3 Solved with 4 hints"]
  expect player.tab.is_visible("1 solved, 0 unaided")
}

fn go_to(player: Player, typed: Str) {
  player.tab.type("Go to morning", typed)
  player.tab.press_in("Go to morning", "enter")
}

test "Go to morning takes a whole number up to a million, and Only begun finds the way back" {
  set_time_limit(120s)
  player = open_game()
  tab = player.tab
  player.draw("HG")
  player.click("A")
  tab.press("x")
  expect tab.has_text(css(".crossing.awaiting"), "X is waiting")
  tab.press("escape")
  player.click("A")
  tab.click("Casebook")
  for typed in ["", "0", "-3", "2.5", "abc", "1000001"] {
    expect not tab.is_visible("Enter a whole number from 1 to 1,000,000.")
    go_to(player, typed)
    expect tab.is_visible("Enter a whole number from 1 to 1,000,000.")
    tab.type("Go to morning", "3")
  }

  go_to(player, "250")
  player.at(250).draw("AB")
  tab.click("Casebook")
  expect page_label(player) == "241–270" and marked(player) == ["250"]
  tab.click("Only begun")
  expect listed(player) == "1 250"
  tab.click(morning_tile(1))
  expect player.at(1).painted_arrows() == "HG"
  expect player.painted_waves() == "123 123 123 123 123 123 23 12 123"
  tab.click("Casebook")
  tab.type("Go to morning", "1000000")
  tab.click("Go")
  expect player.at(1_000_000).tab.count(css("dialog")) == 0
}

test "the arrows and the pages go on past a million" {
  player = open_game()
  player.tab.click("Casebook")
  go_to(player, "1,000,000")
  player.tab.click("The morning after")
  player.tab.reload()
  expect player.tab.is_visible("Motel, morning 1000001")
  player.tab.click("Casebook")
  expect page_label(player) == "999991–1000020" and marked(player) == ["1000001"]
  player.tab.click("Next page")
  expect page_label(player) == "1000021–1000050"
}

test "Only begun has thirty to a page, lowest first, or says that there are none" {
  set_time_limit(120s)
  noted = List.filled_by(30, it => (100 - Int(it), "AB"))
  player = open_game(logbook: motel_logbook([(1, first_win)] + noted + [(9, "")], marked: [1]))
  tab = player.tab
  player.click_all(["Hint", "Casebook", "Only begun"])
  expect page_label(player) == "Page 1 of 2" and listed(player) == "9 " + counting(71, 99)
  expect tab.is_focused("Only begun")
  tab.click("Next page")
  tab.press("enter")
  expect page_label(player) == "Page 2 of 2" and listed(player) == "100"

  // Another tab clears all the notes.
  tab.store(:local, "logbook", motel_logbook([(9, "")]))
  expect page_label(player) == "Page 1 of 1" and listed(player) == "9"
  tab.click("Only begun")
  expect listed(player) == counting(1, 30)
  player.click_all(["Close the casebook", "Villa 4 waves", "Casebook", "Only begun"])
  expect listed(player) == "" and tab.is_visible("There are no begun mornings at the Villa.")
}

test "keys move among the mornings, turn the pages and choose" {
  set_time_limit(120s)
  player = open_game(logbook: motel_logbook([(8, "")]))
  tab = player.tab
  tab.press_in("Casebook", "enter")
  for (key, number) in [
    ("right", 9), ("down", 14), ("left", 13), ("up", 8), ("up", 3), ("up", 3), ("PageUp", 3),
    ("PageDown", 33), ("End", 60), ("right", 60), ("down", 60), ("PageUp", 30), ("Home", 1),
    ("down", 6),
  ] {
    tab.press(key)
    expect tab.is_focused(morning_tile(number))
  }

  tab.press("tab")
  expect tab.is_focused("Go to morning")
  player.press_all("shift+tab enter")
  expect player.at(6).tab.is_focused("Casebook")
}

test "keys that are pressed in the casebook never reach the deck, wherever the focus is" {
  set_time_limit(120s)
  player = open_game()
  tab = player.tab
  player.draw("HG")
  player.click("A")
  tab.click("Hint")
  before = (tab.screen(), tab.stored(:local, "logbook"))
  tab.click("Casebook")
  for target in [morning_tile(1), "Previous page", "Only begun", "Go to morning"] {
    tab.focus(target)
    player.press_all("h 2 x 1 n ctrl+z")
  }

  tab.click(css(".totals"))
  player.press_all("h 2 ctrl+z")
  tab.key_down("escape")
  tab.key_repeat("escape")
  tab.key_up("escape")
  expect (tab.screen(), tab.stored(:local, "logbook")) == before
  tab.press("escape")
  expect tab.is_visible("Hint")
}

test "nor do they when another tab takes away the morning that had the focus" {
  player = open_game(logbook: motel_logbook([(2, "AB"), (1, "")]))
  player.click_all(["Casebook", "Only begun"])
  player.tab.focus(morning_tile(2))
  player.tab.store(:local, "logbook", motel_logbook([(1, "")]))
  player.press_all("h down PageDown End escape")
  expect player.tab.is_visible("Hint") and player.standing() == ""
}

test "10,000 results are all kept, and a move that's no help and no win doesn't save them again" {
  set_time_limit(120s)
  var casebook = Casebook()
  for number in 2..=10_001 {
    if number % 4 == 0 { casebook.enter(Case { hotel: :motel, number }, :hint) }
    casebook.enter(Case { hotel: :motel, number }, :win)
  }

  // A save would take the space off the end.
  text = json.encode(casebook) + " "
  player = open_game()
  player.tab.store(:unsent, "casebook", text)
  player.draw("DAB DFG HEI")
  player.click_all(["Undo", "Redo", "The morning after", "Hint", "The morning before"])
  expect player.tab.stored(:unsent, "casebook") == text
  player.draw("CE")
  player.tab.click("Next morning")
  player.tab.reload()
  player.at(10_002).tab.click("Casebook")
  expect player.tab.is_visible("10,001 solved, 7,501 unaided")
  expect player.states([10_000, 10_001, 10_002]) == "Solved with 1 hint / Solved unaided / New"
}
