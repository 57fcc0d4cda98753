import test_tabs { css, wait }
import ./playing { open_game }
import ./point { Point }

with test_tabs

test "the pool is blue, and the terrace isn't" {
  player = open_game()
  wait(100ms)
  pool = player.color_at(player.layout.center(player.deck.water[1]))
  terrace = player.color_at(Point {})
  expect pool.b > pool.r and terrace.r > terrace.b
}

test "at first, every towel shows every wave" {
  player = open_game()
  expect player.painted_waves() == "123 123 123 123 123 123 123 123 123"
}

test "solving the puzzle starts the replay" {
  player = open_game()
  player.draw("DAB DFG HEI")
  expect player.tab.is_visible("8 of 9 loungers settled")
    and not player.tab.is_visible("Case closed!")
  player.click("C")
  player.tab.click("Came in wave 1")
  expect player.hears() == "C, D and H came first. The attendant will be having a word."
  wait(2s)
  expect player.tab.texts(css(".report h2")) == ["Case closed!"] and player.tab.is_visible("Pause")
}

test "settling every lounger wrongly isn't a win" {
  player = open_game()
  player.draw("DAB DFG IEH CE")
  expect player.tab.is_visible("9 of 9 loungers settled")
  expect player.tab.texts(css(".attendant h2")) == ["A dead heat"]
}

test "a win that's undone at once has no replay" {
  player = open_game()
  player.draw("DAB DFG HEI CE")
  expect player.tab.is_visible("Case closed!")
  player.tab.click("Undo")
  wait(2s)
  expect player.tab.is_visible("Who came first?")
}

test "the page survives being used at random" {
  set_time_limit(120s)
  player = open_game()
  player.draw("DABC")
  player.click("E")
  player.tab.run_random_steps(60)
}
