import test_tabs { wait }
import ./playing { open_game }
import ./point { Point }

with test_tabs

test "the pool is blue, and the terrace isn't" {
  player = open_game()
  wait(100ms)
  pool = player.color_at(player.layout.center(player.deck.water[1]))
  terrace = player.color_at(Point {})
  expect pool.b > pool.r and terrace.r > terrace.b
}

test "at first, every towel shows every wave" {
  player = open_game()
  expect player.painted_waves() == "123 123 123 123 123 123 123 123 123"
}

test "the page survives being used at random" {
  set_time_limit(120s)
  player = open_game()
  player.draw("DABC")
  player.click("E")
  player.tab.run_random_steps(60)
}
