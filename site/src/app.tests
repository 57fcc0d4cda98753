import test_tabs { wait }
import ./playing { open_motel }
import ./point { Point }

with test_tabs

test "the pool is blue, and the terrace isn't" {
  player = open_motel()
  wait(100ms)
  pool = player.color_at(player.layout.center(player.deck.water[1]))
  terrace = player.color_at(Point {})
  expect pool.b > pool.r and terrace.r > terrace.b
}

test "at first, every towel shows every wave" {
  player = open_motel()
  expect player.painted_waves() == "123 123 123 123 123 123 123 123 123"
}
