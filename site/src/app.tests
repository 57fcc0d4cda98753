import test_tabs { open_tab, wait }
import ./hotels { Hotel }
import ./playing { Player }
import ./point { Point }

with test_tabs

test "the pool is blue, and the terrace isn't" {
  player = Player(open_tab("/"), Hotel.motel.deck(1), 3)
  wait(100ms)
  pool = player.color_at(player.layout.center(player.deck.water[1]))
  terrace = player.color_at(Point {})
  expect pool.b > pool.r and terrace.r > terrace.b
}

test "at first, every towel shows every wave" {
  player = Player(open_tab("/"), Hotel.motel.deck(1), 3)
  expect player.painted_waves() == "123 123 123 123 123 123 123 123 123"
}
