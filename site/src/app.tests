import test_tabs { css, open_tab, wait }
import ./hotels { Hotel }
import ./layout { Layout }
import ./point { Point }

test "the pool is blue, and the terrace isn't" with test_tabs {
  tab = open_tab("/")
  wait(100ms)
  box = tab.bounding_box(css("canvas"))
  deck = Hotel.motel.deck(1)
  layout = Layout(deck, Point(box.width, box.height))
  middle = layout.to_pixels(layout.center(deck.water[1]))
  pool = tab.color_at(css("canvas"), middle.x, middle.y)
  terrace = tab.color_at(css("canvas"), 30.0, 30.0)
  expect pool.b > pool.r and terrace.r > terrace.b
}
