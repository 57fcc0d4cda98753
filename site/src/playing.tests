// Helpers for the page tests, to point at the canvas and to read it back.
import test_tabs { BrowserTab, TestColor, css, wait }
import ./deck { Deck }
import ./layout { Layout }
import ./paint/loungers { chip_center, wave_color }
import ./point { Point }

pub data Player { tab: BrowserTab, deck: Deck, wave_count: Size, layout: Layout }

// Looks at the deck that the tab is showing.
pub fn Player.new(tab: BrowserTab, deck: Deck, wave_count: Size) -> Player {
  box = tab.bounding_box(css("canvas"))
  Player { tab, deck, wave_count, layout: Layout(deck, Point(box.width, box.height)) }
}

pub fn Player.center(self, lounger: Int) -> Point { @layout.center(@deck.loungers[lounger]) }

pub fn Player.color_at(self, point: Point) -> TestColor {
  pixel = @layout.to_pixels(point)
  @tab.color_at(css("canvas"), pixel.x, pixel.y)
}

pub fn Player.hex_at(self, point: Point) -> Text {
  color = @color_at(point)
  "#{color.r.hex(2)}{color.g.hex(2)}{color.b.hex(2)}"
}

// The waves whose colors are on each towel, as in "123 12 3".
pub fn Player.painted_waves(self) -> Text {
  wait(500ms)
  var towels = List<Text>()
  for lounger in 0..@deck.size() {
    var waves = ""
    for wave in 1..=@wave_count {
      corner = @center(lounger) + chip_center(wave, @wave_count) + Point(-5.5, -6.0)
      if @hex_at(corner) == wave_color(wave) { waves.add("{wave}") }
    }

    towels.push(waves)
  }

  towels.join(" ")
}
