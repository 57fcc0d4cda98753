// Helpers for the page tests, to open the game, play it, and read back what it shows and saves.
import json
import test_tabs { BrowserTab, TestColor, css, open_blank_tab, wait }
import ./deck { Deck, letter }
import ./hotels { Hotel }
import ./layout { Layout }
import ./logbook { Case, Logbook }
import ./notes { Notes }
import ./paint/arrows { badge_color }
import ./paint/day { tone_color }
import ./paint/loungers { chip_center, wave_color }
import ./paint/shapes { ink }
import ./point { Point }
import ./samples

pub data Player { tab: BrowserTab, screen: Screen, hotel: Hotel, deck: Deck, layout: Layout }

// Every frame has to be painted, so a long test is quicker with a low `frame_rate`.
pub data Screen {
  width: Int = 1280,
  height: Int = 800,
  pixel_ratio: F64 = 1.0,
  frame_rate: Int = 10,
  has_touch: Bool = false,
  has_reduced_motion: Bool = false,
}

// With reduced motion, the page scrolls without gliding.
pub fn touch_screen(width: Int, height: Int, frame_rate: Int = 2) -> Screen {
  Screen { width, height, frame_rate, has_touch: true, has_reduced_motion: true }
}

// Loads the page in a new tab, with `logbook` as what's been saved, and then goes to `hotel`. By
// default that gives the first puzzle, whose loungers, clues and answer are these.
//
//      A B C         1 - -         2 3 1
//     D     E       -     2       1     2
//      F G H I       1 2 0 2       2 3 1 3
pub fn open_game(
  hotel: Hotel? = none,
  screen: Screen = Screen {},
  logbook: Str? = none,
  browser: Str = "tab",
) -> Player {
  tab = open_blank_tab(browser: browser)
  if screen.has_touch { tab.add_touch_screen() }
  tab.set_reduced_motion(screen.has_reduced_motion)
  tab.resize(screen.width, screen.height)
  if logbook is some(text) { tab.store(:local, "logbook", text) }
  tab.visit("/")
  tab.set_frame_rate(screen.frame_rate)

  // Chromium shapes its lettering by the ratio that a page loads with, and lettering.tests knows
  // the shapes for a ratio of 1.
  tab.resize(screen.width, screen.height, pixel_ratio: screen.pixel_ratio)
  if hotel is some(chosen) { tab.click("{chosen.title} {chosen.wave_count} waves") }
  Player(tab, screen)
}

// Looks at the deck of the morning that the desk names, as in "Villa, morning 2".
fn Player.new(tab: BrowserTab, screen: Screen) -> Player {
  (title, rest) = tab.texts(css(".calendar h2"))[0].cut_text(", morning ")
  hotel = Hotel.all.first_where(it => it.title == title) else panic("no such hotel")
  deck = hotel.deck(rest?.to_int() else panic("no such morning"))
  box = tab.bounding_box(css("canvas"))
  Player { tab, screen, hotel, deck, layout: Layout(deck, Point(box.width, box.height)) }
}

// Looks at another of the hotel's mornings, once the tab has gone to it.
pub fn Player.at(self, number: Int) -> Player {
  expect @tab.is_visible("{@hotel.title}, morning {number}")
  Player(@tab, @screen)
}

pub fn Player.center(self, lounger: Int) -> Point { @layout.center(@deck.loungers[lounger]) }

pub fn Player.pixel(self, name: Str) -> Point {
  ends = samples.loungers(name)
  @layout.to_pixels(@center(ends[0]).toward(@center(ends[ends.size - 1]), 0.5))
}

// Points at a lounger, such as "A", or at the link between two, such as "AB".
pub fn Player.point_at(self, name: Str) {
  @tab.point_at(css("canvas"), @pixel(name).x, @pixel(name).y)
}

pub fn Player.click(self, name: Str) {
  @point_at(name)
  @tab.pointer_down()
  @tab.pointer_up()
}

// Drags through these loungers, and doesn't let go.
pub fn Player.start_drag(self, letters: Str) {
  for i in 0..letters.size {
    @point_at(letters[i..i + 1])
    if i == 0 { @tab.pointer_down() }
  }
}

// Draws some chains, such as "ABC DE", with one drag for each.
pub fn Player.draw(self, chains: Str) {
  for letters in chains.words() {
    @start_drag(letters)
    @tab.pointer_up()
  }
}

pub fn Player.color_at(self, point: Point) -> TestColor {
  pixel = @layout.to_pixels(point)
  @tab.color_at(css("canvas"), pixel.x, pixel.y)
}

pub fn Player.hex_at(self, point: Point) -> Text {
  color = @color_at(point)
  "#{color.r.hex(2)}{color.g.hex(2)}{color.b.hex(2)}"
}

// The waves whose colors are on each towel, as in "123 12 3".
pub fn Player.painted_waves(self) -> Text {
  wait(500ms)
  var towels = List<Text>()
  for lounger in 0..@deck.size() {
    var waves = ""
    for wave in 1..=@hotel.wave_count {
      // This reads a corner of the chip that's clear of the words on a settled towel.
      chip = chip_center(wave, @hotel.wave_count)
      corner = @center(lounger) + chip + Point(-5.5, if chip.y > 30.0 { 6.0 } else { -6.0 })
      if @hex_at(corner) == wave_color(wave) { waves.add("{wave}") }
    }

    towels.push(waves)
  }

  towels.join(" ")
}

// The arrows that are painted in this color, as in "AB DA". An arrow is told from its reverse by
// its head, which is wider than its tail.
pub fn Player.painted_arrows(self, color: Str = ink) -> Text {
  wait(200ms)
  var found = List<Text>()
  for lounger, neighbors in @deck.neighbors {
    for other in neighbors {
      offset = @center(other) - @center(lounger)
      along = offset / offset.length()
      barb = @center(lounger) + offset / 2.0 + along * 5.5 + Point(-along.y, along.x) * 5.5
      if @hex_at(barb) == color { found.push(letter(lounger) + letter(other)) }
    }
  }

  found.join(" ")
}

// The letters of the loungers that are outlined in this color.
pub fn Player.outlined(self, color: Str) -> Text {
  wait(200ms)
  var found = ""
  for lounger in 0..@deck.size() {
    if @hex_at(@center(lounger) + Point(0.0, -50.5)) == color { found.add(letter(lounger)) }
  }

  found
}

// The letters of the loungers that are labeled with a wave that they'd need, as in "ABC?D". A
// question mark follows one whose wave doesn't exist.
pub fn Player.labeled(self) -> Text {
  wait(200ms)
  var found = ""
  for lounger in 0..@deck.size() {
    color = @hex_at(@center(lounger) + Point(0.0, 35.0))
    if color == "#ffe3e0" { found.add(letter(lounger)) }
    if color == tone_color(:alarm) { found.add("{letter(lounger)}?") }
  }

  found
}

// The outlines, labels and arrows that are highlighted in red, as in "ABCD / ABC?D / AB BC DA".
pub fn Player.highlight(self) -> Text {
  red = tone_color(:alarm)
  "{@outlined(red)} / {@labeled()} / {@painted_arrows(color: red)}"
}

// The links that have a badge behind their arrow, as in "BC". The letters are in order, whichever
// way the arrow points.
pub fn Player.badged(self) -> Text {
  wait(200ms)
  var found = List<Text>()
  for lounger, neighbors in @deck.neighbors {
    for other in neighbors {
      offset = @center(other) - @center(lounger)
      beside = @center(lounger) + offset / 2.0 + Point(-offset.y, offset.x) / offset.length() * 18.0
      if lounger < other and @hex_at(beside) == badge_color {
        found.push(letter(lounger) + letter(other))
      }
    }
  }

  found.join(" ")
}

pub fn Player.hears(self) -> Text { @tab.texts(css(".attendant p")).join(" ") }

// Where a target's middle is in the window.
pub fn Player.middle(self, target: Str) -> Point {
  box = @tab.bounding_box(target)
  Point(box.x + box.width / 2.0, box.y + box.height / 2.0)
}

// Whether all of a target is within the window.
pub fn Player.is_on_screen(self, target: Str) -> Bool {
  box = @tab.bounding_box(target)
  0.0 <= box.x <= F64(@screen.width) - box.width
    and 0.0 <= box.y <= F64(@screen.height) + 0.5 - box.height
}

// The open dialog or else the page, and where this point of the window is in it.
fn Player.locate(self, spot: Point) -> (Text, Point) {
  front = css(if @tab.count(css("dialog")) > 0 { "dialog" } else { ".page" })
  box = @tab.bounding_box(front)
  (front, spot - Point(box.x, box.y))
}

// Taps whatever is at this point of the window.
pub fn Player.tap_at(self, spot: Point) {
  (front, point) = @locate(spot)
  @tab.finger_down(front, point.x, point.y)
  @tab.finger_up()
}

pub fn Player.click_at(self, spot: Point) {
  (front, point) = @locate(spot)
  @tab.point_at(front, point.x, point.y)
  @tab.pointer_down()
  @tab.pointer_up()
}

// What the desk says of the morning's result, or of the help so far.
pub fn Player.standing(self) -> Text { @tab.texts(css(".standing")).join("") }

// Check's message, from where a screen reader hears it. It's empty if there's none.
pub fn Player.checked(self) -> Text { @tab.texts(css(`.checked[role="status"]`)).join("") }

pub fn Player.check(self) -> Text {
  @tab.click("Check")
  @checked()
}

pub fn Player.watch_answer(self) { @click_all(["Show the answer", "Watch"]) }

pub fn Player.click_all(self, controls: [Str]) {
  for control in controls { @tab.click(control) }
}

// Presses some keys in turn, such as "n x 3 ctrl+z".
pub fn Player.press_all(self, keys: Str) {
  for key in keys.words() { @tab.press(key) }
}

pub const first_win = "DAB DFG HEI CE"
pub const second_answer = "2 1 3 1 3 2 2 1 3 1"

// Wins the Motel's first morning, with no help.
pub fn Player.win_first(self) { @draw(first_win) }

// Picks a wave for each lounger in turn, by its digit, starting with nothing selected.
pub fn Player.pick_all(self, waves: Str) {
  for wave in waves.words() { @press_all("n {wave}") }
}

// What a screen reader says of these mornings in the casebook, as in "Begun / New".
pub fn Player.states(self, numbers: [Int]) -> Text {
  numbers
    .map(number => {
      name = @tab.name_of(morning_tile(number))
      Text(name.strip_prefix("Morning {number}, ") else panic("the tile has another name"))
    })
    .join(" / ")
}

pub fn morning_tile(number: Int) -> Text { css(`.morning[aria-label^="Morning ` + "{number},\"]") }

// Opens the casebook to read its totals and the first morning's state, and closes it again.
pub fn Player.glance(self) -> Text {
  @tab.click("Casebook")
  seen = "{@tab.texts(css(".totals"))[0]} / {@states([1])}"
  @tab.click("Close the casebook")
  seen
}

pub fn Player.saved_logbook(self) -> Logbook {
  text = @tab.stored(:local, "logbook") else panic("nothing was saved")
  json.try_decode<Logbook>(text) else panic("can't read the logbook")
}

// The notes on the puzzle that was opened last.
pub fn Player.saved_notes(self) -> Notes {
  entries = @saved_logbook().entries
  entries[entries.size - 1].notes
}

// The text of a logbook that another tab or an older version saved, with these arrows on the
// Motel's mornings. The last of them is the one that's open, and those that are `marked` say
// they're solved.
pub fn motel_logbook(mornings: [(Int, Str)], marked: [Int] = []) -> Text {
  entries = mornings.map(
    ((number, chains)) => json.fill(
      `{"case":{"hotel":"motel","number":?},"notes":{"arrows":?,"crosses":[]},"is_solved":?}`,
      number,
      samples.arrows(chains),
      marked.has(number),
    )
  )
  `{"entries":[` + entries.join(",") + "]}"
}

// Goes on to this morning from the one before, and draws an arrow.
pub fn Player.draw_on_next(self, number: Int) {
  @tab.click("The morning after")
  @at(number).draw("AB")
}

// It's much quicker to have another tab draw on these mornings. This one ends up on the last of
// them.
pub fn Player.draw_elsewhere(self, first: Int, last: Int) {
  var logbook = @saved_logbook()
  for number in first..=last {
    logbook.record(Case { hotel: @hotel, number }, Notes { arrows: samples.arrows("AB") })
  }

  @tab.store(:local, "logbook", json.encode(logbook))
  @tab.reload()
}
