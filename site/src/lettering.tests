// Helpers for the page tests, to read the canvas's lettering back from its pixels. A glyph is
// sampled on a coarse grid, and taken for the one below that it's most like.
import test_tabs { TestColor, wait }
import ./paint/loungers { clue_center }
import ./playing { Player, Screen }
import ./point { Point }
import ./samples

pub type Alphabet = capitals | digits

// Each block names its glyphs, and has seven rows of them above the baseline and one below.
const capital_shapes = """
  A       B       C       D       E       F       G       H       I
  ..###.. #####.. ..####. #####.. ####### ####### ..####. ##...## #######
  ..###.. ##..### .###### ##..##. ##..... ##..... .###### ##...## #######
  ..#.#.. ##...## ##..... ##...## ##..... ##..... ##..... ##...## #######
  .##.##. ######. ##..... ##...## ####### ####### ##..### ####### #######
  .#####. ##...## ##..... ##...## ##..... ##..... ##...## ##...## #######
  ##...## ##...## .##..## ##..### ##..... ##..... .##..## ##...## #######
  ##...## ######. .#####. ######. ####### ##..... ..####. ##...## #######
  ....... ....... ....... ....... ....... ....... ....... ....... .......

  J       K       L       M       N       O       P       Q       R
  ...#### ##...## ##..... ##...## ###..## .#####. ######. .#####. ######.
  .....## ##..##. ##..... ##...## ###..## .#####. ##..### .#####. ##..###
  .....## ##.##.. ##..... ###.### ###..## ##...## ##...## ##...## ##...##
  .....## ####... ##..... ###.### ##.#.## ##...## ##..### ##...## ######.
  .....## ##.##.. ##..... ##.#.## ##..### ##...## #####.. ##...## ##..##.
  ###.### ##..##. ##..... ##.#.## ##..### ###.### ##..... ###.### ##..##.
  .#####. ##...## ####### ##.#.## ##..### .#####. ##..... .#####. ##...##
  ....... ....... ....... ....... ....... ....... ....... ...###. .......

  S       T       U       V       W       X       Y       Z
  .#####. ####### ##...## ##...## #..#..# ##...## ##...## #######
  ##...## ...#... ##...## ##...## #.###.# .##.##. .##.##. .....##
  ##..... ...#... ##...## .#...#. ####### ..###.. .##.##. ....##.
  .#####. ...#... ##...## .##.##. ####### ...#... ..###.. ...##..
  ....### ...#... ##...## .##.##. .##.##. ..###.. ...#... ..##...
  ##...## ...#... ###.### ..###.. .##.##. .##.##. ...#... .##....
  .#####. ...#... .#####. ..###.. .##.##. ##...## ...#... #######
  ....... ....... ....... ....... ....... ....... ....... .......
  """

const digit_shapes = """
  0       1       2       3       4       5       6       7       8       9       ?
  ..###.. ..###.. .#####. .#####. ...###. ######. ..####. ####### .#####. .####.. .#####.
  .##.##. #####.. ##..### ##...## ..####. ##..... .##..## .....## ##...## ##..##. ###..##
  ##...## ..###.. ....### ....### .##.##. #####.. #####.. ....##. ###.### ##...## .....##
  ##...## ..###.. ...###. ..###.. .#..##. ###.### ####### ...##.. .#####. ####### ...###.
  ##...## ..###.. ..##... .....## ####### .....## ##...## ..###.. ##...## ..##### ...##..
  .##.##. ..###.. ###.... ##...## ####### ##..### ###..## ..##... ##...## ##..##. .......
  ..###.. ####### ####### .#####. ....##. .#####. ..####. ..##... .#####. .####.. ...##..
  ....... ....... ....... ....... ....... ....... ....... ....... ....... ....... .......
  """

const shape_width = 7
const shape_rows = 8

// These are shares of the font's size. Seven rows make up the height of a capital.
const row_height = 0.1
const column_width = 0.06

// Nothing is taken to be written where this many columns in a row are blank.
const widest_margin = 12

// Whether each row has ink, from the top down.
type Column = List<Bool>

// Small lettering is only clear enough to read on this.
pub const sharp_screen = Screen { pixel_ratio: 2.0, frame_rate: 4 }

// The letters on the pillows of the loungers that should have these names.
pub fn letters_on(player: Player, names: Str) -> Text {
  wait(500ms)
  samples.loungers(names)
    .map(it => read_before(player, player.center(it) + Point(8.0, -37.5), 13.5, :capitals))
    .join("")
}

// The ends of the labels on these loungers, so "wave 1" and "wave 4?" are "1 4?".
pub fn labels_on(player: Player, names: Str, size: F64) -> Text {
  wait(500ms)
  samples.loungers(names)
    .map(it => read_before(player, player.center(it) + Point(28.5, 25.0), size, :digits))
    .join(" ")
}

pub fn clues_on(player: Player, names: Str) -> Text {
  wait(500ms)
  samples.loungers(names)
    .map(
      it => read_before(player, player.center(it) + clue_center + Point(7.5, 0.0), 20.0, :digits)
    )
    .join("")
}

// Reads the last glyph before `end`, which is level with its middle and on plain background. If
// that's a question mark, it reads the one before too. It gives "-" if nothing is written there.
pub fn read_before(player: Player, end: Point, size: F64, alphabet: Alphabet) -> Text {
  background = player.color_at(end)
  var text = "", glyph = List<Column>(), blanks = 0, at = end
  while blanks < widest_margin {
    at.x -= size * column_width
    column = List.filled_by(shape_rows, row => {
      color = player.color_at(at + Point(0.0, (F64(row) - 3.0) * row_height * size))
      difference(color, background) > 150
    })

    if glyph.first() is some(last) and not are_joined(column, last) {
      text = recognize(glyph, alphabet) + text
      if text != "?" { return text }
      glyph.clear()
    }

    if column.has(true) { glyph.insert(0, column) } else { blanks += 1 }
  }

  "-" + text
}

// Two glyphs can stand too close to have a blank column between them.
fn are_joined(a: Column, b: Column) -> Bool {
  for row, has_ink in a {
    if has_ink and b[max(row - 1, 0)..min(row + 2, shape_rows)].has(true) { return true }
  }

  false
}

fn difference(a: TestColor, b: TestColor) -> Int {
  (a.r - b.r).abs() + (a.g - b.g).abs() + (a.b - b.b).abs()
}

fn recognize(glyph: [Column], alphabet: Alphabet) -> Text {
  var scores = List<(Int, Text)>()
  shapes = if alphabet == :capitals { capital_shapes } else { digit_shapes }
  for block in shapes.split_text("\n\n") {
    lines = block.lines()
    for left in 0..lines[0].size by shape_width + 1 {
      shape = lines[1..].map(line => Text(line[left..left + shape_width]))
      scores.push((mismatch(glyph, shape), lines[0][left..left + 1]))
    }
  }

  (scores.min_by(score => score.0) else panic("no shapes")).1
}

// How many cells differ, once the two have been stretched to the same width.
fn mismatch(glyph: [Column], shape: [Text]) -> Int {
  var count = 0
  for x in 0..glyph.size * shape_width {
    for row, has_ink in glyph[x / shape_width] {
      if has_ink != (shape[row][x / glyph.size] == '#') { count += 1 }
    }
  }

  count
}
