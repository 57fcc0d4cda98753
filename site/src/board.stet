// The canvas, and the loop that paints it.
import browser
import ./game
import ./layout { Layout, height_when_turned }
import ./paint/scenery { paint_scenery }
import ./paint/shapes { Pen }
import ./point { Point }

pub view Board() {
  <div class="board" style.aspect-ratio={560.0 / height_when_turned(game.morning.puzzle.deck)}>
    <canvas role="img" aria-label="The pool deck" on.mount={await animate(element)}></canvas>
  </div>
}

fn animate(canvas: HTMLCanvasElement) {
  pen = canvas.get_context("2d") else return
  loop {
    now = await Window.next_frame()
    size = Point(F64(canvas.client_width), F64(canvas.client_height))
    if size.x == 0.0 or size.y == 0.0 { continue }
    layout = Layout(game.morning.puzzle.deck, size)
    prepare(canvas, pen, layout)
    seconds = if Window.matches_media("(prefers-reduced-motion: reduce)") {
      0.0
    } else {
      now / 1000.0
    }

    paint_scenery(pen, layout, game.morning.puzzle.deck, seconds)
  }
}

// Gives the canvas a pixel for each of the screen's, and has the pen measure in the deck's units.
fn prepare(canvas: HTMLCanvasElement, pen: Pen, layout: Layout) {
  density = window.device_pixel_ratio
  width = (layout.size.x * density).to_int_clamped(1, 16_384)
  height = (layout.size.y * density).to_int_clamped(1, 16_384)
  if canvas.width != width { canvas.width = width }
  if canvas.height != height { canvas.height = height }
  scale = layout.scale * density
  pen.set_transform(scale, 0, 0, scale, layout.origin.x * density, layout.origin.y * density)
}
