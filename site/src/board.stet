// The canvas, and the loop that paints it.
import browser
import ./game
import ./helping
import ./layout { Layout, height_when_turned }
import ./notes { Arrow }
import ./paint/dark { paint_light, paint_scramble }
import ./paint/day { paint_day }
import ./paint/scenery { paint_scenery }
import ./paint/shapes { Pen }
import ./point { Point }
import ./pointer
import ./remarks { Remark }
import ./replay

const transition_ms = 300.0

// On a phone, every deck is drawn at the scale that fits this many units across the screen.
const widest_turned_deck = 560.0

// On a phone, a lounger's outline reaches about this many pixels above and below its center.
const lounger_reach = 38.0

// Coarse light is quicker to paint, and has softer edges.
const light_density = 0.25

pub view Board() {
  task follow_the_action {
    restart on helping.hint, replay.time is none

    if replay.time is not none { window.scroll_to(0, 0) }
    if helping.hint is not none and helping.remark is some(remark) { await scroll_to(remark) }
  }

  <div class="board" style.aspect-ratio={widest_turned_deck / height_when_turned(game.deck)}>
    <canvas
      role="img"
      aria-label="The pool deck"
      class.pointing={pointer.hovered is not none}
      on.mount={await animate(element)}
      on.pointerdown={pointer.press(event)}
      on.pointermove={pointer.move(event)}
      on.pointerup={pointer.lift(event)}
      on.pointercancel={pointer.cancel(event)}
      on.pointerleave={pointer.leave()}
      // A finger that starts on a lounger draws, and one that starts anywhere else scrolls.
      on.touchstart={if not game.trail.is_empty() { event.prevent_default() }}
    ></canvas>
  </div>
}

// On a phone the deck can be taller than the room above the buttons. Elsewhere nothing scrolls.
fn scroll_to(remark: Remark) {
  if remark.culprit is some(arrow) {
    await scroll_to_chain(remark.loungers, arrow)
    return
  }

  lounger = remark.loungers.first() else remark.arrows[0].earlier
  window.scroll_by(0, window_y(lounger) - F64(Window.size().1) * 0.3)
}

// Centers the chain above the buttons, as nearly as it can with both of the culprit's ends in view.
fn scroll_to_chain(chain: [Int], culprit: Arrow) {
  await next_draw()
  room = document.element(".counter").get_bounding_client_rect().top
  ys = chain.map(window_y).sorted()
  centered = (ys[0] + ys[ys.size - 1] - room) / 2.0
  ends = [culprit.earlier, culprit.later].map(window_y).sorted()
  least = ends[1] + lounger_reach - room
  most = ends[0] - lounger_reach
  window.scroll_by(0, min(max(centered, least), most))
}

// How far a lounger's center is below the top of the window.
fn window_y(lounger: Int) -> F64 {
  box = document.element("canvas").get_bounding_client_rect()
  layout = Layout(game.deck, Point(box.width, box.height))
  box.top + layout.to_pixels(layout.center(game.deck.loungers[lounger])).y
}

fn animate(canvas: HTMLCanvasElement) {
  pen = canvas.get_context("2d") else return
  light_pen = document.create_element("canvas").get_context("2d") else return
  var unrolled = List<F64>()
  var dimmed = 0.0
  var last_frame = 0.0
  loop {
    now = await Window.next_frame()
    is_still = replay.wants_stillness()
    step = if is_still { 1.0 } else { (now - last_frame) / transition_ms }
    unroll_towels(edit unrolled, step)
    dimmed = if helping.remark is none { max(dimmed - step, 0.0) } else { min(dimmed + step, 1.0) }
    last_frame = now

    size = Point(F64(canvas.client_width), F64(canvas.client_height))
    if size.x == 0.0 or size.y == 0.0 { continue }
    layout = Layout(game.deck, size)
    prepare(pen, layout, window.device_pixel_ratio)
    paint_scenery(pen, layout, game.deck, if is_still { 0.0 } else { now / 1000.0 })
    match replay.time {
      some(time) => paint_night(pen, light_pen, layout, time)
      none => paint_day(pen, layout, unrolled, dimmed)
    }
  }
}

// The light is painted on a canvas of its own, by which the picture is then multiplied.
fn paint_night(pen: Pen, light_pen: Pen, layout: Layout, time: Int) {
  paint_scramble(pen, layout, time)
  prepare(light_pen, layout, light_density)
  paint_light(light_pen, layout, time)
  pen.save()
  pen.reset_transform()
  pen.global_composite_operation = :multiply
  pen.draw_image(light_pen.canvas, 0, 0, pen.canvas.width, pen.canvas.height)
  pen.restore()
}

fn unroll_towels(edit unrolled: List<F64>, step: F64) {
  if unrolled.size != game.deck.size() { unrolled = List.filled(game.deck.size(), 0.0) }
  for lounger in 0..unrolled.size {
    is_settled = game.outlook.settled(lounger) is not none
    unrolled[lounger] = if is_settled { min(unrolled[lounger] + step, 1.0) } else { 0.0 }
  }
}

// Gives the canvas `density` pixels for each CSS pixel, and has the pen measure in the deck's
// units.
fn prepare(pen: Pen, layout: Layout, density: F64) {
  canvas = pen.canvas
  width = (layout.size.x * density).to_int_clamped(1, 16_384)
  height = (layout.size.y * density).to_int_clamped(1, 16_384)
  if canvas.width != width { canvas.width = width }
  if canvas.height != height { canvas.height = height }
  scale = layout.scale * density
  pen.set_transform(scale, 0, 0, scale, layout.origin.x * density, layout.origin.y * density)
}
