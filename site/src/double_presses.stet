// Ignores the second half of a double click or tap, if the first half closed a dialog, or covered
// or uncovered the deck. Stet only does that where one button takes another's place.
import browser
import ./point { Point }
import ./pointer

const double_press_time = 500ms
const double_press_pixels = 40.0

type Layer = dialog | deck | desk

// Where a press began, and what was there at the time.
data Press { spot: Point, layer: Layer }

// The latest press that counted and has ended.
var last: Press? = none

// The press that's under way. A finger's has ended by the time of its mousedown.
var current: Press? = none

var is_stray = false

task ignore_strays {
  window.on_pointerdown(event => begin(event), capture: true)
  window.on_touchstart(event => stop_if_stray(event), capture: true, passive: false)
  window.on_mousedown(event => heed_click_count(event), capture: true)
  window.on_pointerup(_ => end(), capture: true)

  // A click that comes from a key has a count of 0.
  window.on_click(event => if event.detail > 0 { stop_if_stray(event) }, capture: true)
}

fn begin(event: MouseEvent) {
  spot = Point(event.client_x, event.client_y)
  @current = Press { spot, layer: layer_at(spot) }
  @is_stray = await_second_half.running
    and @last is some(first)
    and (spot - first.spot).length() <= double_press_pixels
    and is_replaced(first)
  stop_if_stray(event)
}

// A mouse may be set to a slower double click, which the browser doesn't tell of until mousedown.
fn heed_click_count(event: MouseEvent) {
  if event.detail == 2 and @current is not none and @last is some(first) and is_replaced(first) {
    @is_stray = true
    pointer.drop_press()
  }

  stop_if_stray(event)
}

fn end() {
  press = @current.take() else return
  if @is_stray { return }
  @last = press
  await_second_half()
}

action await_second_half() {
  restart if running

  await sleep(double_press_time)
}

// Stet looks after a dialog that the first half opened.
fn is_replaced(press: Press) -> Bool {
  layer = layer_at(press.spot)
  layer != press.layer and layer != :dialog
}

fn layer_at(spot: Point) -> Layer {
  if document.query_selector("dialog[open]") is not none { return :dialog }
  if document.element_from_point(spot.x, spot.y)?.tag_name == "CANVAS" { :deck } else { :desk }
}

fn stop_if_stray(event: Event) {
  if not @is_stray { return }
  event.prevent_default()
  event.stop_immediate_propagation()
}
