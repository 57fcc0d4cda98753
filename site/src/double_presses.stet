// Ignores the second half of a double click or tap, if the first half closed a dialog, or covered
// or uncovered the deck. Stet only does that where one button takes another's place.
import browser
import ./dialogs { open_dialog }
import ./point { Point }
import ./pointer

const double_press_time = 500ms
const double_press_pixels = 40.0

type Layer = dialog | deck | desk

// `spot` and `layer` are where it began, and what was there at the time. A stray one is ignored.
data Press { spot: Point, layer: Layer, is_stray: Bool, is_down: Bool = true }

// The press that the browser's events are about. Some of them come after it has been lifted.
var latest: Press? = none

// The last press that was lifted and wasn't stray, so the next may be its second half.
var first_half: Press? = none

// The events of one press come in this order:
//
//     a mouse's     pointerdown   mousedown    pointerup               click
//     a finger's    pointerdown   touchstart   pointerup   mousedown   click
//
// A press is judged at pointerdown, and a mouse's again at mousedown. Each event has an effect of
// its own, so a stray press is stopped at all of them but pointerup.
task ignore_strays {
  window.on_pointerdown(event => begin(event), capture: true)
  window.on_touchstart(event => stop_if_stray(event), capture: true, passive: false)
  window.on_mousedown(event => heed_click_count(event), capture: true)
  window.on_pointerup(_ => lift(), capture: true)

  // A click that comes from a key has a count of 0.
  window.on_click(event => if event.detail > 0 { stop_if_stray(event) }, capture: true)
}

fn begin(event: MouseEvent) {
  spot = Point(event.client_x, event.client_y)
  is_stray = double_press_timer.running
    and @first_half is some(first)
    and (spot - first.spot).length() <= double_press_pixels
    and is_replaced(first)
  @latest = Press { spot, layer: layer_at(spot), is_stray }
  stop_if_stray(event)
}

// A mouse may be set to a slower double click, which the browser doesn't tell of until mousedown.
// By then the deck has had the pointerdown. A finger is no longer down, so this leaves it alone.
fn heed_click_count(event: MouseEvent) {
  if event.detail == 2
      and @first_half is some(first)
      and edit @latest is some(press)
      and press.is_down
      and is_replaced(first) {
    press.is_stray = true
    pointer.drop_press()
  }

  stop_if_stray(event)
}

fn lift() {
  if edit @latest is some(press) and press.is_down {
    press.is_down = false
    if press.is_stray { return }
    @first_half = press
    double_press_timer()
  }
}

// This is running for as long as a second half may follow the first.
action double_press_timer() {
  restart if running

  await sleep(double_press_time)
}

// Stet looks after a dialog that the first half opened.
fn is_replaced(press: Press) -> Bool {
  layer = layer_at(press.spot)
  layer != press.layer and layer != :dialog
}

fn layer_at(spot: Point) -> Layer {
  if open_dialog() is not none { return :dialog }
  if document.element_from_point(spot.x, spot.y)?.tag_name == "CANVAS" { :deck } else { :desk }
}

fn stop_if_stray(event: Event) {
  if @latest?.is_stray != true { return }
  event.prevent_default()
  event.stop_immediate_propagation()
}
