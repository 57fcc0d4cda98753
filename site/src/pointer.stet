// Turns presses and drags on the canvas into moves.
import ./game
import ./layout { Layout, Target }
import ./point { Point }
import ./replay
import ./selection

// A quick drag reports few positions, so this many are tried between each and the next.
const steps_per_move = 12

// The mouse or finger that's down on the canvas, and what it came down on.
data Grip { id: Int, target: Target? }

var held: Grip? = none
pub var position = Point {}
pub var hovered: Target? = none

pub fn press(event: PointerEvent) {
  if event.button != 0 or is_second_finger(event) or replay.time is not none { return }
  follow(event)
  @held = Grip { id: event.id, target: @hovered }
  game.cancel_drag()
  if @hovered is some(:lounger(lounger)) { game.drag_to(lounger) }
}

pub fn move(event: PointerEvent) {
  if is_second_finger(event) { return }
  start = @position
  follow(event)
  if game.trail.is_empty() { return }
  layout = layout_for(event)
  for step in 1..=steps_per_move {
    passed = start.toward(@position, F64(step) / F64(steps_per_move))
    if layout.target_at(game.deck, passed) is some(:lounger(lounger)) { game.drag_to(lounger) }
  }
}

pub fn lift(event: PointerEvent) {
  if is_second_finger(event) { return }
  released = @held.take() else return
  follow(event)
  if game.trail.size > 1 {
    game.finish_drag()
    return
  }

  game.cancel_drag()
  if released.target == @hovered { tap(released.target) }
}

pub fn cancel(event: PointerEvent) {
  if not is_second_finger(event) { drop_press() }
}

pub fn drop_press() {
  @held = none
  game.cancel_drag()
}

pub fn leave() { @hovered = none }

fn tap(target: Target?) {
  match target {
    some(:link(a, b)) => game.cycle_arrow(a, b)
    some(:lounger(lounger)) if selection.lounger != lounger => selection.select(lounger)
    else => selection.select(none)
  }
}

fn is_second_finger(event: PointerEvent) -> Bool { @held is some(first) and first.id != event.id }

fn follow(event: PointerEvent) {
  layout = layout_for(event)
  @position = layout.from_pixels(Point(event.x, event.y))
  @hovered = if replay.time is none { layout.target_at(game.deck, @position) } else { none }
}

fn layout_for(event: PointerEvent) -> Layout { Layout(game.deck, Point(event.width, event.height)) }
