// The replay's clock.
import ./night

const key_step_ms = 500

// This is none unless the replay is showing.
pub var time: Int? = none
pub var length = 0
pub var is_playing = false

// With reduced motion it starts at the end, and waits to be played or scrubbed.
pub fn start(wave_count: Int) {
  @length = night.length(wave_count)
  @is_playing = not wants_stillness()
  @time = if @is_playing { 0 } else { @length }
}

pub fn close() {
  @time = none
  @is_playing = false
}

pub fn seek(moment: Int) {
  @time = moment
  @is_playing = false
}

// The slider's own step is a millisecond, which suits dragging but not keys.
pub fn press(event: KeyEvent) {
  // With these, an arrow may be the browser's Back or Forward.
  if event.alt or event.meta { return }
  now = @time else return
  match event.key {
    "ArrowLeft" | "ArrowDown" => seek(max(now - key_step_ms, 0))
    "ArrowRight" | "ArrowUp" => seek(min(now + key_step_ms, @length))
    "Home" => seek(0)
    "End" => seek(@length)
    else => return
  }

  event.prevent_default()
}

pub fn play_or_pause() {
  if @time == @length { @time = 0 }
  @is_playing = not @is_playing
}

pub fn wants_stillness() -> Bool { Window.matches_media("(prefers-reduced-motion: reduce)") }

task advance {
  run while @is_playing

  var last_frame = await Window.next_frame()
  loop {
    now = await Window.next_frame()
    moment = @time else return

    // A hidden tab gets no frames, so a long gap counts as a short one.
    @time = min(moment + (now - last_frame).round().to_int_clamped(0, 250), @length)
    last_frame = now
    if @time == @length { @is_playing = false }
  }
}
