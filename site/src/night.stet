// The timetable of the replay. Night falls, each wave has its turn, and the sun comes up.
// Times are milliseconds from the start.

const dusk_ms = 800
const creep_ms = 2000
const unroll_ms = 600
const flee_ms = 1100
const wave_ms = creep_ms + unroll_ms + flee_ms
const sunrise_ms = 2400

pub fn length(wave_count: Int) -> Int { sets_out(wave_count + 1) + sunrise_ms }

fn sets_out(wave: Int) -> Int { dusk_ms + (wave - 1) * wave_ms }
fn arrives(wave: Int) -> Int { sets_out(wave) + creep_ms }
fn leaves(wave: Int) -> Int { arrives(wave) + unroll_ms }

// This makes the replay agree with the clues. From the moment that a wave is announced, or any of
// its guests or towels shows, the earlier towels are all down and their owners have gone.
pub proof fn waves_take_turns(earlier: u8, later: u8, time: u32) {
  claim if earlier < later { leaves(earlier) < sets_out(later) }
  claim if earlier < later and shows(later, time) {
    unrolled(earlier, time) == 1.0 and walked(earlier, time) == 0.0 and not is_out(earlier, time)
  }
}

spec fn shows(wave: u8, time: u32) -> Bool {
  has_set_out(wave, time)
    or is_out(wave, time)
    or walked(wave, time) != 0.0
    or unrolled(wave, time) != 0.0
}

// A towel only unrolls while its guest is standing at the lounger, and a guest only moves in view.
pub proof fn guests_lay_their_towels(wave: u8, time: u32) {
  claim unrolled(wave, time) == 0.0 or unrolled(wave, time) == 1.0 or walked(wave, time) == 1.0
  claim if walked(wave, time) != 0.0 { is_out(wave, time) }
  claim if is_leaving(wave, time) { unrolled(wave, time) == 1.0 }
}

// The replay starts on a bare deck, and every towel is down before the sun begins to rise.
pub proof fn every_wave_comes(wave: u8, wave_count: u8, time: u32) {
  require 1 <= wave <= wave_count

  claim not shows(wave, 0)
  claim if sunrise(wave_count, time) != 0.0 {
    unrolled(wave, time) == 1.0 and not is_out(wave, time)
  }

  claim sunrise(wave_count, length(wave_count)) == 1.0
}

pub fn has_set_out(wave: Int, time: Int) -> Bool { time >= sets_out(wave) }
pub fn is_out(wave: Int, time: Int) -> Bool { sets_out(wave) <= time < sets_out(wave + 1) }
pub fn is_leaving(wave: Int, time: Int) -> Bool { time >= leaves(wave) }

// How far a wave's guests are from the gate, where 1 is at their loungers.
pub fn walked(wave: Int, time: Int) -> F64 {
  share(time - sets_out(wave), creep_ms) - share(time - leaves(wave), flee_ms)
}

pub fn unrolled(wave: Int, time: Int) -> F64 { share(time - arrives(wave), unroll_ms) }
pub fn dusk(time: Int) -> F64 { share(time, dusk_ms) }

pub fn sunrise(wave_count: Int, time: Int) -> F64 {
  share(time - sets_out(wave_count + 1), sunrise_ms)
}

// The hotel's clock, which runs from 4:00 to 6:30.
pub fn clock(wave_count: Int, time: Int) -> Text {
  minutes = 150 * time / length(wave_count)
  "{4 + minutes / 60}:{(minutes % 60).zero_pad(2)} am"
}

fn share(part: Int, whole: Int) -> F64 { F64(part.clamp(0, whole)) / F64(whole) }

expect clock(3, 0) == "4:00 am" and clock(3, length(3)) == "6:30 am"

expect walked(2, sets_out(2)) == 0.0
  and walked(2, leaves(2)) == 1.0
  and walked(2, sets_out(3)) == 0.0
