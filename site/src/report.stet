// The desk during the replay: who has come so far, and the replay's controls.
import icons { Icon }
import ./calendar { NextMorningButton }
import ./game
import ./night
import ./paint/loungers { wave_color }
import ./replay
import ./words

pub view Report(time: Int) {
  <div class="report">
    <h2>
      if game.is_solved { "Case closed!" } else { "What really happened" }
    </h2>
    <p class="clock">{night.clock(game.puzzle.wave_count, time)}</p>
    <ol>
      for wave in 1..=game.puzzle.wave_count {
        <li class.waiting={not night.has_set_out(wave, time)}>
          <strong style.background-color={wave_color(wave)}>"Wave {wave}"</strong>
          if night.has_set_out(wave, time) {
            " {words.names(game.morning.loungers_in(wave))}"
          } else {
            " still in bed"
          }
        </li>
      }
    </ol>
  </div>
  <div class="replay-controls">
    <input
      type="range"
      aria-label="Time of night"
      min="0"
      max={replay.length}
      value={time}
      on.input={replay.seek(value)}
      on.keydown={replay.press(event)}
    />
    <div class="buttons">
      <button on.click={replay.play_or_pause()}>
        if replay.is_playing {
          <Icon name={icons.pause}/>"Pause"
        } else {
          <Icon name={icons.play}/>"Play"
        }
      </button>
      <button on.click={replay.close()}>"Back to the puzzle"</button>
    </div>
    <NextMorningButton/>
  </div>
}
