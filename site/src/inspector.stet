// The controls for the lounger that's selected.
import ./deck { letter }
import ./game
import ./notes { Arrow }
import ./paint/loungers { wave_color }
import ./selection
import ./words

pub view Inspector(lounger: Int) {
  <section class="inspector" aria-label="Lounger {letter(lounger)}">
    <p aria-live="polite"><strong>"Lounger {letter(lounger)}"</strong>" {summary(lounger)}"</p>
    <div class="choices">
      <span>"Came in"</span>
      for wave in 1..=game.puzzle.wave_count { <PickButton lounger={lounger} wave={wave}/> }
    </div>
    <div class="crossing" class.awaiting={selection.is_awaiting_cross}>
      <div class="choices">
        <span>"Cross out"</span>
        for wave in 1..=game.puzzle.wave_count { <CrossButton lounger={lounger} wave={wave}/> }
      </div>
      <div role="status">
        if selection.is_awaiting_cross { "X is waiting for a wave's digit" }
      </div>
    </div>
    <div class="links">
      for other in game.deck.neighbors[lounger] {
        <button class="small" on.click={game.cycle_arrow(lounger, other)}>
          {link(lounger, other)}
        </button>
      }
    </div>
  </section>
}

view PickButton(lounger: Int, wave: Int) {
  <button
    class="pick"
    class.impossible={not game.outlook.possible[lounger].has(wave)}
    style.background-color={wave_color(wave)}
    aria-label="Came in wave {wave}"
    aria-pressed={game.notes.has_picked(lounger, wave, game.puzzle.wave_count)}
    on.click={game.pick_wave(lounger, wave)}
  >
    "{wave}"
  </button>
}

view CrossButton(lounger: Int, wave: Int) {
  <button
    class="cross"
    aria-label="Cross out wave {wave}"
    aria-pressed={game.notes.has_cross(lounger, wave)}
    on.click={game.toggle_cross(lounger, wave)}
  >
    "{wave}"
  </button>
}

fn summary(lounger: Int) -> Text {
  possible = game.outlook.possible[lounger]
  waves = if possible.is_empty() { "no wave left" } else { words.any_wave(possible) }
  clue = game.puzzle.clues[lounger] else return "· {waves}"
  "· found {words.towels(clue)} · {waves}"
}

fn link(lounger: Int, other: Int) -> Text {
  arrow = Arrow { earlier: lounger, later: other }
  if game.notes.arrows.has(arrow) { return words.chain([lounger, other]) }
  if game.notes.arrows.has(arrow.reversed()) { return words.chain([other, lounger]) }
  "{letter(lounger)} ? {letter(other)}"
}
