// The attendant's desk, beside the pool, which has all of the words and buttons.
import icons { Icon }
import ./game
import ./inspector { Inspector }

pub view Desk() {
  <aside class="desk">
    <Progress/>
    if game.selected is some(lounger) { <Inspector lounger={lounger}/> }
    <Tools/>
  </aside>
}

view Progress() {
  <div class="tally">
    <p class="muted">"{game.outlook.settled_count()} of {game.deck.size()} loungers settled"</p>
    <progress
      aria-label="Loungers settled"
      max={game.deck.size()}
      value={game.outlook.settled_count()}
    ></progress>
  </div>
}

view Tools() {
  <div class="tools">
    <div class="buttons">
      <button disabled={not game.can_undo} on.click={game.undo()}>
        <Icon name={icons.undo_2}/>"Undo"
      </button>
      <button disabled={not game.can_redo} on.click={game.redo()}>
        <Icon name={icons.redo_2}/>"Redo"
      </button>
      <button disabled={game.notes.is_empty()} on.click={game.clear()}>
        <Icon name={icons.eraser}/>"Clear"
      </button>
    </div>
  </div>
}
