import icons { Icon }
import widgets/dialog
import widgets/shortcuts
import ./keys

pub view HowToPlay() {
  var is_open = false

  <button class="ghost how-to-play" on.click={@is_open = true}>
    <Icon name={icons.life_buoy}/>"How to play"
  </button>
  if @is_open {
    <dialog.Dialog class="guide" aria-label="The rules" on.close={@is_open = false}>
      <header>
        <h2>"How to play"</h2>
        <button class="primary" on.click={@is_open = false}>"To the pool"</button>
      </header>
      <Rules/>
      <AboutTheCasebook/>
      <h3>"Keys"</h3>
      <shortcuts.Sheet commands={keys.commands(1)}/>
      <p class="muted">"The other waves have their own digits."</p>
    </dialog.Dialog>
  }
}

view Rules() {
  <p>
    "By sunrise every lounger has a towel on it. The guests crept down in waves, starting with wave 1. "
    "Find each lounger's wave. There's just one answer, and you never need to guess."
  </p>
  <ul>
    <li>
      "Loungers that are joined by a line are "
      <strong>"neighbors"</strong>
      ". They never share a wave."
    </li>
    <li>
      "A clue such as "
      <span class="clue">"2"</span>
      " counts exactly the neighbors from earlier waves."
    </li>
  </ul>
  <h3>"Your notes"</h3>
  <ul>
    <li>
      <strong>"Drag"</strong>
      " from an earlier lounger to a later one, and on through as many as you like. "
      "Or click between two to draw an arrow, turn it round or remove it."
    </li>
    <li>
      "Each step along a "
      <strong>"chain"</strong>
      " needs a later wave, so arrows narrow the waves for you. "
      "A chain that needs more waves than there were turns red."
    </li>
    <li><strong>"Select"</strong> " a lounger to cross out waves, or to say which it came in."</li>
    <li>
      <strong>"Check"</strong>
      " says how many of your notes are wrong, but not which. "
      "Each backward arrow is one, and so is each true wave that you've crossed out. "
      "It uses the answer, so each check counts as a hint in the casebook."
    </li>
  </ul>
}

view AboutTheCasebook() {
  <h3>"The casebook"</h3>
  <ul>
    <li>
      "Your first win settles a morning's " <strong>"result"</strong>
      " for good: unaided, with so many hints, or after seeing the answer. "
      "Each hint or check counts when it's put up, and Undo and Clear don't take it back. Warnings are free."
    </li>
    <li>
      <strong>"Casebook"</strong>
      ", beside the morning's name, shows which of this hotel's mornings are solved, begun or new. "
      "Choose one to open it, show only the begun ones, or go to a morning by its number."
    </li>
    <li><strong>"Next morning"</strong> " passes over the mornings that have a result."</li>
  </ul>
}
