// The attendant's desk, beside the pool, which has all of the words and buttons.
import icons { Icon }
import widgets/dialog
import ./calendar { Calendar, NextMorningButton }
import ./casebook { Help }
import ./game
import ./helping
import ./inspector { Inspector }
import ./replay
import ./report { Report }
import ./selection
import ./words

pub view Desk() {
  <aside class="desk" tabindex="-1">
    <Calendar/>
    <Standing/>
    if replay.time is some(time) {
      <Report time={time}/>
    } else {
      <Progress/>
      <div class="counter">
        <Attendant/>
        <Tools/>
      </div>
    }
  </aside>
}

view Standing() {
  <p class="standing" class.solved={game.result is not none} role="status">
    if game.result is some(result) {
      <Icon name={icons.stamp}/>{words.result(result)}
    } else if helping.so_far != (Help {}) {
      <Icon name={icons.life_buoy}/>"Help so far: {words.help(helping.so_far)}"
    }
  </p>
}

view Progress() {
  <div class="tally">
    <p class="muted">"{game.outlook.settled_count()} of {game.deck.size()} loungers settled"</p>
    <progress
      aria-label="Loungers settled"
      max={game.deck.size()}
      value={game.outlook.settled_count()}
    ></progress>
  </div>
}

view Attendant() {
  live has_begun = selection.lounger is not none or not game.notes.is_empty()

  <div
    class="attendant"
    class.alarm={helping.remark?.tone == :alarm}
    class.idle={helping.remark is none and not game.is_solved and @has_begun}
    class.hint={helping.remark?.tone == :hint}
  >
    <div role="status">
      if helping.remark is some(remark) {
        <h2>{remark.title}</h2>
        <p>{remark.text}</p>
      } else if game.is_solved {
        <h2>"Case closed!"</h2>
        <p>
          "{words.names(game.morning.loungers_in(1))} came first. The attendant will be having a word."
        </p>
      } else {
        <Briefing/>
      }
    </div>
  </div>
}

view Briefing() {
  <h2>"Who came first?"</h2>
  <p>
    "The guests came in " <strong>"{game.puzzle.wave_count} waves"</strong>
    ", and neighbors never came in the same one. A clue of " <span class="clue">"2"</span>
    " means that exactly two neighbors' towels were there already."
  </p>
  if selection.lounger is none {
    <p>
      <strong>"Drag"</strong> " from an earlier lounger to a later one to draw an arrow. "
      <strong>"Select"</strong> " a lounger to narrow its waves."
    </p>
  }
}

view Tools() {
  if selection.lounger is some(lounger) { <Inspector lounger={lounger}/> }
  <div class="pinned">
    <CheckMessage/>
    if game.is_solved { <SolvedButtons/> } else { <HelpButtons/> }
    <div class="buttons">
      <button disabled={not game.can_undo} on.click={game.undo()}>
        <Icon name={icons.undo_2}/>"Undo"
      </button>
      <button disabled={not game.can_redo} on.click={game.redo()}>
        <Icon name={icons.redo_2}/>"Redo"
      </button>
      <button disabled={game.notes.is_empty()} on.click={game.clear()}>
        <Icon name={icons.eraser}/>"Clear"
      </button>
    </div>
  </div>
}

view CheckMessage() {
  var keeps_room = false

  // A lounger's controls stand on the message, and would drop from under the finger that ends it.
  task keep_room_for_selection {
    restart on selection.lounger

    @keeps_room = false
    await until selection.lounger is not none and helping.wrong_count is not none
    @keeps_room = true
  }

  <div class="checked" class.kept={@keeps_room} role="status">
    if helping.wrong_count is some(count) {
      // A new key has a screen reader say it again.
      <p key={helping.check_repeats}>{words.wrong_notes(count)}</p>
    }
  </div>
}

view HelpButtons() {
  <div class="buttons helping">
    // One button does both jobs, so that it keeps the focus from one hint to the next.
    <button class="primary" on.click={helping.advance_hint()}>
      if helping.hint is none {
        <Icon name={icons.lightbulb}/>"Hint"
      } else {
        <Icon name={icons.pencil}/>"Do it for me"
      }
    </button>
    <button disabled={not helping.can_check} on.click={helping.check()}>"Check"</button>
    if helping.hint is not none {
      <button on.click={helping.dismiss()}>"Hide the hint"</button>
    } else {
      <button on.click={give_up()}>"Show the answer"</button>
    }
  </div>
}

view SolvedButtons() {
  <div class="buttons">
    <button on.click={helping.show_answer()}><Icon name={icons.moon}/>"Watch the replay"</button>
    <NextMorningButton/>
  </div>
}

action give_up() {
  skip if running

  cost = if game.result is none { ", and that will go in the casebook" } else { "" }
  is_sure = await dialog.confirm(
    "Watch what happened?",
    detail: "The replay gives away every wave{cost}. Your notes will stay as they are.",
    accept: "Watch",
    decline: "Keep trying",
  )
  if is_sure { helping.show_answer() }
}
