// The casebook as the player leafs through it.
import icons { Icon }
import widgets/dialog
import widgets/list_keys { item_after, move_for }
import ./casebook { State }
import ./game
import ./logbook { Case, MorningNumber }
import ./pages { furthest_jump, last_page, mornings_on, page_with, part_on, read_morning }
import ./saves
import ./words

// style.css has this too.
const columns = 5

pub var is_open = false

fn open() {
  saves.read_again()
  @is_open = true
}

fn choose(number: MorningNumber) {
  @is_open = false
  game.go_to(number)
}

pub view CasebookButton() {
  <button class="ghost open-casebook" aria-haspopup="dialog" on.click={open()}>
    <Icon name={icons.book_open}/>"Casebook"
  </button>
}

pub view CasebookDialog() {
  var is_only_begun = false
  var wanted_page = page_with(game.case.number)
  var has_leafed = false
  var last_focused = game.case.number

  live totals = saves.casebook.totals_at(game.case.hotel)
  live begun = saves.casebook.begun_at(game.case.hotel, saves.logbook)

  // The mornings never end, but another tab can make the begun ones fewer.
  live last = if @is_only_begun { some(last_page(@begun)) } else { none }
  live page = min(@wanted_page, @last else @wanted_page)
  live shown = if @is_only_begun { part_on(@page, @begun) } else { mornings_on(@page) }
  live label = match @last {
    some(final) => "Page {@page + 1} of {final + 1}"
    none => "{@shown[0]}–{@shown[@shown.size - 1]}"
  }

  // Tab stops at just one of the page's mornings, and other keys move among them.
  live cursor = Size(@shown.find(@last_focused) else 0)

  fn press(event: KeyEvent) {
    if event.alt or event.ctrl or event.meta or @shown.is_empty() { return }
    from = @cursor
    to = if event.key is "PageUp" | "PageDown" {
      turn(if event.key == "PageUp" { -1 } else { 1 })
      min(from, @shown.size - 1)
    } else {
      step_from(from, event.key, @shown.size) else return
    }

    event.prevent_default()
    Window.focus("morning-{@shown[to]}")
  }

  fn turn(step: Int) {
    if step > 0 and @page == @last { return }
    @wanted_page = Size.of(@page + step) else return
    @has_leafed = true
  }

  fn filter(is_on: Bool) {
    @is_only_begun = is_on
    @wanted_page = if is_on { 0 } else { page_with(game.case.number) }
    @has_leafed = true
  }

  // dialogs.stet knows it by its class.
  <dialog.Dialog class="casebook" aria-labelledby="casebook-title" on.close={@is_open = false}>
    <header>
      <div>
        <h2 id="casebook-title">"The {game.case.hotel.title}'s casebook"</h2>
        <p class="totals">
          "{@totals.solved.with_commas()} solved, {@totals.unaided.with_commas()} unaided"
        </p>
      </div>
      <button class="icon ghost" aria-label="Close the casebook" on.click={@is_open = false}>
        <Icon name={icons.x}/>
      </button>
    </header>
    <div class="controls">
      <Pager label={@label} is_first={@page == 0} is_last={@page == @last} on.turn={turn(value)}/>
      <label>
        <input type="checkbox" role="switch" checked={@is_only_begun} on.change={filter(checked)}/>
        "Only begun"
      </label>
    </div>
    <p class="none-begun" role="status">
      if @shown.is_empty() {
        "There are no begun mornings at the {game.case.hotel.title}."
      }
    </p>
    <ul
      class="mornings"
      aria-label="Mornings"
      aria-describedby="casebook-keys"
      on.keydown={press(event)}
    >
      for at, number in @shown key number {
        <li>
          <Tile
            number={number}
            id="morning-{number}"
            tabindex={if at == @cursor { 0 } else { -1 }}
            on.focus={@last_focused = number}
            autofocus={number == game.case.number and not @has_leafed}
          />
        </li>
      }
    </ul>
    <GoTo/>
    <p id="casebook-keys" class="muted wide-only">
      "The arrow keys move among the mornings, and Page Up and Page Down turn the pages."
    </p>
  </dialog.Dialog>
}

// Where a key takes the focus among a page's mornings, if it's one that moves it.
fn step_from(at: Size, key: Str, count: Size) -> Size? {
  if move_for(key, :row) is some(move) { return item_after(move, at, count, :stop, _ => true) }
  item_after(try move_for(key, :column), at, count, :stop, it => it % columns == at % columns)
}

// A button that's really disabled would lose the focus.
view Pager(label: Str, is_first: Bool, is_last: Bool, on.turn: Int) {
  <nav class="pager" aria-label="Pages">
    <button class="icon" aria-label="Previous page" aria-disabled={is_first} on.click={on.turn(-1)}>
      <Icon name={icons.chevron_left}/>
    </button>
    <p aria-live="polite">{label}</p>
    <button class="icon" aria-label="Next page" aria-disabled={is_last} on.click={on.turn(1)}>
      <Icon name={icons.chevron_right}/>
    </button>
  </nav>
}

view GoTo() {
  var typed = ""
  var is_refused = false

  fn go() {
    if read_morning(@typed) is some(number) { choose(number) } else { @is_refused = true }
  }

  <form class="go-to" on.submit={go()}>
    <label>
      "Go to morning"
      <input
        inputmode="numeric"
        enterkeyhint="go"
        autocomplete="off"
        aria-invalid={@is_refused}
        aria-describedby="go-to-refusal"
        value={edit @typed}
        on.input={@is_refused = false}
      />
    </label>
    <button class="primary">"Go"</button>
    <p id="go-to-refusal" role="alert">
      if @is_refused {
        "Enter a whole number from 1 to {furthest_jump.with_commas()}."
      }
    </p>
  </form>
}

view Tile(number: MorningNumber, ...button) {
  live state = saves.casebook.state_of(Case { ..game.case, number }, saves.logbook)
  live is_present = number == game.case.number

  <button
    class="morning {look(@state)}"
    aria-label="Morning {number}, {words.state(@state)}"
    aria-current={@is_present}
    ...
    on.click={choose(number)}
  >
    <strong class.long={number >= 100_000}>"{number}"</strong>
    match @state {
      :new => {}
      :begun => <Icon name={icons.pencil}/>
      :solved(:unaided) => <Icon name={icons.star}/>
      :solved(:hinted(_)) => <Icon name={icons.lightbulb}/>
      :solved(:after_answer) => <Icon name={icons.moon}/>
      :solved(:plain) => <Icon name={icons.check}/>
    }
    <span class="wide-only">{words.state(@state)}</span>
    <span class="narrow-only">{words.short_state(@state)}</span>
    if @is_present { <small class="here">"Here"</small> }
  </button>
}

table look(state: State) -> Literal {
  :new                   => "new"
  :begun                 => "begun"
  :solved(:unaided)      => "solved unaided"
  :solved(:hinted(_))    => "solved hinted"
  :solved(:after_answer) => "solved after-answer"
  :solved(:plain)        => "solved"
}
