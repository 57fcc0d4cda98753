// The controls that go from one morning to another.
import icons { Icon }
import ./casebook_dialog { CasebookButton }
import ./game

pub view Calendar() {
  <nav class="calendar" aria-label="Mornings">
    <h2>"{game.case.hotel.title}, morning {game.case.number}"</h2>
    <CasebookButton/>
    <button
      class="icon ghost"
      aria-label="The morning before"
      disabled={game.case.number == 1}
      on.click={game.skip_mornings(-1)}
    >
      <Icon name={icons.chevron_left}/>
    </button>
    <button class="icon ghost" aria-label="The morning after" on.click={game.skip_mornings(1)}>
      <Icon name={icons.chevron_right}/>
    </button>
  </nav>
}

pub view NextMorningButton() {
  <button class="primary" on.click={game.next_morning()}>
    <Icon name={icons.sunrise}/>"Next morning"
  </button>
}
