import json
import ./notes { Notes }
import ./samples { arrows }

type Few = Int where 1 <= it <= 3

fn motel(number: MorningNumber) -> Case { Case { hotel: :motel, number } }

fn result_after(events: [Event]) -> Result? {
  var casebook = Casebook()
  for event in events { casebook.enter(motel(1), event) }

  casebook.result_on(motel(1))
}

expect result_after([:hint, :answer]) is none
expect result_after([:win, :hint, :answer, :win]) == Result.unaided
expect result_after([:hint, :hint, :win, :hint]) == Result.hinted(2)
expect result_after([:hint, :answer, :hint, :win]) == Result.after_answer
expect result_after([:old_win, :win]) == Result.plain
expect result_after([:hint, :old_win]) == Result.hinted(1)

test "the next morning passes over results at its own hotel, and not over help" {
  var casebook = Casebook()
  for (number, event) in [(2, Event.win), (3, :old_win), (4, :answer), (5, :win)] {
    casebook.enter(motel(number), event)
  }

  casebook.enter(Case { hotel: :villa, number: 4 }, :win)
  expect [1, 3, 4, 6].map(it => casebook.next_unsolved(motel(it)).number) == [4, 4, 6, 7]
}

test "notes or help make a morning begun, and marking the player's place doesn't" {
  var casebook = Casebook(), logbook = Logbook {}
  for number in 1..=2 {
    logbook.record(motel(number), Notes { arrows: arrows("AB") })
  }

  logbook.record(motel(5), Notes {})
  for (number, event) in [(2, Event.win), (3, :hint), (4, :answer), (6, :old_win)] {
    casebook.enter(motel(number), event)
  }

  expect [1, 2, 3, 4, 5, 6].map(it => casebook.state_of(motel(it), logbook))
    == [State.begun, :solved(:unaided), :begun, :begun, :new, :solved(:plain)]
  expect casebook.state_of(Case { hotel: :villa, number: 1 }, logbook) == :new
  casebook.enter(motel(1), :hint)
  expect casebook.begun_at(:motel, logbook) == [1, 3, 4]
    and casebook.begun_at(:villa, logbook) == []
}

// This is written from README.md, and goes by all that has happened on one morning.
fn model_result(events: [Event]) -> Result? {
  first_win = try events.find_where(it => it is :win | :old_win)
  before = events[..first_win]
  if before.has(:answer) { return :after_answer }
  if before.has(:hint) { return :hinted(before.size) }
  if events[first_win] == :win { :unaided } else { :plain }
}

test "saved and read back after every event, the casebook agrees with a plain model" (
  history: List<(Hotel, Few, Event)>,
) {
  var casebook = Casebook()
  for (hotel, number, event) in history {
    casebook.enter(Case { hotel, number }, event)
    casebook = json.decode<Casebook>(json.encode(casebook))
  }

  for hotel in Hotel.all {
    var results = List<Result>()
    for number in 1..=3 {
      events = history.filter(it => it.0 == hotel and it.1 == number).map(it => it.2)
      expect casebook.result_on(Case { hotel, number }) == model_result(events)
      if model_result(events) is some(given) {
        results.push(given)
      } else {
        expect casebook.help_on(Case { hotel, number })
          == Help { hints: events.count(it => it == :hint), has_seen_answer: events.has(:answer) }
      }
    }

    expect casebook.totals_at(hotel)
      == Totals { solved: results.size, unaided: results.count(it => it == :unaided) }
  }
}
