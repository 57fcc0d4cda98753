// What's kept for good about each morning: the help that was taken, and then its result.
import json { Json }
import ./hotels { Hotel }
import ./logbook { Case, Logbook, MorningNumber }

pub data Help { hints: Size = 0, has_seen_answer: Bool = false }

// A `plain` result is from before help was counted.
pub type Result = unaided | hinted(Size) | after_answer | plain

// An `old_win` is one that was found in the saved notes, so nobody saw how it came about.
pub type Event = hint | answer | win | old_win

pub type State = new | begun | solved(Result)
pub data Totals { solved: Int, unaided: Int }

// The results pile up, so they're saved by hotel, which takes less than half the room.
pub type Casebook {
  help: Map<Case, Help> = Map(),
  results: Map<Hotel, Map<MorningNumber, Result>> = Map(),
}
  // A result is never changed or lost.
  claim every method {
    every case: Case {
      if (old self).result_on(case) is some(given) { @result_on(case) == given }
    }
  }

pub Help is Json
pub Result is Json

// Saves know the results by their old name.
pub Casebook is Json { results as "verdicts" }

pub fn Casebook.new() -> Casebook { Casebook {} }

pub fn Casebook.result_on(self, case: Case) -> Result? {
  (try @results.get(case.hotel)).get(case.number)
}

// The help so far. Once there's a result, that tells of it instead.
pub fn Casebook.help_on(self, case: Case) -> Help { @help.get(case) else Help {} }

pub fn Casebook.state_of(self, case: Case, logbook: Logbook) -> State {
  spec has_notes = any entry in logbook.entries {
    entry.case == case and not entry.notes.is_empty()
  }

  claim match result {
    :solved(given) => @result_on(case) == given
    :begun => @result_on(case) is none and (has_notes or @help_on(case) != Help {})
    :new => @result_on(case) is none and not has_notes and @help_on(case) == Help {}
  }

  if @result_on(case) is some(given) { return :solved(given) }
  is_begun = @help_on(case) != Help {}
    or logbook.entries.any(it => it.case == case and not it.notes.is_empty())
  if is_begun { :begun } else { :new }
}

// A hotel's begun mornings, lowest first.
pub fn Casebook.begun_at(self, hotel: Hotel, logbook: Logbook) -> List<MorningNumber> {
  claim every number: MorningNumber {
    result.has(number) == (@state_of(Case { hotel, number }, logbook) == :begun)
  }

  claim every i in 1..result.size { result[i - 1] < result[i] }

  known = @help.keys() + logbook.entries.map(it => it.case)
  begun = known.filter(it => it.hotel == hotel and @state_of(it, logbook) == :begun)
  Set.of(begun.map(it => it.number)).into_list().sorted()
}

pub fn Casebook.totals_at(self, hotel: Hotel) -> Totals {
  results = @results.get(hotel) else return Totals { solved: 0, unaided: 0 }
  Totals { solved: results.size, unaided: results.count((_, it) => it == :unaided) }
}

// The nearest later morning at the same hotel that has no result.
pub fn Casebook.next_unsolved(self, case: Case) -> Case {
  claim result.hotel == case.hotel and result.number > case.number and @result_on(result) is none
  claim every skipped: Case {
    if skipped.hotel == case.hotel and case.number < skipped.number < result.number {
      @result_on(skipped) is not none
    }
  }

  var next = Case { ..case, number: case.number + 1 }
  while @result_on(next) is not none { next.number += 1 }

  next
}

pub fn Casebook.enter(edit self, case: Case, event: Event) {
  spec was = old self
  spec help = was.help_on(case)
  claim every other: Case {
    other == case
      or (@result_on(other) == was.result_on(other) and @help_on(other) == was.help_on(other))
  }

  claim if was.result_on(case) is none {
    match event {
      :hint => @result_on(case) is none
        and @help_on(case).hints == help.hints + 1
        and @help_on(case).has_seen_answer == help.has_seen_answer
      :answer => @result_on(case) is none
        and @help_on(case) == Help { ..help, has_seen_answer: true }
      :win | :old_win => match @result_on(case) {
        some(:after_answer) => help.has_seen_answer
        some(:hinted(count)) => count > 0 and help == Help { hints: count }
        some(:unaided) => help == Help {} and event == :win
        some(:plain) => help == Help {} and event == :old_win
        none => false
      }
    }
  }

  if @result_on(case) is not none { return }
  taken = @help_on(case)
  match event {
    :hint => @help[case] = Help { ..taken, hints: taken.hints + 1 }
    :answer => @help[case] = Help { ..taken, has_seen_answer: true }
    :win | :old_win => {
      given = judge(taken, is_old: event == :old_win)
      @results.get_or_insert(case.hotel, Map())[case.number] = given
      _ = @help.swap_remove(case)
    }
  }
}

fn judge(help: Help, is_old: Bool) -> Result {
  if help.has_seen_answer { return :after_answer }
  if help.hints > 0 { return :hinted(help.hints) }
  if is_old { :plain } else { :unaided }
}

// Whatever happens, on whichever mornings, a result owns up to all the help before the first win.
// The page never calls this. It plays out any history, so that a claim can speak of all of them.
pub fn never_flatters(before: [(Case, Event)], since: [(Case, Event)], case: Case) -> Casebook {
  require not before.has((case, :win)) and not before.has((case, :old_win))

  spec hints = before.count(it => it == (case, :hint))
  spec has_seen_answer = before.has((case, :answer))
  claim match result.result_on(case) {
    some(:after_answer) => has_seen_answer
    some(:hinted(count)) => count == hints and hints > 0 and not has_seen_answer
    some(:unaided) => hints == 0 and not has_seen_answer
    else => false
  }

  var casebook = Casebook()
  for at, step in before {
    invariant casebook.result_on(case) is none
    invariant casebook.help_on(case).hints == before[..at].count(it => it == (case, :hint))
    invariant casebook.help_on(case).has_seen_answer == before[..at].has((case, :answer))

    casebook.enter(step.0, step.1)
  }

  casebook.enter(case, :win)
  first = casebook.result_on(case)
  for step in since {
    invariant casebook.result_on(case) == first

    casebook.enter(step.0, step.1)
  }

  casebook
}
