// Small pieces of English.
import ./casebook { Help, Result, State }
import ./deck { letter }

// "A", "A and B" or "A, B and C".
pub fn names(loungers: [Int]) -> Text { listed(loungers.map(letter), "and") }

// "wave 1", "wave 1 or 2" or "wave 1, 2 or 3".
pub fn any_wave(waves: [Int]) -> Text { "wave " + listed(waves.map(wave => "{wave}"), "or") }

pub fn towels(count: Int) -> Text {
  if count == 0 { "no towels" } else { count.with_noun("towel", "towels") }
}

pub fn only(count: Int) -> Text {
  if count == 0 { "none" } else { "only {count}" }
}

pub fn chain(loungers: [Int]) -> Text { loungers.map(letter).join(" → ") }

pub fn hints(count: Int) -> Text { count.with_noun("hint", "hints") }

pub fn wrong_notes(count: Int) -> Text {
  match count {
    0 => "Nothing wrong so far."
    1 => "1 of your notes is wrong."
    else => "{count} of your notes are wrong."
  }
}

pub fn help(taken: Help) -> Text {
  if not taken.has_seen_answer { return hints(taken.hints) }
  if taken.hints == 0 { "the answer" } else { "{hints(taken.hints)} and the answer" }
}

pub fn result(given: Result) -> Text {
  match given {
    :unaided => "Solved unaided"
    :hinted(count) => "Solved with {hints(count)}"
    :after_answer => "Solved after seeing the answer"
    :plain => "Solved"
  }
}

pub fn state(given: State) -> Text {
  match given {
    :new => "New"
    :begun => "Begun"
    :solved(how) => result(how)
  }
}

// This fits on a phone's casebook.
pub fn short_state(given: State) -> Text {
  match given {
    :solved(:unaided) => "Unaided"
    :solved(:hinted(count)) => hints(count)
    :solved(:after_answer) => "Saw answer"
    else => state(given)
  }
}

fn listed(items: [Text], conjunction: Str) -> Text {
  if items.size < 2 { return items.join("") }
  "{items[..items.size - 1].join(", ")} {conjunction} {items[items.size - 1]}"
}

expect names([0]) == "A" and names([0, 1, 3]) == "A, B and D"
expect any_wave([2, 3]) == "wave 2 or 3"
