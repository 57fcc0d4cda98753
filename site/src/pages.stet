// Which mornings are on each page of the casebook. The first page is page 0.
import ./logbook { MorningNumber }

const page_size = 30
pub const furthest_jump = 1_000_000

pub fn page_with(number: MorningNumber) -> Size {
  claim 30 * result < number <= 30 * result + 30

  (number - 1) / page_size
}

pub fn mornings_on(page: Size) -> List<MorningNumber> {
  claim result.size == 30 and every i, number in result { number == 30 * page + i + 1 }

  List.filled_by(page_size, i => page * page_size + i + 1)
}

// An empty list has one page too.
pub fn last_page(numbers: [MorningNumber]) -> Size {
  claim if numbers.is_empty() {
    result == 0
  } else {
    30 * result < numbers.size <= 30 * result + 30
  }

  max(numbers.size - 1, 0) / page_size
}

pub fn part_on(page: Size, numbers: [MorningNumber]) -> List<MorningNumber> {
  require page <= last_page(numbers)
  claim result == numbers[30 * page..min(30 * page + 30, numbers.size)]

  numbers[page * page_size..min((page + 1) * page_size, numbers.size)]
}

// Reads what was typed in Go to morning.
pub fn read_morning(typed: Str) -> MorningNumber? {
  claim if result is some(number) { 1 <= number <= 1_000_000 }

  written = typed.trim()
  number = try written.replace(",", "").parse_digits(10)
  if number > furthest_jump or (written.has(',') and written != number.with_commas()) {
    return none
  }

  MorningNumber.of(number)
}

expect page_with(1) == 0 and page_with(30) == 0 and page_with(31) == 1
expect mornings_on(page_with(250))[0] == 241

expect ["1", " 250 ", "007", "1000000", "1,000,000"].filter_map(read_morning)
  == [1, 250, 7, 1_000_000, 1_000_000]

expect read_morning(each("", " ", "0", "-3", "2.5", "2,5", ",", "abc", "1e3", "1 2", "1000001"))
  is none

expect read_morning("9".repeat(30)) is none

test "every whole number up to the limit is taken" (number: Int) {
  expect read_morning("{number}")
    == if 1 <= number <= 1_000_000 { MorningNumber.of(number) } else { none }
}
