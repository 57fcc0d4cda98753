// Which mornings are on each page of the casebook. The first page is page 0.
import ./logbook { MorningNumber }

const page_size = 30

pub fn page_with(number: MorningNumber) -> Size {
  claim 30 * result < number <= 30 * result + 30

  (number - 1) / page_size
}

pub fn mornings_on(page: Size) -> List<MorningNumber> {
  claim result.size == 30 and every i, number in result { number == 30 * page + i + 1 }

  List.filled_by(page_size, i => page * page_size + i + 1)
}

expect page_with(1) == 0 and page_with(30) == 0 and page_with(31) == 1
expect mornings_on(page_with(250))[0] == 241
