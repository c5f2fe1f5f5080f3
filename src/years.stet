// The calendar year that a poster can be narrowed to.
import time { Date, DayNumber }

pub data Year { number: time.Year }

pub Year is Shown {
  fn text(self) -> Text { @number.zero_pad(4) }
}

pub Year is FromText {
  misfit = "must be four digits, such as 2027"

  fn read(text: Str) -> Year? {
    if text.size != 4 { return none }
    Year { number: try time.Year.of(try text.parse_digits(10)) }
  }
}

pub spec fn Year.has(self, day: DayNumber) -> Bool { time.date_of_epoch_day(day).year == @number }

pub fn Year.first_day(self) -> DayNumber { Date { year: @number, month: 1, day: 1 }.day_number() }

pub fn Year.last_day(self) -> DayNumber { Date { year: @number, month: 12, day: 31 }.day_number() }

test "a year runs from 1 January to 31 December" {
  expect Year { number: 1970 }.first_day() == 0 and Year { number: 1970 }.last_day() == 364
  expect Year { number: 0 }.first_day() == -719_528
  expect Year { number: 9999 }.last_day() == 2_932_896
}
