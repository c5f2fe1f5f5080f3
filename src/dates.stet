// Finds a day's month, and puts dates in the poster's words.
import time { Date, DayNumber, YearMonth }

pub fn month_of(day: DayNumber) -> YearMonth {
  spec date = time.date_of_epoch_day(day)
  claim result.year == date.year and result.month == date.month

  Date.from_day_number(day).year_month()
}

// Says, for example, "9 Mar – 2 May 1911".
pub fn range_in_words(first: DayNumber, last: DayNumber) -> Text {
  from = Date.from_day_number(first)
  to = Date.from_day_number(last)
  end = "{day_and_month(to)} {to.year}"
  if from == to { return end }
  if from.year == to.year { return "{day_and_month(from)} – {end}" }
  "{day_and_month(from)} {from.year} – {end}"
}

fn day_and_month(date: Date) -> Text { "{date.day} {short_month(date.month)}" }

pub fn short_month(month: time.Month) -> Str { time.month_names[month - 1].first_bytes(3) }
