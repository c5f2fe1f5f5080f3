// Reads and writes a log, which has a row such as `2026-03-04 Ann` for each mention.
//
// A row is a date, any times and empty cells, a name, and then any other cells, which are ignored.
import time { Date }
import unicode
import ./cells { Place }
import ./lines
import ./logbook { Logbook, Mention }
import ./time_of_day

pub table Mistake | message: Str {
  not_utf8        | "it isn't UTF-8"
  bad_date        | "expected a real date, such as 2026-03-04, and then a name"
  no_name         | "expected a name after the date"
}

pub data BadLine { number: Int, mistake: Mistake }

// Reads a whole log. One bad line refuses it, since a skipped mention could invent a silence.
pub fn parse(source: [u8]) -> Logbook {
  var mentions = List<Mention>()
  lines.for_each(source, (number, line) => {
    row = cells.open_first(line else fail BadLine { number, mistake: :not_utf8 })
    if mentions.is_empty() and is_heading(row) { return }
    mentions.push(parse_mention(row) catch mistake { fail BadLine { number, mistake } })
  })

  logbook.gather(mentions)
}

// Whether this is a spreadsheet's row of headings, such as `date,name`.
fn is_heading(row: Str) -> Bool { cells.split_first_word(row).0.equals_no_case_ascii("date") }

fn parse_mention(row: Str) -> Mention {
  (date, after_date) = split_date(row) else fail Mistake.bad_date
  name = unicode.words(find_name(after_date).read_value()).join(" ")
  if name.is_empty() { fail Mistake.no_name }
  Mention { day: date.day_number(), name }
}

// Reads 2026-03-04, or the date of 2026-03-04T09:30:00Z as it's written, whatever its time zone.
// Returns it with the rest of the row.
fn split_date(row: Str) -> (Date, Str)? {
  (stamp, rest) = cells.split_first_word(row)
  at = stamp.find('T') else return (try Date.parse(stamp), rest)
  date = try Date.parse(stamp[..at])
  (date, try time_of_day.skip_unquoted(row[at + 1..]))
}

// Passes over the times and the empty cells between a row's date and its name.
fn find_name(after_date: Str) -> Place {
  first = cells.next_value(after_date)
  var place = skip_first_time(first) else return first
  while skip_later_time(place) is some(next) { place = next }
  place
}

// The first time may share its cell with the name, as in `9:30 Ann`. If it's all that the row has,
// it's the name.
fn skip_first_time(place: Place) -> Place? {
  after = try time_of_day.skip(place.rest)
  if place.fills_cell(after) { return value_after_time(after) }
  if cells.has_only_separators(after) { none } else { cells.next_value(after) }
}

// A later time needs a cell to itself. Otherwise it begins the name, as in `9:30 7pm club`.
fn skip_later_time(place: Place) -> Place? {
  after = try time_of_day.skip(place.rest)
  if place.fills_cell(after) { value_after_time(after) } else { none }
}

// Returns none if only empty cells follow a time's cell, since the time is then the name.
fn value_after_time(after: Str) -> Place? {
  next = cells.next_value(after)
  if next.rest.is_empty() { none } else { next }
}

// Writes the log in the form that `parse` reads, in order of date.
pub fn write(log: Logbook) -> Text {
  var rows = List<Text>()
  for subject in log.subjects {
    name = quoted_if_needed(subject.name)
    for day in subject.days { rows.push("{Date.from_day_number(day)} {name}\n") }
  }

  rows.sorted().join("")
}

fn quoted_if_needed(name: Str) -> Text {
  reread = parse_mention("1970-01-01 {name}").name catch _ { "" }
  if reread == name { name } else { cells.quote(name) }
}
