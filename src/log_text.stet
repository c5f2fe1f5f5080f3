// Reads and writes a log, which has a row such as `2026-03-04 Ann` for each mention.
import time { Date }
import unicode
import ./cells
import ./lines
import ./logbook { Logbook, Mention }
import ./time_of_day

pub table Mistake | message: Str {
  not_utf8        | "it isn't UTF-8"
  bad_date        | "expected a real date, such as 2026-03-04, and then a name"
  no_name         | "expected a name after the date"
}

pub data BadLine { number: Int, mistake: Mistake }

const separators = ascii_set(" \t,;\n")  // The last is cells.quote_end.

// Reads a whole log. One bad line refuses it, since a skipped mention could invent a silence.
pub fn parse(source: [u8]) -> Logbook {
  var mentions = List<Mention>()
  lines.for_each(source, (number, line) => {
    row = cells.open_first(line else fail BadLine { number, mistake: :not_utf8 })
    if mentions.is_empty() and is_heading(row) { return }
    mentions.push(parse_mention(row) catch mistake { fail BadLine { number, mistake } })
  })

  logbook.gather(mentions)
}

// Whether this is a spreadsheet's row of headings, such as `date,name`.
fn is_heading(line: Str) -> Bool { first_field(line).0.equals_no_case_ascii("date") }

fn parse_mention(line: Str) -> Mention {
  (date, after_date) = split_date(line) else fail Mistake.bad_date
  name_onward = skip_times(line, after_date)
  name = unicode.words(cells.read_at(line, line.size - name_onward.size)).join(" ")
  if name.is_empty() { fail Mistake.no_name }
  Mention { day: date.day_number(), name }
}

// Passes over the times and the empty cells between a line's date and its name.
fn skip_times(line: Str, after_date: Str) -> Str {
  var rest = cells.skip_empty(after_date), is_first = true
  while time_of_day.skip_cell(rest) is some(after) {
    next = cells.skip_empty(after)
    is_before_name = if cells.is_whole(line, line.size - rest.size, line.size - after.size) {
      not next.is_empty()
    } else {
      // Only the first time may share its cell, as in `9:30 Ann`. A later one begins the name.
      is_first and not cells.trim_separators(after).is_empty()
    }

    if not is_before_name { break }
    rest = next
    is_first = false
  }

  rest
}

// Splits a line at its first run of separators.
fn first_field(line: Str) -> (Str, Str) {
  end = line.find_in(separators) else line.size
  (line[..end], line[line.skip(end, separators)..])
}

// Reads 2026-03-04, or the date of 2026-03-04T09:30:00Z as it's written, whatever its time zone.
// Returns it with the fields that follow.
fn split_date(line: Str) -> (Date, Str)? {
  (stamp, rest) = first_field(line)
  at = stamp.find('T') else return (try Date.parse(stamp), rest)
  date = try Date.parse(stamp[..at])
  (date, try time_of_day.skip(line[at + 1..]))
}

// Writes the log in the form that `parse` reads, in order of date.
pub fn write(log: Logbook) -> Text {
  var rows = List<Text>()
  for subject in log.subjects {
    name = quoted_if_needed(subject.name)
    for day in subject.days { rows.push("{Date.from_day_number(day)} {name}\n") }
  }

  rows.sorted().join("")
}

fn quoted_if_needed(name: Str) -> Text {
  reread = parse_mention("1970-01-01 {name}").name catch _ { "" }
  if reread == name { name } else { cells.quote(name) }
}
