// Reads a dated log, which has a line such as `2026-03-04 Ann` for each mention.
import time { Date, DayNumber }
import unicode

// Everything that the log says about one name. A day is listed once for each mention.
pub data Subject { name: Text, days: MentionDays }

pub type MentionDays = List<DayNumber> where it.size > 0 and it.is_sorted()

// The subjects are in the order in which they first appear, and then in the order of their names.
pub data Logbook { subjects: List<Subject> } where subjects.size > 0

pub data Mention { day: DayNumber, name: Text }

pub table Mistake | message: Str {
  not_utf8        | "it isn't UTF-8"
  bad_date        | "expected a real date, such as 2026-03-04, and then a name"
  no_name         | "expected a name after the date"
}

pub data BadLine { number: Int, mistake: Mistake }
pub data EmptyLog {}

const separators = ascii_set(" \t,;")

// Reads a whole log. One bad line refuses it, since a skipped mention could invent a silence.
pub fn parse(source: [u8]) -> Logbook {
  var mentions = List<Mention>(), number = 0
  for bytes in (source.strip_prefix("\u{feff}") else source).split('\n') {
    number += 1
    text = bytes.utf8() else fail BadLine { number, mistake: :not_utf8 }
    line = unicode.trim(text)
    if line.is_empty() or line.starts_with("#") { continue }
    if mentions.is_empty() and is_heading(line) { continue }
    mentions.push(parse_mention(line) catch mistake { fail BadLine { number, mistake } })
  }

  gather(mentions)
}

// Whether this is a spreadsheet's row of headings, such as `date,name`.
fn is_heading(line: Str) -> Bool { unquote(first_field(line).0).equals_no_case_ascii("date") }

fn parse_mention(line: Str) -> Mention {
  (stamp, rest) = first_field(line)
  date = parse_date(stamp.trim_chars("\"")) else fail Mistake.bad_date
  (second, after_second) = first_field(rest)
  has_time = is_time_cell(second) and not after_second.is_empty()
  name = unicode.words(unquote(if has_time { after_second } else { rest })).join(" ")
  if name.is_empty() { fail Mistake.no_name }
  Mention { day: date.day_number(), name }
}

// Splits a line at its first run of separators.
fn first_field(line: Str) -> (Str, Str) {
  end = line.find_in(separators) else line.size
  (line[..end], line[line.skip(end, separators)..])
}

// Reads 2026-03-04, or the date of 2026-03-04T09:30:00Z as it's written, whatever its time zone.
fn parse_date(stamp: Str) -> Date? {
  (date, clock) = stamp.cut('T')
  if clock is some(time_of_day) and not is_clock_time(time_of_day) { return none }
  Date.parse(date)
}

// A time may have quotes of its own, or end the date's. A doubled quote is part of a name.
fn is_time_cell(field: Str) -> Bool {
  cell = unicode.trim(field)
  inside = cell.strip_suffix("\"") else return is_clock_time(cell)
  is_clock_time(unicode.trim(inside.trim_prefix("\"")))
}

// Only a time's shape matters, since it's thrown away.
fn is_clock_time(field: Str) -> Bool {
  (hour, some(rest)) = field.cut(':') else return false
  hour.bytes is ['0'..='9'] | ['0'..='2', '0'..='9']
    and rest.bytes is ['0'..='5', '0'..='9', ..]
    and rest.bytes.all(byte => byte.is_digit() or ":.+-Z".has(byte))
}

// Removes the quotes that a spreadsheet puts around a cell, and any space around the text.
fn unquote(cell: Str) -> Text {
  text = unicode.trim(cell)
  if text.strip_prefix("\"") is some(rest) and rest.strip_suffix("\"") is some(inside) {
    return unicode.trim(inside).replace("\"\"", "\"")
  }

  text
}

// Groups mentions by name, whatever their case. A name is spelled as it was on its first day.
pub fn gather(take mentions: List<Mention>) -> Logbook {
  if mentions.is_empty() { fail EmptyLog {} }
  mentions.sort_by(mention => (mention.day, mention.name[..]))

  var subjects = List<Subject>()
  for _, group in mentions.group_by(mention => unicode.name_key(mention.name)) {
    subjects.push(Subject { name: group[0].name, days: group.map(mention => mention.day) })
  }

  Logbook { subjects }
}

pub fn Logbook.first_day(self) -> DayNumber {
  @subjects.map(subject => subject.days[0]).min() else panic("a logbook has a subject")
}

pub fn Logbook.last_day(self) -> DayNumber {
  @subjects.map(subject => subject.days[subject.days.size - 1]).max()
    else panic("a logbook has a subject")
}

// Writes the log in the form that `parse` reads, in order of date.
pub fn Logbook.text(self) -> Text {
  var lines = List<Text>()
  for subject in @subjects {
    name = quoted_if_needed(subject.name)
    for day in subject.days { lines.push("{Date.from_day_number(day)} {name}\n") }
  }

  lines.sorted().join("")
}

fn quoted_if_needed(name: Str) -> Text {
  reread = parse_mention("1970-01-01 {name}").name catch _ { "" }
  if reread == name { name } else { "\"{name.replace("\"", "\"\"")}\"" }
}
