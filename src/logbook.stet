// Reads a dated log, which has a line such as `2026-03-04 Ann` for each mention.
import time { Date, DayNumber }
import unicode
import ./cells
import ./lines
import ./names { name_key }
import ./time_of_day

// Everything that the log says about one name. A day is listed once for each mention.
pub data Subject { name: Text, days: MentionDays }

pub type MentionDays = List<DayNumber> where it.size > 0 and it.is_sorted()

// The subjects are in the order in which they first appear, and then in the order of their names.
pub data Logbook { subjects: List<Subject> } where subjects.size > 0

pub data Mention { day: DayNumber, name: Text }

pub table Mistake | message: Str {
  not_utf8        | "it isn't UTF-8"
  bad_date        | "expected a real date, such as 2026-03-04, and then a name"
  no_name         | "expected a name after the date"
}

pub data BadLine { number: Int, mistake: Mistake }
pub data EmptyLog {}

const separators = ascii_set(" \t,;\n")  // The last is cells.quote_end.

// Reads a whole log. One bad line refuses it, since a skipped mention could invent a silence.
pub fn parse(source: [u8]) -> Logbook {
  var mentions = List<Mention>()
  lines.for_each(source, (number, line) => {
    row = cells.open_first(line else fail BadLine { number, mistake: :not_utf8 })
    if mentions.is_empty() and is_heading(row) { return }
    mentions.push(parse_mention(row) catch mistake { fail BadLine { number, mistake } })
  })

  gather(mentions)
}

// Whether this is a spreadsheet's row of headings, such as `date,name`.
fn is_heading(line: Str) -> Bool { first_field(line).0.equals_no_case_ascii("date") }

fn parse_mention(line: Str) -> Mention {
  (date, after_date) = split_date(line) else fail Mistake.bad_date
  name_onward = skip_times(line, after_date)
  name = unicode.words(cells.read_at(line, line.size - name_onward.size)).join(" ")
  if name.is_empty() { fail Mistake.no_name }
  Mention { day: date.day_number(), name }
}

// Passes over the times and the empty cells between a line's date and its name.
fn skip_times(line: Str, after_date: Str) -> Str {
  var rest = cells.skip_empty(after_date), is_first = true
  while time_of_day.skip_cell(rest) is some(after) {
    next = cells.skip_empty(after)
    is_before_name = if cells.is_whole(line, line.size - rest.size, line.size - after.size) {
      not next.is_empty()
    } else {
      // Only the first time may share its cell, as in `9:30 Ann`. A later one begins the name.
      is_first and not cells.trim_separators(after).is_empty()
    }

    if not is_before_name { break }
    rest = next
    is_first = false
  }

  rest
}

// Splits a line at its first run of separators.
fn first_field(line: Str) -> (Str, Str) {
  end = line.find_in(separators) else line.size
  (line[..end], line[line.skip(end, separators)..])
}

// Reads 2026-03-04, or the date of 2026-03-04T09:30:00Z as it's written, whatever its time zone.
// Returns it with the fields that follow.
fn split_date(line: Str) -> (Date, Str)? {
  (stamp, rest) = first_field(line)
  at = stamp.find('T') else return (try Date.parse(stamp), rest)
  date = try Date.parse(stamp[..at])
  (date, try time_of_day.skip(line[at + 1..]))
}

// Groups mentions by name, however that's typed. A name is spelled as it was on its first day.
pub fn gather(take mentions: List<Mention>) -> Logbook {
  claim fails == (old mentions).is_empty()

  // The harm: a mention that's lost, or is given to a second face, could invent a silence.
  claim if succeeds {
    every mention in old mentions {
      any subject in result.subjects {
        name_key(subject.name) == name_key(mention.name) and subject.days.has(mention.day)
      }
    }
  }

  claim if succeeds {
    every i, subject in result.subjects {
      every j in 0..i { name_key(subject.name) != name_key(result.subjects[j].name) }
    }
  }

  // A subject has a day for each mention of its name, and no others.
  claim if succeeds {
    every subject in result.subjects {
      is_permutation(
        subject.days,
        (old mentions)
          .filter(mention => name_key(mention.name) == name_key(subject.name))
          .map(mention => mention.day),
      )
    }
  }

  if mentions.is_empty() { fail EmptyLog {} }
  mentions.sort_by(mention => (mention.day, mention.name[..]))

  groups = mentions.group_by(mention => name_key(mention.name))
  spec entries = groups.entry_list()
  prove every entry in entries {
    identical(entry.value, mentions.filter(mention => name_key(mention.name) == entry.key))
  }

  var subjects = List<Subject>()
  for _, group in groups {
    invariant subjects.size + _rest.size() == entries.size
    invariant every i, subject in subjects {
      subject.name == entries[i].value[0].name
        and subject.days == entries[i].value.map(mention => mention.day)
    }

    subjects.push(Subject { name: group[0].name, days: group.map(mention => mention.day) })
  }

  prove subjects.size == entries.size
  prove every mention in mentions {
    any entry in entries {
      entry.key == name_key(mention.name) and entry.value.has(mention)
    }
  }

  prove every mention in mentions {
    any subject in subjects {
      name_key(subject.name) == name_key(mention.name) and subject.days.has(mention.day)
    }
  }

  prove every i, subject in subjects {
    is_permutation(
      subject.days,
      (old mentions)
        .filter(mention => name_key(mention.name) == name_key(subject.name))
        .map(mention => mention.day),
    )
  } by {
    permutation_filter(mentions, old mentions, mention => name_key(mention.name) == entries[i].key)
    permutation_map(
      entries[i].value,
      (old mentions).filter(mention => name_key(mention.name) == entries[i].key),
      mention => mention.day,
    )
  }

  Logbook { subjects }
}

// Whether these are the days of the log's earliest and latest mentions.
pub spec fn Logbook.runs_between(self, first: Int, last: Int) -> Bool {
  (any subject in @subjects { subject.days.has(first) })
    and (any subject in @subjects { subject.days.has(last) })
    and every subject in @subjects {
      every day in subject.days { first <= day <= last }
    }
}

pub fn Logbook.first_day(self) -> DayNumber {
  claim any subject in @subjects { subject.days.has(result) }
  claim every subject in @subjects {
    every day in subject.days { result <= day }
  }

  @subjects.map(subject => subject.days[0]).min() else panic("a logbook has a subject")
}

pub fn Logbook.last_day(self) -> DayNumber {
  claim any subject in @subjects { subject.days.has(result) }
  claim every subject in @subjects {
    every day in subject.days { day <= result }
  }

  @subjects.map(subject => subject.days[subject.days.size - 1]).max()
    else panic("a logbook has a subject")
}

// Writes the log in the form that `parse` reads, in order of date.
pub fn Logbook.text(self) -> Text {
  var rows = List<Text>()
  for subject in @subjects {
    name = quoted_if_needed(subject.name)
    for day in subject.days { rows.push("{Date.from_day_number(day)} {name}\n") }
  }

  rows.sorted().join("")
}

fn quoted_if_needed(name: Str) -> Text {
  reread = parse_mention("1970-01-01 {name}").name catch _ { "" }
  if reread == name { name } else { cells.quote(name) }
}
