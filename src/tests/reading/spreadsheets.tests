// Generated rows, with any cells of times before the name, and any notes after it.
import unicode
import /src/log_text { parse }
import ./helpers { Lead, cell_quotings, in_quotes, one_mention_of, row_quotings }

table Mark  | text: Str {
  comma     | ","
  semicolon | ";"
  tab       | "\t"
}

table Padding | text: Str {
  tight       | ""
  space       | " "
  no_break    | " \u{a0}"
}

table Person | written: Str {
  ann        | "Ann"
  listed     | "Lee, Ann"
  meal       | "Tea; toast"
  record     | `12" single`
  songs      | `"Help" and "Yesterday"`
  game       | "7"
}

// A note is built from what means something to the reader, and from any other text.
type NotePart = mark(Mark) | quote | clock | meridiem | date | other(Text)

fn note_of(parts: [NotePart]) -> Text {
  texts = parts.map(part => match part {
    :mark(mark) => "{mark.text}"
    :quote => "\""
    :clock => "9:30"
    :meridiem => "pm"
    :date => "2026-05-01"
    :other(text) => unicode.words(text).join(" ")  // This leaves no line break.
  })

  texts.join("")
}

table Time  | text: Str {
  short     | "9:30"
  clock     | "10:30"
  midnight  | "00:00:00"
  universal | "09:30Z"
  hour      | "7pm"
  meridiem  | "9:30 PM"
  narrow    | "8:15\u{202f}P.M."
  zoned     | "23:59:60 +01:00"
}

// A cell between the lead and the name, which is empty or holds only a time.
data Filler { clock: Time?, padding: Padding, is_quoted: Bool }

// All that may come before a name's cell: each lead, without the fillers and with them.
fn beginnings(clock: Time, fillers: [Filler], mark: Mark) -> List<Text> {
  var filled = ""
  for filler in fillers {
    bare: Str = filler.clock?.text else ""
    cell: Text = if filler.is_quoted { in_quotes(bare) } else { bare }
    filled.add("{filler.padding.text}{cell}{filler.padding.text}{mark.text}")
  }

  Lead.all.flat_map(lead => {
    start = "{lead.with_time(clock.text)}{mark.text}"
    [start, start + filled]
  })
}

test "no times before a name's cell, and no cells after it, change a mention's day or whose it is" (
  clock: Time,
  fillers: List<Filler>,
  mark: Mark,
  padding: Padding,
  person: Person,
  note_parts: List<NotePart>,
) {
  name = person.written
  note = note_of(note_parts)
  expected = one_mention_of(name)
  for beginning in beginnings(clock, fillers, mark) {
    for cell in cell_quotings(name) {
      if cell == name and name.contains(mark.text) { continue }  // It would be two cells.
      for padded in [cell, "{padding.text}{cell}{padding.text}"] {
        row = beginning + padded
        noted = "{row}{mark.text}{note}"

        // A spreadsheet that expects another mark quotes the row whole, and adds its own cells.
        for line in [row, noted, in_quotes(row), in_quotes(noted), "{in_quotes(row)},{note}"] {
          expect (line, parse(line)) == (line, expected)
        }
      }
    }
  }
}

test "if only empty cells follow the last time, it's the name" (
  clock: Time,
  fillers: List<Filler>,
  mark: Mark,
) {
  expected = one_mention_of("4:33")
  last_cells: List<List<Str>> = [["4:33"], ["4:33", ""], ["4:33", "", ""]]
  endings = last_cells.flat_map(cells => row_quotings(cells, mark.text))
  for beginning in beginnings(clock, fillers, mark) {
    for ending in endings {
      row = beginning + ending
      for line in [row, in_quotes(row)] { expect (line, parse(line)) == (line, expected) }
    }
  }
}
