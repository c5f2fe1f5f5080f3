// Reads and builds rows, for the other tests in this folder.
import time { Date, DayNumber }
import /src/log_text { BadLine, parse, write }
import /src/logbook { Logbook, Mention, gather }

// The date of the rows that these tests build.
pub const first_of_march: DayNumber = Date { year: 2026, month: 3, day: 1 }.day_number()

// What a row with that date should be read as.
pub fn one_mention_of(name: Str) -> Logbook { gather([Mention { day: first_of_march, name }]) }

pub fn reread(source: Str) -> Text { write(parse(source)) }

pub fn name_after_date(text: Str) -> Text { parse("2026-03-01 {text}").subjects[0].name }

pub fn bad_line(source: [u8]) -> Int? {
  _ = parse(source) catch BadLine(line) { return line.number }
  none
}

pub fn in_quotes(cell: Str) -> Text { "\"{cell.replace("\"", "\"\"")}\"" }

// A cell may be bare, or in quotes with or without padding.
pub fn cell_quotings(cell: Str) -> List<Text> { [cell, in_quotes(cell), in_quotes(" {cell} ")] }

// Every way to write these cells as a row, each with its own quoting.
pub fn row_quotings(cells: [Str], separator: Str) -> List<Text> {
  if cells.size == 1 { return cell_quotings(cells[0]) }
  rests = row_quotings(cells[1..], separator)
  cell_quotings(cells[0]).flat_map(first => rests.map(rest => "{first}{separator}{rest}"))
}

// These mean something to the reader, so names that are built from them are the hard ones.
const pieces: List<Text> = ["9:30", "7", "pm", "UTC", "+0100", "\"", " ", ",", "Ann"]

pub fn names_of_up_to(piece_count: Size) -> List<Text> {
  var names = copy pieces
  for _ in 1..piece_count {
    names = pieces + names.flat_map(name => pieces.map(piece => name + piece))
  }

  // A name that has been read has no stray spaces.
  names.filter(name => name.trim() == name and not name.contains("  "))
}

// The ways that a row can begin, where <time> stands for any time. `gap` is what would usually
// come between that and the name.
pub table Lead   | pattern: Str                  | gap: Str {
  date           | "2026-03-01"                  | " "
  quoted_date    | `"2026-03-01"`                | ","
  other_marks    | "2026-03-01,;\t"              | ","
  quoted_marks   | `"2026-03-01";,`              | ","
  blank_cell     | "2026-03-01,\u{a0}"           | ","
  timed          | "2026-03-01 <time>"           | " "
  spaced_time    | "2026-03-01  <time>"          | " , "
  joined_time    | "2026-03-01T<time>"           | " "
  comma_cell     | "2026-03-01,<time>"           | ","
  semicolon_cell | "2026-03-01;<time>"           | ";"
  tab_cell       | "2026-03-01\t<time>"          | "\t"
  quoted_cell    | `2026-03-01,"<time>"`         | ","
  quoted_time    | `2026-03-01 "<time>"`         | " "
  quoted_timed   | `"2026-03-01 <time>"`         | ","
  quoted_joined  | `"2026-03-01T<time>"`         | ";"
  all_quoted     | `"2026-03-01","<time>"`       | ","
  empty_cells    | `"2026-03-01","","<time>",""` | ","
}

pub fn Lead.with_time(self, clock: Str) -> Text { @pattern.replace("<time>", clock) }
