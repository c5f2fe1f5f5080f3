// Reads and builds rows, for the other tests in this folder.
import /src/logbook { BadLine, parse }

pub fn reread(source: Str) -> Text { parse(source).text() }

pub fn name_after_date(text: Str) -> Text { parse("2026-03-01 {text}").subjects[0].name }

pub fn bad_line(source: [u8]) -> Int? {
  _ = parse(source) catch BadLine(line) { return line.number }
  none
}

pub fn in_quotes(cell: Str) -> Text { "\"{cell.replace("\"", "\"\"")}\"" }

// A cell may be bare, or in quotes with or without padding.
pub fn spellings(cell: Str) -> List<Text> { [cell, in_quotes(cell), in_quotes(" {cell} ")] }

// Every way to write these cells as a row.
pub fn rows_of(cells: [Str], separator: Str) -> List<Text> {
  if cells.size == 1 { return spellings(cells[0]) }
  rests = rows_of(cells[1..], separator)
  spellings(cells[0]).flat_map(first => rests.map(rest => "{first}{separator}{rest}"))
}

// These mean something to the reader, so names that are built from them are the hard ones.
const pieces: List<Text> = ["9:30", "7", "pm", "UTC", "+0100", "\"", " ", ",", "Ann"]

pub fn names_of_up_to(piece_count: Size) -> List<Text> {
  var names = copy pieces
  for _ in 1..piece_count {
    names = pieces + names.flat_map(name => pieces.map(piece => name + piece))
  }

  // A name that has been read has no stray spaces.
  names.filter(name => name.trim() == name and not name.contains("  "))
}

pub table Mark | text: Str {
  comma        | ","
  semicolon    | ";"
  tab          | "\t"
}

// Whatever may come between the start of a line and the mark before its name.
pub table Lead | text: Str {
  date         | "2026-03-01"
  quoted_date  | `"2026-03-01"`
  timed        | "2026-03-01 9:30 PM"
  joined_time  | "2026-03-01T09:30Z"
  quoted_time  | `"2026-03-01 9:30"`
  time_cell    | "2026-03-01;7pm"
  empty_cells  | `"2026-03-01","","9:30",""`
  other_marks  | "2026-03-01,;\t"
  quoted_marks | `"2026-03-01";,`
  blank_cell   | "2026-03-01,\u{a0}"
}

// Every place that a time can have before a name.
pub fn lines_with(clock: Str, name: Str) -> List<Text> {
  [
    "2026-03-01 {clock} {name}",
    "2026-03-01  {clock} , {name}",
    "2026-03-01T{clock} {name}",
    "2026-03-01,{clock},{name}",
    "2026-03-01;{clock};{name}",
    "2026-03-01\t{clock}\t{name}",
    "2026-03-01,\"{clock}\",{name}",
    "2026-03-01 \"{clock}\" {name}",
    "\"2026-03-01 {clock}\",{name}",
    "\"2026-03-01T{clock}\";{name}",
    "\"2026-03-01\",\"{clock}\",{name}",
  ]
}
