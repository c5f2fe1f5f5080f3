fn reread(source: Str) -> Text { parse(source).text() }

test "lines may come in any order, among comments and blank lines" {
  log = parse("# calls\n2026-03-04 Bo\n\n2026-01-02 Ann Lee\n2026-03-01 Ann Lee")
  expect log.text() == "2026-01-02 Ann Lee\n2026-03-01 Ann Lee\n2026-03-04 Bo\n"
  expect log.subjects.map(subject => subject.name) == ["Ann Lee", "Bo"]
  expect "{Date.from_day_number(log.first_day())}" == "2026-01-02"
  expect "{Date.from_day_number(log.last_day())}" == "2026-03-04"
}

test "a spreadsheet's export is read" {
  expect reread("\u{feff}Date,Name\r\n2026-01-02,Ann\r\n\"2026-01-03\";\"Lee, \"\"Bo\"\"\"\r\n")
    == "2026-01-02 Ann\n2026-01-03 Lee, \"Bo\"\n"
}

test "a time of day is ignored" {
  line = each(
    "2026-01-02T23:30:00-08:00 Ann",
    "2026-01-02 09:30\tAnn",
    "2026-01-02 09:30:00.5Z, Ann",
    "\"2026-01-02 09:30\",\"Ann\"",
  )
  expect reread(line) == "2026-01-02 Ann\n"
}

expect reread("2026-01-02 07:15") == "2026-01-02 07:15\n"  // With nothing after it, it's a name.

test "a name is the same in any case, and each mention counts" {
  expect reread("2026-01-05 ZOË\n2026-01-02 Zoë\n2026-01-05 zoe\u{308}")
    == "2026-01-02 Zoë\n2026-01-05 Zoë\n2026-01-05 Zoë\n"
}

test "a bad line is refused by its number" {
  expect parse("\n2026-02-30 Ann") fails BadLine { number: 2, mistake: :bad_date }
  expect parse("2026-02-03Tea") fails BadLine { number: 1, mistake: :bad_date }
  expect parse("2026-02-03 Ann\ndate,name") fails BadLine { number: 2, mistake: :bad_date }
  expect parse("2026-02-03, \"\"") fails BadLine { number: 1, mistake: :no_name }
  expect parse(concat(["2026-02-03 ", [255]])) fails BadLine { number: 1, mistake: :not_utf8 }
}

expect parse("# nothing yet\n") fails EmptyLog {}

test "damaged input is read or refused, without a panic" (position: u8, damage: Text) {
  source = "date,name\n2026-01-02T09:30 Ann\n\"2026-01-03\",\"Bo\"\n"
  at = Int(position) % source.size
  _ = parse("{source[..at]}{damage}{source[at..]}") catch _ { return }
}

test "stray spaces and a short hour don't split a name in two" {
  expect reread("2026-01-02 9:30 Ann \t Lee\n2026-01-03 Ann Lee")
    == "2026-01-02 Ann Lee\n2026-01-03 Ann Lee\n"
}

test "a name that looks like a time or a separator is kept by its quotes" {
  line = each(`2026-01-02 "10:15 train"`, `2026-01-02 ", and so on"`, `2026-01-02 """Bo"""`)
  expect reread(line) == "{line}\n"
}

test "a printed log reads back as itself" (name: Text) {
  log = parse("2026-01-02 {name}") catch _ { return }
  expect parse(log.text()) == log
}

test "a quote mark inside a quoted name doesn't close a time's cell" {
  line = `2026-01-02 "10:15"" single"`
  expect parse(line).subjects[0].name == `10:15" single`
  expect reread(line) == "2026-01-02 10:15\" single\n"
}

// These mean something to the reader, so names that are built from them are the hard ones.
const pieces: List<Text> = ["9:30", "7", "pm", "UTC", "+0100", "\"", " ", ",", "Ann"]

fn names_of_up_to(piece_count: Size) -> List<Text> {
  var names = copy pieces
  for _ in 1..piece_count {
    names = pieces + names.flat_map(name => pieces.map(piece => name + piece))
  }

  // A name that has been read has no stray spaces.
  names.filter(name => name.trim() == name and not name.contains("  "))
}

test "a printed log reads back as the same mentions, however like a time a name is" {
  for name in names_of_up_to(5) {
    log = gather([Mention { day: 0, name }])
    expect parse(log.text()) == log
  }
}

test "a zone after a time is ignored, and the date stays as written" {
  expect reread("2026-03-22 09:30:00 +0000 Ann") == "2026-03-22 Ann\n"
  expect reread("2026-03-29 00:10:00 +0100 Ann") == "2026-03-29 Ann\n"
  expect reread("2026-03-31 23:50 -08:00 Ann") == "2026-03-31 Ann\n"
  expect reread("2026-04-05 09:30 UTC Ann") == "2026-04-05 Ann\n"
  expect reread("2026-04-06 9:30 pm GMT Ann") == "2026-04-06 Ann\n"
  expect reread("2026-04-07T09:30:00 Z Ann") == "2026-04-07 Ann\n"
}

test "am and pm are ignored in any case, after any spaces" {
  expect reread("2026-03-01 9:30am New job") == "2026-03-01 New job\n"
  expect reread("2026-03-02 12 P.M. New job") == "2026-03-02 New job\n"
  expect reread("2026-03-03 09:30:15 p.m. New job") == "2026-03-03 New job\n"
  expect reread("2026-03-04 9:30\u{202f}PM New job") == "2026-03-04 New job\n"
  expect reread("2026-03-05 11\u{a0}am New job") == "2026-03-05 New job\n"
}

test "a time may be a spreadsheet's cell, alone or with its date" {
  rows = [
    "date,name",
    "2026-03-01 9:30 PM,Ann",
    `"2026-03-02 9:30 PM","Ann"`,
    `2026-03-03,"9:30 PM",Ann`,
    "2026-03-04;7pm;Ann",
    "2026-03-05\t09:30:00 +0100\tAnn",
    "",
  ]
  expect reread(rows.join("\r\n"))
    == "2026-03-01 Ann\n2026-03-02 Ann\n2026-03-03 Ann\n2026-03-04 Ann\n2026-03-05 Ann\n"
}

test "a name that only resembles part of a time stays whole" {
  expect reread("2026-03-01 9:30 Amy") == "2026-03-01 Amy\n"
  expect reread("2026-03-02 PM briefing") == "2026-03-02 PM briefing\n"
  expect reread("2026-03-03 7 Wonders") == "2026-03-03 7 Wonders\n"
  expect reread("2026-03-04 3 Amigos") == "2026-03-04 3 Amigos\n"
  expect reread("2026-03-05 09:30 +447700900123") == "2026-03-05 +447700900123\n"
  expect reread("2026-03-06 09:30 CET Ann") == "2026-03-06 CET Ann\n"
  expect reread("2026-03-07 09:30 Zoe") == "2026-03-07 Zoe\n"
  expect reread("2026-03-08 UTC meeting") == "2026-03-08 UTC meeting\n"
}

test "quotes and commas end a time, and a time alone is the name" {
  expect reread(`2026-03-01 "7pm club"`) == "2026-03-01 \"7pm club\"\n"
  expect reread(`2026-03-02 9:30 "PM briefing"`) == "2026-03-02 PM briefing\n"
  expect reread("2026-03-03,9:30,PM briefing") == "2026-03-03 PM briefing\n"
  expect reread("2026-03-04 9:30 PM") == "2026-03-04 9:30 PM\n"
  expect reread(`2026-03-05 8 pm "7pm club"`) == "2026-03-05 \"7pm club\"\n"
}

// Every way of putting a time together, from a few of each part.
fn sample_times() -> List<Text> {
  clocks: List<Text> = ["0:00", "9:30", "23:59:60", "12:00:00.5Z", "00:10-08:00"]
  var times = copy clocks
  for start in clocks + ["1", "07", "10", "12"] {
    for gap in ["", " ", "\u{a0}", "\u{202f}", " \u{a0} "] {
      for half in ["am", "PM", "A.m.", "p.M."] { times.push("{start}{gap}{half}") }
    }
  }

  zones: List<Text> = ["", " Z", " UTC", " GMT", " +1400", " -0000", " +05:30", " -08:00"]
  times.flat_map(clock => zones.map(zone => clock + zone))
}

// Every place that a time can have before a name.
fn lines_with(clock: Str, name: Str) -> List<Text> {
  [
    "2026-03-01 {clock} {name}",
    "2026-03-01  {clock} , {name}",
    "2026-03-01T{clock} {name}",
    "2026-03-01,{clock},{name}",
    "2026-03-01;{clock};{name}",
    "2026-03-01\t{clock}\t{name}",
    "2026-03-01,\"{clock}\",{name}",
    "2026-03-01 \"{clock}\" {name}",
    "\"2026-03-01 {clock}\",{name}",
    "\"2026-03-01T{clock}\";{name}",
    "\"2026-03-01\",\"{clock}\",{name}",
  ]
}

test "no time changes a mention's day or whose it is" {
  name = each(
    "Ann",
    "Amy",
    "pm's office",
    "Zoe",
    "GMT+1",
    "+01000",
    "7 Wonders",
    "CET Ann",
    `"PM"`,
    `"UTC meeting"`,
    `"7pm club"`,
    `"9:30 PM"`,
    `"7pm"" club"`,
  )
  untimed = parse("2026-03-01 {name}")
  for clock in sample_times() {
    for line in lines_with(clock, name) { expect (line, parse(line)) == (line, untimed) }
  }
}

test "any time with nothing after it is the name" {
  for clock in sample_times() {
    name = unicode.words(clock).join(" ")
    expect parse("2026-03-01 {clock}").subjects[0].name == name
    expect parse("2026-03-01,\"{clock}\"").subjects[0].name == name
  }
}

test "after any time, a comma, semicolon or tab keeps the name whole" {
  separator = each(",", ";", "\t", ", ", " \t")
  name = each("PM briefing", "UTC meeting", "+0100")
  for clock in sample_times() {
    expect parse("2026-03-01 {clock}{separator}{name}").subjects[0].name == name
  }
}

fn name_after_date(text: Str) -> Text { parse("2026-03-01 {text}").subjects[0].name }

test "what is nearly a time stays in the name" {
  name = each(
    "0 am Ann",
    "00am Ann",
    "13pm Ann",
    "007 pm Ann",
    "7 UTC Ann",
    "7,pm Ann",
    "9:30pmZ Ann",
    "9:30UTC Ann",
    "9:60 pm Ann",
    `9:30"" Ann`,
  )
  expect name_after_date(name) == name
}

test "what is nearly am, pm or a zone stays in the name" {
  name = each(
    "a.m Ann",
    "pm. Ann",
    "utc Ann",
    "z Ann",
    "+100 Ann",
    "+1:00 Ann",
    "+01o0 Ann",
    "0100 Ann",
    `Z"L Ann`,
  )
  expect name_after_date("9:30 {name}") == name
}

test name_after_date {
  "9:30 am pm Ann"            => "pm Ann"
  "9:30 UTC pm Ann"           => "pm Ann"
  "9:30 +0100 UTC Ann"        => "UTC Ann"
  "9:30 7pm club"             => "7pm club"
  "9:30\u{a0}Ann"             => "Ann"
  "7\u{a0}pm\u{a0}Z\u{a0}Ann" => "Ann"
  `" 7pm ",Ann`               => "Ann"
}

test "a time that is joined to its date is never the name" {
  clock = each("09:30", "09:30 PM", "09:30 UTC")
  expect parse("2026-03-01T{clock}") fails BadLine { number: 1, mistake: :no_name }
}

expect reread(`"""2026-03-01T09:30""",Ann`) == "2026-03-01 Ann\n"  // It was exported twice.

test "a log whose lines end in CR alone keeps its mentions" {
  expect reread("2026-01-01 Ann\r2026-01-05 Bo\r") == "2026-01-01 Ann\n2026-01-05 Bo\n"
  expect reread("date,name\r2026-01-01,Ann\r") == "2026-01-01 Ann\n"
  expect reread("2026-01-01 Ann\n# away\r2026-01-12 Ann\n") == "2026-01-01 Ann\n2026-01-12 Ann\n"
}

// Every way that Unicode has to end a line.
table Ending      | text: Str {
  line_feed       | "\n"
  carriage_return | "\r"
  both            | "\r\n"
  vertical_tab    | "\u{b}"
  form_feed       | "\u{c}"
  next_line       | "\u{85}"
  line_separator  | "\u{2028}"
  paragraph       | "\u{2029}"
}

// In UTF-8, Å ends with the same byte as `next_line`, and … begins like `line_separator`.
table Friend | written: Str {
  plain      | "Ann Lee"
  accented   | "Åsa…"
}

type Line = mention(u8, Friend) | comment | blank

test "however its lines end, a log has each mention, and a bad line has its number" (
  lines: List<(Line, Ending)>,
) {
  var source = "1970-01-01 Bo\n", mentions: List<Mention> = [Mention { day: 0, name: "Bo" }]
  for (line, ending) in lines {
    match line {
      :mention(day, friend) => {
        mentions.push(Mention { day: Int(day), name: friend.written })
        source.add("{Date.from_day_number(Int(day))} {friend.written}")
      }
      :comment => source.add("# away")
      :blank => source.add(" ")
    }

    source.add(ending.text)
  }

  expect parse(source) == gather(mentions)

  expect bad_line(concat([source, "soon Ann"])) == lines.size + 2
  expect bad_line(concat([source, [255]])) == lines.size + 2
}

fn bad_line(source: [u8]) -> Int? {
  _ = parse(source) catch BadLine(line) { return line.number }
  none
}

test "a spreadsheet that quotes every cell doesn't split a friend who has no time on some rows" {
  row = each(`"2026-03-08","","Ann"`, `"2026-03-08 ","Ann"`, `"2026-03-08,Ann"`)
  expect reread("2026-03-01,9:30,Ann\n{row}") == "2026-03-01 Ann\n2026-03-08 Ann\n"
}

expect name_after_date(`"Help" and "Yesterday"`) == `"Help" and "Yesterday"`

fn in_quotes(cell: Str) -> Text { "\"{cell.replace("\"", "\"\"")}\"" }

// A cell may be bare, or in quotes with or without padding.
fn spellings(cell: Str) -> List<Text> { [cell, in_quotes(cell), in_quotes(" {cell} ")] }

// Every way to write these cells as a row.
fn rows_of(cells: [Str], separator: Str) -> List<Text> {
  if cells.size == 1 { return spellings(cells[0]) }
  rests = rows_of(cells[1..], separator)
  spellings(cells[0]).flat_map(first => rests.map(rest => "{first}{separator}{rest}"))
}

test "quotes on a row's cells, or the whole row, only matter to a name that holds its mark" {
  separator = each(",", ";", "\t", ", ")
  name = each("Ann", "Lee, Ann", `12" single`, `"Help" and "Yesterday"`)
  date = each("2026-03-01", "2026-03-01 9:30 PM", "2026-03-01T09:30Z")
  layouts: List<List<Str>> = [[], [""], ["", ""], ["", "7pm"], ["7pm", ""]]
  for between in layouts {
    for row in rows_of([date] + between + [name], separator) {
      // Without quotes, this name is two of a comma's cells.
      is_cut = separator.has(',') and row.ends_with("Lee, Ann")
      expected = gather([Mention { day: 20_513, name: if is_cut { "Lee" } else { name } }])
      for line in spellings(row) { expect (line, parse(line)) == (line, expected) }
    }
  }
}

test "a heading is skipped however it's quoted" {
  for row in rows_of([each("date", "Date and time"), "name"], ",") {
    for line in spellings(row) {
      expect reread("{line}\n2026-03-01 Ann") == "2026-03-01 Ann\n"
    }
  }
}

test "a name loses no quote, unless it's written as one quoted cell" {
  for middle in names_of_up_to(4) {
    written = "\"Help{middle}\""
    name = name_after_date(written)
    expect name == written or in_quotes(name) == written
  }
}

test "a date with an unpaired quote is refused" {
  line = each(`"2026-03-01,Ann`, `2026-03-01",Ann`, `"2026-03-01T09:30 Ann`)
  expect parse(line) fails BadLine { number: 1, mistake: :bad_date }
}

test "a column of notes doesn't split a friend" {
  rows = [
    "date,time,name,note",
    "2026-03-01,,Ann,",
    "2026-03-08,7pm,Ann,birthday",
    `2026-03-15,,Ann,"flat, at last",12`,
    `"2026-03-22","9:30 PM","Ann","said ""hello"""`,
    "2026-03-29 9:30,Ann,,",
    `2026-04-05,Ann,her 12" single`,
    "",
  ]
  expect reread(rows.join("\r\n")) == """
    2026-03-01 Ann
    2026-03-08 Ann
    2026-03-15 Ann
    2026-03-22 Ann
    2026-03-29 Ann
    2026-04-05 Ann

    """
}

test "the mark before a name is the one that ends it" {
  expect reread(`2026-04-01,"Lee, Ann",moved house`) == "2026-04-01 Lee, Ann\n"
  expect reread("2026-04-02 Lee, Ann") == "2026-04-02 Lee, Ann\n"
  expect reread("2026-04-03;Lee, Ann;12") == "2026-04-03 Lee, Ann\n"
  expect reread("2026-04-04\tLee, Ann\t12") == "2026-04-04 Lee, Ann\n"
  expect reread("2026-04-05,Lee, Ann") == "2026-04-05 Lee\n"
  expect reread("2026-04-06, Lee , by post") == "2026-04-06 Lee\n"
  expect reread("2026-04-07 9:30 Prelude #3, slowly") == "2026-04-07 Prelude #3, slowly\n"
  expect reread("2026-04-08,Tea; toast,burnt") == "2026-04-08 Tea; toast\n"
}

table Mark  | text: Str {
  comma     | ","
  semicolon | ";"
  tab       | "\t"
}

// Whatever may come between the start of a line and the mark before its name.
table Lead     | text: Str {
  date         | "2026-03-01"
  quoted_date  | `"2026-03-01"`
  timed        | "2026-03-01 9:30 PM"
  joined_time  | "2026-03-01T09:30Z"
  quoted_time  | `"2026-03-01 9:30"`
  time_cell    | "2026-03-01;7pm"
  empty_cells  | `"2026-03-01","","9:30",""`
  other_marks  | "2026-03-01,;\t"
  quoted_marks | `"2026-03-01";,`
  blank_cell   | "2026-03-01,\u{a0}"
}

table Padding | text: Str {
  tight       | ""
  space       | " "
  no_break    | " \u{a0}"
}

table Person | written: Str {
  ann        | "Ann"
  listed     | "Lee, Ann"
  meal       | "Tea; toast"
  record     | `12" single`
  songs      | `"Help" and "Yesterday"`
  game       | "7"
}

// A note is built from what means something to the reader, and from any other text.
type NotePart = mark(Mark) | quote | clock | meridiem | date | other(Text)

fn note_of(parts: [NotePart]) -> Text {
  texts = parts.map(part => match part {
    :mark(mark) => "{mark.text}"
    :quote => "\""
    :clock => "9:30"
    :meridiem => "pm"
    :date => "2026-05-01"
    :other(text) => unicode.words(text).join(" ")  // This leaves no line break.
  })

  texts.join("")
}

test "no cell after a name's changes a mention's day or whose it is" (
  lead: Lead,
  mark: Mark,
  padding: Padding,
  person: Person,
  note: List<NotePart>,
) {
  name = person.written
  expected = gather([Mention { day: 20_513, name }])
  for cell in spellings(name) {
    if cell == name and name.contains(mark.text) { continue }  // It would be two cells.
    row = "{lead.text}{mark.text}{padding.text}{cell}{padding.text}"
    noted = "{row}{mark.text}{note_of(note)}"

    // A spreadsheet that expects another mark quotes the row whole, and adds its own cells.
    for line in [row, noted, in_quotes(noted), "{in_quotes(row)},{note_of(note)}"] {
      expect (line, parse(line)) == (line, expected)
    }
  }
}

test "with only spaces before it, a name is the whole rest of the line" {
  name = each("Lee, Ann", "Tea; toast", "Ann,", `"Ann",birthday`)
  lead = each("2026-03-01", `"2026-03-01"`, `"2026-03-01 9:30"`, "2026-03-01,9:30", `2026-03-01;""`)
  expect parse("{lead} {name}") == gather([Mention { day: 20_513, name }])
  expect reread("{lead} Ann\tLee") == "2026-03-01 Ann Lee\n"
}

test "a name that begins inside the first cell's quotes" {
  expect reread(`"2026-03-01;Ann",12`) == "2026-03-01 Ann\n"
  expect reread(`"2026-03-01 Ann",,`) == "2026-03-01 Ann\n"
  expect reread(`"2026-03-01 Ann",Lee`) == "2026-03-01 Ann Lee\n"
}

test "an invisible mark doesn't split a friend, but a joiner is kept" {
  lines = [
    "2026-03-01 Ann",
    "2026-03-08 \u{202a}Ann\u{202c}",
    "\u{200e}2026-03-15 9:30\u{200e} PM Ann\u{200b}",
    "\u{feff}# pasted",
    "2026-03-22,\u{2068}\"An\u{ad}n\"\u{2069},late",
    "2026-03-29 👩\u{200d}💻",
  ]
  expect reread(lines.join("\n"))
    == "2026-03-01 Ann\n2026-03-08 Ann\n2026-03-15 Ann\n2026-03-22 Ann\n2026-03-29 👩\u{200d}💻\n"
}

test "invisible marks alone are a blank line, and no name" {
  expect parse("2026-03-01 Ann\n\u{200b}\n2026-03-08 \u{200e}\n") fails BadLine {
    number: 3,
    mistake: :no_name,
  }
}

expect parse("2026-03-01 Ann\n2026-03-08 Ann\u{200e}").subjects.size == 1

const invisibles = "\u{ad}\u{200b}\u{200e}\u{200f}\u{202a}\u{202b}\u{202c}\u{202d}\u{202e}"
  + "\u{2060}\u{2066}\u{2067}\u{2068}\u{2069}\u{feff}"

test "no invisible mark, anywhere in a log, changes a mention or a bad line's number" {
  source = "Date,Name\r\n# away\n\n\"2026-03-01T9:30 pm\",\"\",\"Zoe\u{308} \"\"Z\"\"\",a\r2026-03-02 7pm Z Bo\n"
  expected =
    gather([Mention { day: 20_513, name: "Zoe\u{308} \"Z\"" }, Mention { day: 20_514, name: "Bo" }])
  for char in invisibles.chars {
    for at in 0..=source.size {
      if not source.is_boundary(at) { continue }
      for run in ["{char}", "{char}{invisibles}"] {
        marked = "{source[..at]}{run}{source[at..]}"
        expect (marked, parse(marked)) == (marked, expected)
        expect bad_line(concat([marked, "soon Ann"])) == 6
        expect bad_line(concat([marked, [255]])) == 6
      }
    }
  }
}

test "every other character stays in a name" {
  // These planes hold all of Unicode's format characters.
  for (first, last) in [(0, 0x1_ffff), (0xe_0000, 0xe_0fff)] {
    for code in first..=last {
      char = Char.of(u32(code)) else continue
      if char.is_space() or invisibles.contains("{char}") { continue }
      expect name_after_date("A{char}n") == "A{char}n"
    }
  }
}

test "dropping a mark doesn't join broken bytes into a character" {
  for char in invisibles.chars {
    expect parse(concat(["2026-03-01 Ann", [0xe2, 0x80], "{char}", [0x8e]])) fails BadLine {
      number: 1,
      mistake: :not_utf8,
    }
  }
}

test "an end time isn't the name" {
  rows = [
    "2026-03-01 00:00:00,09:30:00,Ann",
    "2026-03-02;7pm;8:15 PM;1:15;Lee, Ann;late",
    `"2026-03-03","9:30 AM","10:30 AM","Ann","flat"`,
    "2026-03-04\t9:30\t\t10:30 +0100\tAnn",
    "2026-03-05T09:30Z,10:30,1:00,Ann,11:00",
    "2026-03-06,9:30,4:33,Cage",
  ]
  expect reread(rows.join("\n")) == """
    2026-03-01 Ann
    2026-03-02 Lee, Ann
    2026-03-03 Ann
    2026-03-04 Ann
    2026-03-05 Ann
    2026-03-06 Cage

    """
}

test "after several times, a name may still look like one" {
  expect reread("2026-03-01,9:30,10:30,") == "2026-03-01 10:30\n"
  expect reread("2026-03-02,9:30,7pm club,quiz") == "2026-03-02 \"7pm club\"\n"
  expect reread("2026-03-03,9:30,10:30,7pm club,quiz") == "2026-03-03 \"7pm club\"\n"
  expect reread("2026-03-04,9:30,10:30,PM briefing") == "2026-03-04 PM briefing\n"
  expect reread("2026-03-05,9:30,10:30,4:33") == "2026-03-05 4:33\n"
  expect reread("2026-03-06,9:30,Ann,10:30,flat") == "2026-03-06 Ann\n"
}

table Stamp   | text: Str {
  date        | "2026-03-01"
  midnight    | "2026-03-01 00:00:00"
  joined_time | "2026-03-01T09:30Z"
}

// What a cell between the date and the name may hold.
table Filler | text: Str {
  empty      | ""
  clock      | "10:30"
  hour       | "7pm"
  meridiem   | "8:15\u{202f}P.M."
  zoned      | "23:59:60 +01:00"
}

data Cell { filler: Filler, padding: Padding, is_quoted: Bool }

fn row_of(stamp: Stamp, is_quoted: Bool, between: [Cell], mark: Mark) -> Text {
  var row: Text = if is_quoted { in_quotes(stamp.text) } else { stamp.text }
  for cell in between {
    text: Text = if cell.is_quoted { in_quotes(cell.filler.text) } else { cell.filler.text }
    row.add("{mark.text}{cell.padding.text}{text}{cell.padding.text}")
  }

  row
}

test "no cells of times before a name change a mention's day or whose it is" (
  stamp: Stamp,
  is_quoted: Bool,
  between: List<Cell>,
  mark: Mark,
  person: Person,
  note: List<NotePart>,
) {
  name = person.written
  expected = gather([Mention { day: 20_513, name }])
  for cell in spellings(name) {
    if cell == name and name.contains(mark.text) { continue }  // It would be two cells.
    row = "{row_of(stamp, is_quoted, between, mark)}{mark.text}{cell}"
    for line in [row, in_quotes(row), "{row}{mark.text}{note_of(note)}"] {
      expect (line, parse(line)) == (line, expected)
    }
  }
}

test "if only empty cells follow the last time, it's the name" (
  stamp: Stamp,
  is_quoted: Bool,
  between: List<Cell>,
  mark: Mark,
) {
  expected = gather([Mention { day: 20_513, name: "4:33" }])
  endings: List<List<Str>> = [["4:33"], ["4:33", ""], ["4:33", "", ""]]
  for last in endings {
    for ending in rows_of(last, mark.text) {
      row = "{row_of(stamp, is_quoted, between, mark)}{mark.text}{ending}"
      for line in [row, in_quotes(row)] { expect (line, parse(line)) == (line, expected) }
    }
  }
}

test "a later time stays in the name, unless it has a cell to itself" {
  expect name_after_date("9:30 10:30 Ann") == "10:30 Ann"
  expect name_after_date("9:30 10:30,Ann") == "10:30,Ann"
  expect name_after_date("9:30,10:30 Ann,flat") == "10:30 Ann"
  expect name_after_date("9:30;4:33, Cage;piano") == "4:33, Cage"
  expect name_after_date(`9:30,"4:33" again,piano`) == `"4:33" again`
}

test "a time in its date's cell isn't the name of an empty quoted cell" {
  line = each(`2026-03-01 9:30,""`, `"2026-03-01 9:30",""`, `2026-03-01T9:30,""`)
  expect parse(line) fails BadLine { number: 1, mistake: :no_name }
}
