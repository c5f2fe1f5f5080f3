// How marks and quotes divide a row, and where its name ends.
import /src/log_text { BadLine, parse }
import ./helpers {
  cell_quotings, in_quotes, name_after_date, names_of_up_to, one_mention_of, reread, row_quotings,
}

test "the mark before a name is the one that ends it" {
  expect reread(`2026-04-01,"Lee, Ann",moved house`) == "2026-04-01 Lee, Ann\n"
  expect reread("2026-04-02 Lee, Ann") == "2026-04-02 Lee, Ann\n"
  expect reread("2026-04-03;Lee, Ann;12") == "2026-04-03 Lee, Ann\n"
  expect reread("2026-04-04\tLee, Ann\t12") == "2026-04-04 Lee, Ann\n"
  expect reread("2026-04-05,Lee, Ann") == "2026-04-05 Lee\n"
  expect reread("2026-04-06, Lee , by post") == "2026-04-06 Lee\n"
  expect reread("2026-04-07 9:30 Prelude #3, slowly") == "2026-04-07 Prelude #3, slowly\n"
  expect reread("2026-04-08,Tea; toast,burnt") == "2026-04-08 Tea; toast\n"
}

test "a column of notes doesn't split a friend" {
  rows = [
    "date,time,name,note",
    "2026-03-01,,Ann,",
    "2026-03-08,7pm,Ann,birthday",
    `2026-03-15,,Ann,"flat, at last",12`,
    `"2026-03-22","9:30 PM","Ann","said ""hello"""`,
    "2026-03-29 9:30,Ann,,",
    `2026-04-05,Ann,her 12" single`,
    "",
  ]
  expect reread(rows.join("\r\n")) == """
    2026-03-01 Ann
    2026-03-08 Ann
    2026-03-15 Ann
    2026-03-22 Ann
    2026-03-29 Ann
    2026-04-05 Ann

    """
}

test "with only spaces before it, a name is the whole rest of the line" {
  name = each("Lee, Ann", "Tea; toast", "Ann,", `"Ann",birthday`)
  lead = each("2026-03-01", `"2026-03-01"`, `"2026-03-01 9:30"`, "2026-03-01,9:30", `2026-03-01;""`)
  expect parse("{lead} {name}") == one_mention_of(name)
  expect reread("{lead} Ann\tLee") == "2026-03-01 Ann Lee\n"
}

test "a name that begins inside the first cell's quotes" {
  expect reread(`"2026-03-01;Ann",12`) == "2026-03-01 Ann\n"
  expect reread(`"2026-03-01 Ann",,`) == "2026-03-01 Ann\n"
  expect reread(`"2026-03-01 Ann",Lee`) == "2026-03-01 Ann Lee\n"
}

test "quotes count only around a whole cell, which may hold the date and more" {
  expect reread(`"2026-03-01;Ann",12`) == "2026-03-01 Ann\n"
  expect reread(`"2026-03-02 Ann",Lee`) == "2026-03-02 Ann Lee\n"
  expect reread(`"""2026-03-03T09:30""",Ann`) == "2026-03-03 Ann\n"
  expect reread(`"2026-03-04 9:30" Lee, Ann`) == "2026-03-04 Lee, Ann\n"
  expect reread(`"2026-03-05 9:30" PM briefing`) == "2026-03-05 PM briefing\n"
  expect reread(`2026-03-06,"Tea"; toast,burnt`) == "2026-03-06 \"Tea\"; toast\n"
  expect reread(`2026-03-07 "Help" and "Yesterday"`) == "2026-03-07 \"Help\" and \"Yesterday\"\n"
}

expect reread("2026-03-08,,flat") == "2026-03-08 flat\n"  // An empty name gives way to its note.

test "a spreadsheet that quotes every cell doesn't split a friend who has no time on some rows" {
  row = each(`"2026-03-08","","Ann"`, `"2026-03-08 ","Ann"`, `"2026-03-08,Ann"`)
  expect reread("2026-03-01,9:30,Ann\n{row}") == "2026-03-01 Ann\n2026-03-08 Ann\n"
}

expect reread(`"""2026-03-01T09:30""",Ann`) == "2026-03-01 Ann\n"  // It was exported twice.

expect name_after_date(`"Help" and "Yesterday"`) == `"Help" and "Yesterday"`

test "a quote mark inside a quoted name doesn't close a time's cell" {
  line = `2026-01-02 "10:15"" single"`
  expect parse(line).subjects[0].name == `10:15" single`
  expect reread(line) == "2026-01-02 10:15\" single\n"
}

test "a name loses no quote, unless it's written as one quoted cell" {
  for middle in names_of_up_to(4) {
    written = "\"Help{middle}\""
    name = name_after_date(written)
    expect name == written or in_quotes(name) == written
  }
}

test "a date with an unpaired quote is refused" {
  line = each(`"2026-03-01,Ann`, `2026-03-01",Ann`, `"2026-03-01T09:30 Ann`)
  expect parse(line) fails BadLine { number: 1, mistake: :bad_date }
}

test "quotes on a row's cells, or the whole row, only matter to a name that holds its mark" {
  separator = each(",", ";", "\t", ", ")
  name = each("Ann", "Lee, Ann", `12" single`, `"Help" and "Yesterday"`)
  date = each("2026-03-01", "2026-03-01 9:30 PM", "2026-03-01T09:30Z")
  layouts: List<List<Str>> = [[], [""], ["", ""], ["", "7pm"], ["7pm", ""]]
  for between in layouts {
    for row in row_quotings([date] + between + [name], separator) {
      // Without quotes, this name is two of a comma's cells.
      is_cut = separator.has(',') and row.ends_with("Lee, Ann")
      expected = one_mention_of(if is_cut { "Lee" } else { name })
      for line in cell_quotings(row) { expect (line, parse(line)) == (line, expected) }
    }
  }
}
