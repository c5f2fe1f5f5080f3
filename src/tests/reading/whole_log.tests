// What a log's rows add up to, and which logs are refused.
import time { Date }
import /src/log_text { BadLine, parse, write }
import /src/logbook { EmptyLog }
import ./helpers { cell_quotings, reread, row_quotings }

test "lines may come in any order, among comments and blank lines" {
  log = parse("# calls\n2026-03-04 Bo\n\n2026-01-02 Ann Lee\n2026-03-01 Ann Lee")
  expect write(log) == "2026-01-02 Ann Lee\n2026-03-01 Ann Lee\n2026-03-04 Bo\n"
  expect log.subjects.map(subject => subject.name) == ["Ann Lee", "Bo"]
  expect "{Date.from_day_number(log.first_day())}" == "2026-01-02"
  expect "{Date.from_day_number(log.last_day())}" == "2026-03-04"
}

test "a name is the same in any case, and each mention counts" {
  expect reread("2026-01-05 ZOË\n2026-01-02 Zoë\n2026-01-05 zoe\u{308}")
    == "2026-01-02 Zoë\n2026-01-05 Zoë\n2026-01-05 Zoë\n"
}

test "stray spaces and a short hour don't split a name in two" {
  expect reread("2026-01-02 9:30 Ann \t Lee\n2026-01-03 Ann Lee")
    == "2026-01-02 Ann Lee\n2026-01-03 Ann Lee\n"
}

test "a spreadsheet's export is read" {
  expect reread("\u{feff}Date,Name\r\n2026-01-02,Ann\r\n\"2026-01-03\";\"Lee, \"\"Bo\"\"\"\r\n")
    == "2026-01-02 Ann\n2026-01-03 Lee, \"Bo\"\n"
}

test "a heading is skipped however it's quoted" {
  for row in row_quotings([each("date", "Date and time"), "name"], ",") {
    for line in cell_quotings(row) {
      expect reread("{line}\n2026-03-01 Ann") == "2026-03-01 Ann\n"
    }
  }
}

test "a bad line is refused by its number" {
  expect parse("\n2026-02-30 Ann") fails BadLine { number: 2, mistake: :bad_date }
  expect parse("2026-02-03Tea") fails BadLine { number: 1, mistake: :bad_date }
  expect parse("2026-02-03 Ann\ndate,name") fails BadLine { number: 2, mistake: :bad_date }
  expect parse("2026-02-03, \"\"") fails BadLine { number: 1, mistake: :no_name }
  expect parse(concat(["2026-02-03 ", [255]])) fails BadLine { number: 1, mistake: :not_utf8 }
}

expect parse("# nothing yet\n") fails EmptyLog {}

test "damaged input is read or refused, without a panic" (position: u8, damage: Text) {
  source = "date,name\n2026-01-02T09:30 Ann\n\"2026-01-03\",\"Bo\"\n"
  at = Int(position) % source.size
  _ = parse("{source[..at]}{damage}{source[at..]}") catch _ { return }
}
