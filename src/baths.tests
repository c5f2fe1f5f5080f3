import time { Date }
import ./log_text

fn described(source: Str) -> List<Text> {
  log = log_text.parse(source)
  prepare(Lineup(log)).map(bath => {
    "{Date.from_day_number(bath.first)} {Date.from_day_number(bath.last)} {log.subjects[bath.dye].name}"
  })
}

test "a month takes the colour of its most mentioned name, counting repeats on one day" {
  expect described("2024-02-01 Ann\n2024-02-01 Ann\n2024-02-29 Bo\n2024-03-01 Bo")
    == ["2024-02-01 2024-02-29 Ann", "2024-03-01 2024-03-31 Bo"]
}

test "a tie goes to whatever came next" {
  expect described("2026-01-01 Bo\n2026-01-02 Ann\n2026-01-03 Ann\n2026-01-04 Bo")
    == ["2026-01-01 2026-01-31 Bo"]
}

test "empty months have no dye, and the same month of another year is another bath" {
  expect described("0000-01-01 Ann\n9999-01-31 Bo\n9999-12-31 Bo")
    == ["0000-01-01 0000-01-31 Ann", "9999-01-01 9999-01-31 Bo", "9999-12-01 9999-12-31 Bo"]
}
