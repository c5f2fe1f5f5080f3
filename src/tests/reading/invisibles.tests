// The invisible characters that are dropped from a log, and the others that are kept.
import /src/log_text { BadLine, parse }
import /src/logbook { Mention, gather }
import ./helpers { bad_line, first_of_march, name_after_date, reread }

test "an invisible mark doesn't split a friend, but a joiner is kept" {
  lines = [
    "2026-03-01 Ann",
    "2026-03-08 \u{202a}Ann\u{202c}",
    "\u{200e}2026-03-15 9:30\u{200e} PM Ann\u{200b}",
    "\u{feff}# pasted",
    "2026-03-22,\u{2068}\"An\u{ad}n\"\u{2069},late",
    "2026-03-29 👩\u{200d}💻",
  ]
  expect reread(lines.join("\n"))
    == "2026-03-01 Ann\n2026-03-08 Ann\n2026-03-15 Ann\n2026-03-22 Ann\n2026-03-29 👩\u{200d}💻\n"
}

test "invisible marks alone are a blank line, and no name" {
  expect parse("2026-03-01 Ann\n\u{200b}\n2026-03-08 \u{200e}\n") fails BadLine {
    number: 3,
    mistake: :no_name,
  }
}

expect parse("2026-03-01 Ann\n2026-03-08 Ann\u{200e}").subjects.size == 1

const invisibles = "\u{ad}\u{200b}\u{200e}\u{200f}\u{202a}\u{202b}\u{202c}\u{202d}\u{202e}"
  + "\u{2060}\u{2066}\u{2067}\u{2068}\u{2069}\u{feff}"

test "no invisible mark, anywhere in a log, changes a mention or a bad line's number" {
  source = "Date,Name\r\n# away\n\n\"2026-03-01T9:30 pm\",\"\",\"Zoe\u{308} \"\"Z\"\"\",a\r2026-03-02 7pm Z Bo\n"
  expected = gather([
    Mention { day: first_of_march, name: "Zoe\u{308} \"Z\"" },
    Mention { day: first_of_march + 1, name: "Bo" },
  ])
  for char in invisibles.chars {
    for at in 0..=source.size {
      if not source.is_boundary(at) { continue }
      for run in ["{char}", "{char}{invisibles}"] {
        marked = "{source[..at]}{run}{source[at..]}"
        expect (marked, parse(marked)) == (marked, expected)
        expect bad_line(concat([marked, "soon Ann"])) == 6
        expect bad_line(concat([marked, [255]])) == 6
      }
    }
  }
}

test "every other character stays in a name" {
  // These planes hold all of Unicode's format characters.
  for (first, last) in [(0, 0x1_ffff), (0xe_0000, 0xe_0fff)] {
    for code in first..=last {
      char = Char.of(u32(code)) else continue
      if char.is_space() or invisibles.contains("{char}") { continue }
      expect name_after_date("A{char}n") == "A{char}n"
    }
  }
}

test "dropping a mark doesn't join broken bytes into a character" {
  for char in invisibles.chars {
    expect parse(concat(["2026-03-01 Ann", [0xe2, 0x80], "{char}", [0x8e]])) fails BadLine {
      number: 1,
      mistake: :not_utf8,
    }
  }
}
