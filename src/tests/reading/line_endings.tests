// Where a log's lines end.
import time { Date }
import /src/log_text { parse }
import /src/logbook { Mention, gather }
import ./helpers { bad_line, reread }

test "a log whose lines end in CR alone keeps its mentions" {
  expect reread("2026-01-01 Ann\r2026-01-05 Bo\r") == "2026-01-01 Ann\n2026-01-05 Bo\n"
  expect reread("date,name\r2026-01-01,Ann\r") == "2026-01-01 Ann\n"
  expect reread("2026-01-01 Ann\n# away\r2026-01-12 Ann\n") == "2026-01-01 Ann\n2026-01-12 Ann\n"
}

// Every way that Unicode has to end a line.
table Ending      | text: Str {
  line_feed       | "\n"
  carriage_return | "\r"
  both            | "\r\n"
  vertical_tab    | "\u{b}"
  form_feed       | "\u{c}"
  next_line       | "\u{85}"
  line_separator  | "\u{2028}"
  paragraph       | "\u{2029}"
}

// In UTF-8, Å ends with the same byte as `next_line`, and … begins like `line_separator`.
table Friend | written: Str {
  plain      | "Ann Lee"
  accented   | "Åsa…"
}

type Line = mention(u8, Friend) | comment | blank

test "however its lines end, a log has each mention, and a bad line has its number" (
  lines: List<(Line, Ending)>,
) {
  var source = "1970-01-01 Bo\n", mentions: List<Mention> = [Mention { day: 0, name: "Bo" }]
  for (line, ending) in lines {
    match line {
      :mention(day, friend) => {
        mentions.push(Mention { day: Int(day), name: friend.written })
        source.add("{Date.from_day_number(Int(day))} {friend.written}")
      }
      :comment => source.add("# away")
      :blank => source.add(" ")
    }

    source.add(ending.text)
  }

  expect parse(source) == gather(mentions)

  expect bad_line(concat([source, "soon Ann"])) == lines.size + 2
  expect bad_line(concat([source, [255]])) == lines.size + 2
}
