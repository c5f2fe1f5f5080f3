// Which words before a name are a time, and which of those times are passed over.
import unicode
import /src/log_text { BadLine, parse }
import ./helpers { Lead, name_after_date, reread }

test "a time of day is ignored" {
  line = each(
    "2026-01-02T23:30:00-08:00 Ann",
    "2026-01-02 09:30\tAnn",
    "2026-01-02 09:30:00.5Z, Ann",
    "\"2026-01-02 09:30\",\"Ann\"",
  )
  expect reread(line) == "2026-01-02 Ann\n"
}

test "a zone after a time is ignored, and the date stays as written" {
  expect reread("2026-03-22 09:30:00 +0000 Ann") == "2026-03-22 Ann\n"
  expect reread("2026-03-29 00:10:00 +0100 Ann") == "2026-03-29 Ann\n"
  expect reread("2026-03-31 23:50 -08:00 Ann") == "2026-03-31 Ann\n"
  expect reread("2026-04-05 09:30 UTC Ann") == "2026-04-05 Ann\n"
  expect reread("2026-04-06 9:30 pm GMT Ann") == "2026-04-06 Ann\n"
  expect reread("2026-04-07T09:30:00 Z Ann") == "2026-04-07 Ann\n"
}

test "am and pm are ignored in any case, after any spaces" {
  expect reread("2026-03-01 9:30am New job") == "2026-03-01 New job\n"
  expect reread("2026-03-02 12 P.M. New job") == "2026-03-02 New job\n"
  expect reread("2026-03-03 09:30:15 p.m. New job") == "2026-03-03 New job\n"
  expect reread("2026-03-04 9:30\u{202f}PM New job") == "2026-03-04 New job\n"
  expect reread("2026-03-05 11\u{a0}am New job") == "2026-03-05 New job\n"
}

test "a time may be a spreadsheet's cell, alone or with its date" {
  rows = [
    "date,name",
    "2026-03-01 9:30 PM,Ann",
    `"2026-03-02 9:30 PM","Ann"`,
    `2026-03-03,"9:30 PM",Ann`,
    "2026-03-04;7pm;Ann",
    "2026-03-05\t09:30:00 +0100\tAnn",
    "",
  ]
  expect reread(rows.join("\r\n"))
    == "2026-03-01 Ann\n2026-03-02 Ann\n2026-03-03 Ann\n2026-03-04 Ann\n2026-03-05 Ann\n"
}

test "a name that only resembles part of a time stays whole" {
  expect reread("2026-03-01 9:30 Amy") == "2026-03-01 Amy\n"
  expect reread("2026-03-02 PM briefing") == "2026-03-02 PM briefing\n"
  expect reread("2026-03-03 7 Wonders") == "2026-03-03 7 Wonders\n"
  expect reread("2026-03-04 3 Amigos") == "2026-03-04 3 Amigos\n"
  expect reread("2026-03-05 09:30 +447700900123") == "2026-03-05 +447700900123\n"
  expect reread("2026-03-06 09:30 CET Ann") == "2026-03-06 CET Ann\n"
  expect reread("2026-03-07 09:30 Zoe") == "2026-03-07 Zoe\n"
  expect reread("2026-03-08 UTC meeting") == "2026-03-08 UTC meeting\n"
}

test "what is nearly a time stays in the name" {
  name = each(
    "0 am Ann",
    "00am Ann",
    "13pm Ann",
    "007 pm Ann",
    "7 UTC Ann",
    "7,pm Ann",
    "9:30pmZ Ann",
    "9:30UTC Ann",
    "9:60 pm Ann",
    `9:30"" Ann`,
  )
  expect name_after_date(name) == name
}

test "what is nearly am, pm or a zone stays in the name" {
  name = each(
    "a.m Ann",
    "pm. Ann",
    "utc Ann",
    "z Ann",
    "+100 Ann",
    "+1:00 Ann",
    "+01o0 Ann",
    "0100 Ann",
    `Z"L Ann`,
  )
  expect name_after_date("9:30 {name}") == name
}

test name_after_date {
  "9:30 am pm Ann"            => "pm Ann"
  "9:30 UTC pm Ann"           => "pm Ann"
  "9:30 +0100 UTC Ann"        => "UTC Ann"
  "9:30 7pm club"             => "7pm club"
  "9:30\u{a0}Ann"             => "Ann"
  "7\u{a0}pm\u{a0}Z\u{a0}Ann" => "Ann"
  `" 7pm ",Ann`               => "Ann"
}

test "quotes and commas end a time, and a time alone is the name" {
  expect reread(`2026-03-01 "7pm club"`) == "2026-03-01 \"7pm club\"\n"
  expect reread(`2026-03-02 9:30 "PM briefing"`) == "2026-03-02 PM briefing\n"
  expect reread("2026-03-03,9:30,PM briefing") == "2026-03-03 PM briefing\n"
  expect reread("2026-03-04 9:30 PM") == "2026-03-04 9:30 PM\n"
  expect reread(`2026-03-05 8 pm "7pm club"`) == "2026-03-05 \"7pm club\"\n"
}

expect reread("2026-01-02 07:15") == "2026-01-02 07:15\n"  // With nothing after it, it's a name.

test "a time that is joined to its date is never the name" {
  clock = each("09:30", "09:30 PM", "09:30 UTC")
  expect parse("2026-03-01T{clock}") fails BadLine { number: 1, mistake: :no_name }
}

test "a time in its date's cell isn't the name of an empty quoted cell" {
  line = each(`2026-03-01 9:30,""`, `"2026-03-01 9:30",""`, `2026-03-01T9:30,""`)
  expect parse(line) fails BadLine { number: 1, mistake: :no_name }
}

test "an end time isn't the name" {
  rows = [
    "2026-03-01 00:00:00,09:30:00,Ann",
    "2026-03-02;7pm;8:15 PM;1:15;Lee, Ann;late",
    `"2026-03-03","9:30 AM","10:30 AM","Ann","flat"`,
    "2026-03-04\t9:30\t\t10:30 +0100\tAnn",
    "2026-03-05T09:30Z,10:30,1:00,Ann,11:00",
    "2026-03-06,9:30,4:33,Cage",
  ]
  expect reread(rows.join("\n")) == """
    2026-03-01 Ann
    2026-03-02 Lee, Ann
    2026-03-03 Ann
    2026-03-04 Ann
    2026-03-05 Ann
    2026-03-06 Cage

    """
}

test "after several times, a name may still look like one" {
  expect reread("2026-03-01,9:30,10:30,") == "2026-03-01 10:30\n"
  expect reread("2026-03-02,9:30,7pm club,quiz") == "2026-03-02 \"7pm club\"\n"
  expect reread("2026-03-03,9:30,10:30,7pm club,quiz") == "2026-03-03 \"7pm club\"\n"
  expect reread("2026-03-04,9:30,10:30,PM briefing") == "2026-03-04 PM briefing\n"
  expect reread("2026-03-05,9:30,10:30,4:33") == "2026-03-05 4:33\n"
  expect reread("2026-03-06,9:30,Ann,10:30,flat") == "2026-03-06 Ann\n"
}

test "a later time stays in the name, unless it has a cell to itself" {
  expect name_after_date("9:30 10:30 Ann") == "10:30 Ann"
  expect name_after_date("9:30 10:30,Ann") == "10:30,Ann"
  expect name_after_date("9:30,10:30 Ann,flat") == "10:30 Ann"
  expect name_after_date("9:30;4:33, Cage;piano") == "4:33, Cage"
  expect name_after_date(`9:30,"4:33" again,piano`) == `"4:33" again`
}

test "what is left after the times is the name, and is printed so that it reads back" {
  expect reread("2026-03-01 9:30 10:30 Ann") == "2026-03-01 \"10:30 Ann\"\n"
  expect reread("2026-03-02;9:30;4:33, Cage") == "2026-03-02 \"4:33, Cage\"\n"
  expect reread("2026-03-03,9:30 Ann,flat") == "2026-03-03 Ann,flat\n"
  expect reread(`2026-03-04,7pm,""`) == "2026-03-04 7pm\n"
  expect reread("2026-03-05 9:30\u{a0}Ann") == "2026-03-05 Ann\n"
  expect reread("2026-03-06 07pm Ann") == "2026-03-06 Ann\n"
  expect reread("2026-03-07 9:30 utc Ann") == "2026-03-07 utc Ann\n"
}

// Every way of putting a time together, from a few of each part.
fn sample_times() -> List<Text> {
  clocks: List<Text> = ["0:00", "9:30", "23:59:60", "12:00:00.5Z", "00:10-08:00"]
  var times = copy clocks
  for start in clocks + ["1", "07", "10", "12"] {
    for gap in ["", " ", "\u{a0}", "\u{202f}", " \u{a0} "] {
      for half in ["am", "PM", "A.m.", "p.M."] { times.push("{start}{gap}{half}") }
    }
  }

  zones: List<Text> = ["", " Z", " UTC", " GMT", " +1400", " -0000", " +05:30", " -08:00"]
  times.flat_map(clock => zones.map(zone => clock + zone))
}

test "no time changes a mention's day or whose it is" {
  name = each(
    "Ann",
    "Amy",
    "pm's office",
    "Zoe",
    "GMT+1",
    "+01000",
    "7 Wonders",
    "CET Ann",
    `"PM"`,
    `"UTC meeting"`,
    `"7pm club"`,
    `"9:30 PM"`,
    `"7pm"" club"`,
  )
  untimed = parse("2026-03-01 {name}")
  for clock in sample_times() {
    for lead in Lead.all {
      line = "{lead.with_time(clock)}{lead.gap}{name}"
      expect (line, parse(line)) == (line, untimed)
    }
  }
}

test "any time with nothing after it is the name" {
  for clock in sample_times() {
    name = unicode.words(clock).join(" ")
    expect parse("2026-03-01 {clock}").subjects[0].name == name
    expect parse("2026-03-01,\"{clock}\"").subjects[0].name == name
  }
}

test "after any time, a comma, semicolon or tab keeps the name whole" {
  separator = each(",", ";", "\t", ", ", " \t")
  name = each("PM briefing", "UTC meeting", "+0100")
  for clock in sample_times() {
    expect parse("2026-03-01 {clock}{separator}{name}").subjects[0].name == name
  }
}
