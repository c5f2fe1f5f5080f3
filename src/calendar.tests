import ./batik
import ./lineup { Lineup }
import ./log_text

fn drawn(source: Str) -> Text {
  draw(batik.make(Lineup(log_text.parse(source)), 14), 1380).xml()
}

test "every month is named, and only those with mentions have dye" {
  svg = drawn("2025-12-31 Ann\n2026-02-01 Bo")
  expect svg.count(`class="bath"`) == 2
  expect svg.contains("<title>2025-12: Ann</title>") and svg.contains("<title>2026-02: Bo</title>")
  expect [">Dec<", ">2026<", ">Feb<"].all(text => svg.contains(text))
}

test "a long log is marked in years, with room between them" {
  expect drawn("2020-06-01 Ann\n2026-02-01 Bo").count(`y="90"`) == 6
  expect drawn("0000-01-01 Ann\n9999-12-31 Bo").count(`y="90"`) == 20
}
