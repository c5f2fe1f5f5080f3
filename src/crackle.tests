import ./batik
import ./lineup { Lineup }
import ./log_text

// Draws the first face of a log.
fn drawn(source: Str) -> Text {
  made = batik.make(Lineup(log_text.parse(source)), 14)
  var rng = mask.generator("", 1)
  draw(made, made.faces[0], Mask(edit rng), rng).xml()
}

// The colours of the stretches, from the root to the tip.
fn colors_of(svg: Str) -> List<Text> {
  svg.split_text(`<g stroke="`).list()[1..].map(rest => "{rest[..7]}")
}

expect drawn("2026-01-01 Ann\n2026-01-10 Ann") == ""

test "sealing a crack keeps its stains" {
  silence = "2026-01-25 Ann\n2026-02-01 Bo\n2026-03-01 Cy\n2026-03-02 Cy\n"
  open = drawn(silence)
  sealed = drawn("{silence}2026-03-03 Ann")
  expect open.contains(`class="open"`) and sealed.contains(`class="sealed"`)
  expect colors_of(open) == ["#c22b2e", "#db8a0b"]  // Bo's madder, and Cy's turmeric.
  expect colors_of(sealed) == colors_of(open)
}

test "a crack that met only clear water is bare" {
  expect colors_of(drawn("2026-01-31 Ann\n2026-03-01 Ann")) == ["{bare_cloth}"]
}
