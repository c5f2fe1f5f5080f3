// Gives each name a colour of its own.
import colors { Color }
import ./baths { Bath }

// These are all dark enough to show on wax, and bright enough to show on the cloth.
const vats: [Color; 12] = [
  colors.rgb(0x12, 0x86, 0x7c),  // verdigris
  colors.rgb(0xc2, 0x2b, 0x2e),  // madder
  colors.rgb(0xdb, 0x8a, 0x0b),  // turmeric
  colors.rgb(0x2c, 0x4a, 0xb8),  // indigo
  colors.rgb(0x92, 0x2c, 0x93),  // logwood
  colors.rgb(0x66, 0x8f, 0x16),  // weld
  colors.rgb(0xe0, 0x5c, 0x8a),  // cochineal
  colors.rgb(0x8f, 0x55, 0x2b),  // soga bark
  colors.rgb(0x3f, 0x9b, 0xd0),  // woad
  colors.rgb(0xe8, 0x60, 0x2c),  // annatto
  colors.rgb(0x80, 0x72, 0xcf),  // alkanet
  colors.rgb(0x6b, 0x77, 0x80),  // iron
]

const golden_angle = 2.399963229728653

// This is just under the distance between the two nearest vats, verdigris and iron.
const close_distance = 0.08

// Oklab's distances follow the eye, which those between red, green and blue values don't.
fn are_close(one: Color, other: Color) -> Bool {
  (lightness, a, b) = one.to_oklab()
  (other_lightness, other_a, other_b) = other.to_oklab()
  squared = (lightness - other_lightness).powi(2) + (a - other_a).powi(2) + (b - other_b).powi(2)
  squared.sqrt() < close_distance
}

// Whether a name that chose no colour may be given this one.
pub spec fn is_free(color: Color, reserved: Set<Color>) -> Bool {
  not reserved.has(color)
    and not (vats.has(color) and any taken in reserved { are_close(color, taken) })
}

// Returns a colour for each face, which is its `chosen` one if it has that. Of the other faces,
// those who dominated most months get the most distinct colours that `reserved` leaves free.
pub fn assign(chosen: [Color?], reserved: Set<Color>, baths: [Bath]) -> List<Color> {
  claim result.size == chosen.size
  claim every id, color in result {
    if chosen[id] is some(own) { color == own } else { is_free(color, reserved) }
  }

  var months = List.filled(chosen.size, 0)
  for bath in baths { months[bath.dye] += 1 }

  // Faces with a chosen colour come last, so that they use up none of the clearest.
  ranking =
    List.filled_by(chosen.size, id => id).sorted_by(id => (chosen[id] is not none, -months[id]))
  var ranks = List.filled(chosen.size, 0)
  for rank, id in ranking { ranks[id] = rank }

  free = clearest(chosen.size, reserved)
  List.filled_by(chosen.size, id => chosen[id] else free[ranks[id]])
}

fn clearest(count: Size, reserved: Set<Color>) -> List<Color> {
  claim every color in result { is_free(color, reserved) }

  var found = List<Color>(), rank = 0
  while found.size < count {
    color = vats.get(rank) else mixed(rank)
    is_lookalike = vats.has(color) and reserved.any(taken => are_close(color, taken))
    if not reserved.has(color) and not is_lookalike { found.push(color) }
    rank += 1
  }

  found
}

// When the vats run out, this steps around the colour wheel. Lightness and chroma have unrelated
// periods, so that a hue that comes round again has a new shade.
fn mixed(rank: Int) -> Color {
  step = F64(rank)
  hue = step * golden_angle
  lightness = 0.57 + 0.1 * (step * 1.7).sin()
  chroma = 0.13 + 0.03 * (step * 0.61).sin()
  colors.oklab(lightness, chroma * hue.cos(), chroma * hue.sin())
}

test "the name that dominated most gets the first vat" {
  expect assign([none, none, none], Set(), [Bath { first: 0, last: 30, dye: 2 }])
    == [vats[1], vats[2], vats[0]]
}

expect Set.of(assign(List.filled(500, none), Set(), [])).size == 500
expect Set.of(assign(List.filled(500, none), Set.of(vats), [])).size == 500

test "a chosen colour uses up no vat, and a reserved one goes to nobody else" {
  black = colors.rgb(0, 0, 0)
  expect assign([black, none], Set.of([black]), []) == [black, vats[0]]
  expect assign([none, vats[0], none], Set.of([vats[0], vats[2]]), [])
    == [vats[1], vats[0], vats[3]]
  expect assign([none], Set.of(vats[..] + [mixed(12)]), []) == [mixed(13)]
}

test "a vat that's close to a reserved colour is passed over, and the others keep their order" {
  brick = colors.rgb(0xc8, 0x40, 0x2a)
  expect assign(List.filled(12, none), Set.of([brick]), []) == vats[..1] + vats[2..] + [mixed(12)]
}

test "close is less than 0.08 apart, in any direction" {
  grey = colors.oklab(0.6, 0, 0)
  (lightness, a, b) = each((1.0, 0.0, 0.0), (0.0, -1.0, 0.0), (0.0, 0.0, 1.0), (-0.6, 0.48, -0.64))
  step = each(0.0, 0.075, 0.085)
  expect are_close(grey, colors.oklab(0.6 + step * lightness, step * a, step * b)) == (step < 0.08)
}

test "no vat is close to another" {
  for at, vat in vats { expect vats[..at].all(other => not are_close(vat, other)) }
}
