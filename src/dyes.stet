// Gives each name a colour of its own.
import colors { Color }
import ./baths { Bath }

// These are all dark enough to show on wax, and bright enough to show on the cloth.
const vats: [Color; 12] = [
  colors.rgb(0x12, 0x86, 0x7c),  // verdigris
  colors.rgb(0xc2, 0x2b, 0x2e),  // madder
  colors.rgb(0xdb, 0x8a, 0x0b),  // turmeric
  colors.rgb(0x2c, 0x4a, 0xb8),  // indigo
  colors.rgb(0x92, 0x2c, 0x93),  // logwood
  colors.rgb(0x66, 0x8f, 0x16),  // weld
  colors.rgb(0xe0, 0x5c, 0x8a),  // cochineal
  colors.rgb(0x8f, 0x55, 0x2b),  // soga bark
  colors.rgb(0x3f, 0x9b, 0xd0),  // woad
  colors.rgb(0xe8, 0x60, 0x2c),  // annatto
  colors.rgb(0x80, 0x72, 0xcf),  // alkanet
  colors.rgb(0x6b, 0x77, 0x80),  // iron
]

const golden_angle = 2.399963229728653

// Returns a colour for each face, which is its `chosen` one if it has that. Of the other faces,
// those who dominated most months get the most distinct colours that aren't `reserved`.
pub fn assign(chosen: [Color?], reserved: Set<Color>, baths: [Bath]) -> List<Color> {
  claim result.size == chosen.size
  claim every id, color in result {
    if chosen[id] is some(own) { color == own } else { not reserved.has(color) }
  }

  var months = List.filled(chosen.size, 0)
  for bath in baths { months[bath.dye] += 1 }

  // Faces with a chosen colour come last, so that they use up none of the clearest.
  ranking =
    List.filled_by(chosen.size, id => id).sorted_by(id => (chosen[id] is not none, -months[id]))
  var ranks = List.filled(chosen.size, 0)
  for rank, id in ranking { ranks[id] = rank }

  free = clearest(chosen.size, reserved)
  List.filled_by(chosen.size, id => chosen[id] else free[ranks[id]])
}

fn clearest(count: Size, reserved: Set<Color>) -> List<Color> {
  claim every color in result { not reserved.has(color) }

  var found = List<Color>(), rank = 0
  while found.size < count {
    color = vats.get(rank) else mixed(rank)
    if not reserved.has(color) { found.push(color) }
    rank += 1
  }

  found
}

// When the vats run out, this steps around the colour wheel. Lightness and chroma have unrelated
// periods, so that a hue that comes round again has a new shade.
fn mixed(rank: Int) -> Color {
  step = F64(rank)
  hue = step * golden_angle
  lightness = 0.57 + 0.1 * (step * 1.7).sin()
  chroma = 0.13 + 0.03 * (step * 0.61).sin()
  colors.oklab(lightness, chroma * hue.cos(), chroma * hue.sin())
}

test "the name that dominated most gets the first vat" {
  expect assign([none, none, none], Set(), [Bath { first: 0, last: 30, dye: 2 }])
    == [vats[1], vats[2], vats[0]]
}

expect Set.of(assign(List.filled(500, none), Set(), [])).size == 500

test "a chosen colour uses up no vat, and a reserved one goes to nobody else" {
  black = colors.rgb(0, 0, 0)
  expect assign([black, none], Set.of([black]), []) == [black, vats[0]]
  expect assign([none, vats[0], none], Set.of([vats[0], vats[2]]), [])
    == [vats[1], vats[0], vats[3]]
  expect assign([none], Set.of(vats[..] + [mixed(12)]), []) == [mixed(13)]
}
