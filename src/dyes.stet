// Gives each name a colour of its own.
import colors { Color }
import ./baths { Bath }

// These are all dark enough to show on wax, and bright enough to show on the cloth.
const vats: [Color; 12] = [
  colors.rgb(0x12, 0x86, 0x7c),  // verdigris
  colors.rgb(0xc2, 0x2b, 0x2e),  // madder
  colors.rgb(0xdb, 0x8a, 0x0b),  // turmeric
  colors.rgb(0x2c, 0x4a, 0xb8),  // indigo
  colors.rgb(0x92, 0x2c, 0x93),  // logwood
  colors.rgb(0x66, 0x8f, 0x16),  // weld
  colors.rgb(0xe0, 0x5c, 0x8a),  // cochineal
  colors.rgb(0x8f, 0x55, 0x2b),  // soga bark
  colors.rgb(0x3f, 0x9b, 0xd0),  // woad
  colors.rgb(0xe8, 0x60, 0x2c),  // annatto
  colors.rgb(0x80, 0x72, 0xcf),  // alkanet
  colors.rgb(0x6b, 0x77, 0x80),  // iron
]

const golden_angle = 2.399963229728653

// Returns a colour for each subject. Those who dominated most months get the most distinct ones.
pub fn assign(subject_count: Size, baths: [Bath]) -> List<Color> {
  var months = List.filled(subject_count, 0)
  for bath in baths { months[bath.dye] += 1 }

  var assigned = List.filled(subject_count, vats[0])
  ranking = List.filled_by(subject_count, subject => subject).sorted_by(subject => -months[subject])
  for rank, subject in ranking { assigned[subject] = vats.get(rank) else mixed(rank) }

  assigned
}

// When the vats run out, this steps around the colour wheel. Lightness and chroma have unrelated
// periods, so that a hue that comes round again has a new shade.
fn mixed(rank: Int) -> Color {
  step = F64(rank)
  hue = step * golden_angle
  lightness = 0.57 + 0.1 * (step * 1.7).sin()
  chroma = 0.13 + 0.03 * (step * 0.61).sin()
  colors.oklab(lightness, chroma * hue.cos(), chroma * hue.sin())
}

test "the name that dominated most gets the first vat" {
  expect assign(3, [Bath { first: 0, last: 30, dye: 2 }]) == [vats[1], vats[2], vats[0]]
}

expect Set.of(assign(500, []).map(color => color.rgba)).size == 500
