// The small key at the foot of the poster, which dates each face's worst fracture, and says
// what the cast has changed for it.
import markup
import ./batik { Batik, Face }
import ./cracks
import ./drawing { at, number }
import ./labels { FaceLabel }
import ./lettering

const column_width = 466.0

// The key is laid out in columns of one size, and a crowded one is then scaled down to fit.
fn column_count(face_count: Size) -> Int { max(3, (face_count / 2).isqrt()) }

fn scale(face_count: Size, width: F64) -> F64 {
  width / (F64(column_count(face_count)) * column_width)
}

// Entries have room for a third line only if one of them needs it.
fn row_height(batik: Batik) -> F64 {
  if batik.faces.any(face => not remarks(batik, face).is_empty()) { 77.0 } else { 56.0 }
}

pub fn height(batik: Batik, width: F64) -> F64 {
  face_count = batik.faces.size
  F64(face_count.ceil_div(column_count(face_count))) * row_height(batik) * scale(face_count, width)
}

pub fn draw(batik: Batik, face_labels: [FaceLabel], width: F64) -> Html {
  faces = batik.faces
  spacing = row_height(batik)
  columns = column_count(faces.size)
  var entries = List<Html>()
  for place, face in faces {
    x = F64(place % columns) * column_width
    y = F64(place / columns) * spacing
    name = lettering.set(face_labels[place].in_key, size: 20, room: column_width - 46.0)
    entries.push("""
      <g class="entry" transform="translate({number(x)} {number(y)})">{drawing.swatch(at(12, 24), 10, face.color)}
      <text x="34" y="20" font-size="{number(name.size)}">{name.text}</text>
      <text x="34" y="41" font-size="17" font-style="italic" opacity=".78">{fracture(face)}</text>{third_line(remarks(batik, face))}</g>

      """)
  }

  """
    <g id="key" transform="scale({number(scale(faces.size, width), 6)})">{entries}</g>
    """
}

// How a face departs from the rules that the poster's captions give.
fn remarks(batik: Batik, face: Face) -> List<Text> {
  var found = List<Text>()
  if face.is_undyed { found.push("undyed") }
  if batik.has_own_patience(face) {
    found.push("cracks at {face.patience.with_noun("day", "days")} of silence")
  }

  found
}

fn third_line(parts: [Text]) -> Html {
  if parts.is_empty() { return "" }
  """
    <text x="34" y="62" font-size="17" font-style="italic" opacity=".78">{parts.join(" · ")}</text>
    """
}

fn fracture(face: Face) -> Text {
  if cracks.worst(face.cracks) is some(crack) { crack.describe() } else { "never cracked" }
}
