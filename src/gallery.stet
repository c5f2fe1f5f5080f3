// Arranges the faces in staggered rows, in the order in which their names first appear.
import markup
import ./batik { Batik, Face }
import ./crackle
import ./drawing { Point, at, number, pair }
import ./expression
import ./labels { FaceLabel }
import ./lettering
import ./mask { Mask }
import ./wax

const cell_width = 350.0
const cell_height = 475.0

// Rows hold `columns` faces and one fewer in turn, like bricks, and there are never more rows than
// columns.
fn row_sizes(face_count: Size) -> List<Size> {
  if face_count == 4 { return [2, 2] }
  var columns = 3
  while columns * columns - columns / 2 < face_count { columns += 1 }

  var rows = List<Size>(), left = face_count
  while left > 0 {
    row = min(left, columns - rows.size % 2)
    rows.push(row)
    left -= row
  }

  rows
}

fn scale(rows: [Size], width: F64) -> F64 { width / (F64(max(rows[0], 2)) * cell_width) }

pub fn height(face_count: Size, width: F64) -> F64 {
  rows = row_sizes(face_count)
  F64(rows.size) * cell_height * scale(rows, width)
}

// Returns the middle of each face's cell, where x is 0 in the middle of the poster.
fn centers(rows: [Size]) -> List<Point> {
  var points = List<Point>()
  for row, size in rows {
    for column in 0..size {
      points.push(
        at((F64(column) - F64(size - 1) / 2.0) * cell_width, (F64(row) + 0.46) * cell_height)
      )
    }
  }

  points
}

pub fn draw(batik: Batik, face_labels: [FaceLabel], width: F64, seed: Int) -> Html {
  rows = row_sizes(batik.faces.size)
  var portraits = List<Html>()
  for id, center in centers(rows) {
    portraits.push("""
      <g class="face" transform="translate({pair(center)})">{portrait(batik, id, face_labels[id].under_face, seed)}</g>

      """)
  }

  """
    <defs>{wax.definitions}{crackle.definitions}</defs>
    <g transform="translate({number(width / 2.0)} 0) scale({number(scale(rows, width), 6)})">
    {portraits}</g>
    """
}

fn portrait(batik: Batik, id: Size, printed_name: Str, seed: Int) -> Html {
  face = batik.faces[id]
  var rng = mask.generator(face.name, seed)
  shape = Mask(edit rng)
  name = lettering.set(printed_name, size: 25, room: cell_width - 12.0)
  """
    <title>{face.name}</title>
    <g transform="rotate({number(shape.lean)})">
    <path d="{shape.outline(_ => 1.19)}" fill="none" stroke="{face.color}" stroke-width="7" stroke-linecap="round" stroke-dasharray="0 14"/>
    {wax.draw(shape, face.coats, id, edit rng)}
    {expression.draw(shape, face.mood(), batik.successor_color(face))}
    {crackle.draw(batik, face, shape, rng)}</g>
    <text y="240" font-size="{number(name.size)}" font-style="italic" text-anchor="middle">{name.text}</text>
    """
}

expect row_sizes(11) == [4, 3, 4]

test "every face has a cell of its own" {
  count = each(1, 2, 3, 4, 5, 8, 9, 15, 100, 301)
  points = centers(row_sizes(count))
  expect points.size == count
  for i, one in points {
    for other in points[..i] {
      expect (one.x - other.x).abs() >= cell_width or (one.y - other.y).abs() >= cell_height - 0.01
    }
  }
}
