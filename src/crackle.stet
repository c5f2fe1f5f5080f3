// Draws a face's cracks, with each stretch in the colour of its stain.
import colors
import markup
import random { Rng }
import ./batik { Batik, Face }
import ./cracks { Crack, Days }
import ./drawing { Point, number, pair }
import ./mask { Mask }
import ./stains
import ./veins { Edge, Field }

pub const definitions: Html = embed "crackle.svg"

// Sealed cracks lie under later wax, which softens them. They're never painted over.
pub fn draw(batik: Batik, face: Face, mask: Mask, rng: Rng) -> Html {
  var field = Field(mask, rng), sealed = List<Html>(), open = List<Html>()

  // The longest go first, while there's most room.
  for crack in face.cracks.sorted_by(crack => -crack.days()) {
    drawn = draw_crack(batik, crack, edit field)
    if crack.is_sealed { sealed.push(drawn) } else { open.push(drawn) }
  }

  "{layer("sealed", sealed)}{layer("open", open)}"
}

fn layer(state: Literal, drawn: [Html]) -> Html {
  if drawn.is_empty() { return "" }
  """
    <g class="{state}" filter="url(#{state})" fill="none" stroke-linecap="round" stroke-linejoin="round">
    {drawn}</g>

    """
}

fn reach(batik: Batik, days: Days) -> F64 {
  F64(cracks.reach(days, batik.full_scale)) / F64(cracks.steps_per_unit)
}

const bare_cloth = colors.rgb(0x4a, 0x4c, 0x40)

fn draw_crack(batik: Batik, crack: Crack, edit field: Field) -> Html {
  tip = reach(batik, crack.days())
  edges = field.grow(tip)

  var stretches = List<Html>(), start = 0.0
  for stretch in stains.stretches(crack, batik.baths) {
    stop = reach(batik, stretch.until)
    color = if stretch.dye is some(dye) { batik.color_of(dye) } else { bare_cloth }
    within = edges.filter(edge => edge.born < stop and start < edge.done)
    stretches.push("""
      <g stroke="{color}">{strokes(within.map(edge => edge.between(start, stop)), tip)}</g>
      """)
    start = stop
  }

  """
    <g class="crack"><title>{crack.describe()}</title>{stretches}</g>

    """
}

// Joins the edges into one path for each width.
fn strokes(edges: [Edge], tip: F64) -> List<Html> {
  var paths = List<Html>()
  for tenths, group in edges.group_by(edge => width_in_tenths(edge, tip)) {
    var path = "", pen: Point? = none
    for edge in group {
      // A stain's end needs these places, when a day is a tiny part of the longest gap.
      if pen != edge.from { path.add("M{pair(edge.from, 6)}") }
      path.add("L{pair(edge.to, 6)}")
      pen = edge.to
    }

    paths.push("""
      <path stroke-width="{number(F64(tenths) / 10.0)}" d="{path}"/>
      """)
  }

  paths
}

// A vein is as wide as it has far to go, so it tapers to its tip.
fn width_in_tenths(edge: Edge, tip: F64) -> Int {
  remaining = (tip - edge.born) * edge.order.pace
  7 + 4 * (remaining.sqrt() * 0.5).to_int_clamped(0, 10)
}
