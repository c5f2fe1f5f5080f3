// Points, numbers and swatches, as SVG wants them.
import colors { Color }
import markup
import vectors { vec2 }

// The pale wax of the lettering and the trimmings. The faces have their own shades, in wax.svg.
pub const wax_color = colors.rgb(0xe6, 0xe2, 0xbd)

pub type Point = vectors.Vec2<F64>

pub fn at(x: F64, y: F64) -> Point { vec2(x, y) }

pub fn number(value: F64, places: Int = 1) -> Text { "{value.round_to(places)}" }

pub fn pair(point: Point, places: Int = 1) -> Text {
  "{number(point.x, places)} {number(point.y, places)}"
}

// A drop of dye inside a ring of wax, which shows whose colour it is.
pub fn swatch(center: Point, radius: F64, color: Color) -> Html {
  """
    <circle cx="{number(center.x)}" cy="{number(center.y)}" r="{number(radius)}" fill="{color}" stroke="{wax_color}" stroke-width="1.4"/>
    """
}

expect pair(at(1.26, -0.01)) == "1.3 0"
