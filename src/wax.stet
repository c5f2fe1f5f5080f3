// Models a mask in wax. Its relief is painted in greys, where white is highest, and a filter then
// lights that as a surface.
import markup
import math { tau }
import random { Rng }
import ./chance { uniform }
import ./drawing { Point, at, number, pair }
import ./mask { Mask }

pub const definitions: Html = embed "wax.svg"

// Each coat leaves a thumbprint, and the coats on top bury those below.
const visible_prints = 28

data Print { center: Point, angle: F64, size: F64 }

// `id` has to be different for each face of a poster.
pub fn draw(mask: Mask, coats: Size, id: Size, edit rng: Rng) -> Html {
  pooled = pooled_coats(mask, coats, edit rng)
  prints = List.filled_by(min(coats, visible_prints), _ => new_print(mask, edit rng))
  """
    {pooled}
    <clipPath id="mask{id}"><path d="{mask.outline(_ => 1.0)}"/></clipPath>
    <g clip-path="url(#mask{id})"><g filter="url(#clay)">
    <rect x="-200" y="-230" width="400" height="460" fill="#000"/>
    {relief(mask, coats)}
    <g filter="url(#soft4)">{prints.map(print => placed(print, "dent"))}</g>
    </g>{prints.map(print => placed(print, "whorl"))}</g>

    """
}

// How many times the number of coats has doubled, up to the thickest that fits its place.
fn thickness(coats: Size) -> Int { min(F64(coats).log2().to_int_clamped(0, 64) + 1, 8) }

// The edges of earlier coats, which spread out from under the face.
fn pooled_coats(mask: Mask, coats: Size, edit rng: Rng) -> Html {
  var layers = List<Html>()
  for layer in reverse 1..=thickness(coats) {
    phase = uniform(edit rng, 0, tau)
    waves = F64(rng.between(3, 6))
    outline = mask.outline(angle => {
      1.0 + F64(layer) * (0.013 + 0.005 * angle.sin()) + 0.014 * (waves * angle + phase).sin()
    })

    layers.push("<path d=\"{outline}\"/>")
  }

  """
    <g fill="url(#pooled)" stroke="#3d4a30" stroke-opacity=".5" filter="url(#shadow)">{layers}</g>
    """
}

fn new_print(mask: Mask, edit rng: Rng) -> Print {
  loop {
    around = uniform(edit rng, 0, tau)
    center = mask.rim(around).scale(uniform(edit rng, 0.5, 0.94))
    if mask.clearance(center) < 1.7 { continue }
    angle = around.to_degrees() + uniform(edit rng, -35, 35)
    return Print { center, angle, size: uniform(edit rng, 1.0, 1.45) }
  }
}

fn placed(print: Print, symbol: Literal) -> Html {
  """
    <use href="#{symbol}" transform="translate({pair(print.center)}) rotate({number(print.angle)}) scale({number(print.size, 2)})"/>
    """
}

fn relief(mask: Mask, coats: Size) -> Html {
  [left, right] = mask.eyes
  bridge = left.center.mix(right.center, 0.5)
  tip = mask.nose_tip
  wing = at(mask.nose_width, 0)
  lip = at(mask.mouth_width, 0)
  mouth = mask.mouth
  dome = 0.24 + 0.02 * F64(thickness(coats))
  """
    <g fill="#fff">
    <path d="{mask.outline(_ => 0.98)}" opacity=".17" filter="url(#soft8)"/>
    <path d="{mask.outline(_ => 0.82)}" opacity="{number(dome, 2)}" filter="url(#soft22)"/>
    <g opacity=".2" filter="url(#soft14)">
    {oval(left.center + at(-8, 60), 30, 24)}{oval(right.center + at(8, 60), 30, 24)}
    {oval(mouth + at(0, 42), 30, 18)}{oval(mouth, 44, 24)}{oval(bridge + at(0, -62), 66, 30)}</g>
    <g fill="#000" opacity=".42" filter="url(#soft8)">
    {oval(left.center + at(2, -4), 36, 27)}{oval(right.center + at(-2, -4), 36, 27)}</g>
    <g opacity=".24" filter="url(#soft4)">
    {oval(left.center, left.half_width, 17)}{oval(right.center, right.half_width, 17)}</g>
    <path d="M{pair(left.center + at(-38, mask.brow_droop - 22.0))}Q{pair(left.center + at(0, -mask.brow_arch))} {pair(bridge + at(-8, -16))}L{pair(tip)}L{pair(bridge + at(8, -16))}Q{pair(right.center + at(0, -mask.brow_arch))} {pair(right.center + at(38, mask.brow_droop - 22.0))}" fill="none" stroke="#fff" stroke-width="13" stroke-linecap="round" stroke-linejoin="round" opacity=".11" filter="url(#soft4)"/>
    <path d="M{pair(bridge)}L{pair(tip - wing)}Q{pair(tip + at(0, 18))} {pair(tip + wing)}Z" opacity=".4" filter="url(#soft8)"/>
    <g opacity=".24" filter="url(#soft4)">
    {oval(tip, 14, 13)}{oval(tip - wing + at(2, 3), 10, 9)}{oval(tip + wing + at(-2, 3), 10, 9)}
    <path d="M{pair(mouth - lip)}Q{pair(mouth + at(-12, -22))} {pair(mouth + at(0, -12))}Q{pair(mouth + at(12, -22))} {pair(mouth + lip)}Q{pair(mouth + at(0, 36))} {pair(mouth - lip)}"/></g>
    <path d="M{pair(mouth - lip)}L{pair(mouth + lip)}" stroke="#000" stroke-width="4" opacity=".3" filter="url(#soft4)"/>
    </g>
    """
}

fn oval(center: Point, half_width: F64, half_height: F64) -> Html {
  """
    <ellipse cx="{number(center.x)}" cy="{number(center.y)}" rx="{number(half_width)}" ry="{number(half_height)}"/>
    """
}

test "more mentions make thicker wax, with more thumbprints" {
  var rng = random.new(1)
  mask = Mask(edit rng)
  expect [1, 2, 9, 5000].map(coats => thickness(coats)) == [1, 2, 4, 8]
  expect [1, 9, 5000].map(coats => draw(mask, coats, 0, edit rng).xml().count("#whorl"))
    == [1, 9, 28]
}
