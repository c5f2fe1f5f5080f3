// The shape of one face, around (0, 0) with y pointing down. All masks are about the same size, so
// that cracks can be compared between them.
import fnv
import math { tau }
import random { Rng }
import ./chance { uniform }
import ./drawing { Point, at, pair }
import ./names

pub data Eye { center: Point, half_width: F64, tilt: F64 }

pub data Mask {
  half_width: F64,
  half_height: F64,
  jaw: F64,  // How much narrower the chin is than the brow.
  squareness: F64,
  lumps: List<F64>,  // The phases of the waves that make the outline uneven.
  eyes: [Eye; 2],
  brow_arch: F64,
  brow_droop: F64,  // How much lower a brow's outer end is than its inner end.
  nose_tip: Point,
  nose_width: F64,
  mouth: Point,
  mouth_width: F64,
  lean: F64,  // In degrees.
}

// A spelling always gets the same face from one seed, whatever else is in the log.
pub fn generator(name: Str, seed: Int) -> Rng {
  random.stream(fnv.hash_64(names.shape_key(name)), seed)
}

pub fn Mask.new(edit rng: Rng) -> Mask {
  stoutness = uniform(edit rng, -1, 1)
  turn = uniform(edit rng, -9, 9)
  apart = uniform(edit rng, 49, 58) + 4.0 * stoutness
  eye_level = uniform(edit rng, -36, -16)
  slant = uniform(edit rng, -10, 9)
  nose_level = eye_level + uniform(edit rng, 56, 76)
  Mask {
    half_width: 127.0 + 11.0 * stoutness,
    half_height: 168.0 - 9.0 * stoutness,
    jaw: uniform(edit rng, -0.04, 0.2),
    squareness: uniform(edit rng, 0, 0.05),
    lumps: List.filled_by(6, _ => uniform(edit rng, 0, tau)),
    eyes: [
      new_eye(at(turn - apart, eye_level), slant, edit rng),
      new_eye(at(turn + apart, eye_level), -slant, edit rng),
    ],
    brow_arch: uniform(edit rng, 38, 62),
    brow_droop: uniform(edit rng, -14, 16),
    nose_tip: at(1.6 * turn, nose_level),
    nose_width: uniform(edit rng, 15, 26),
    mouth: at(turn + uniform(edit rng, -4, 4), nose_level + uniform(edit rng, 43, 52)),
    mouth_width: uniform(edit rng, 26, 43),
    lean: uniform(edit rng, -8, 8),
  }
}

fn new_eye(near: Point, tilt: F64, edit rng: Rng) -> Eye {
  Eye {
    center: near + at(0, uniform(edit rng, -4, 4)),
    half_width: uniform(edit rng, 25, 30),
    tilt,
  }
}

// Returns the point of the outline at an angle, which is measured as if the mask were a circle.
pub fn Mask.rim(self, angle: F64) -> Point {
  radius = @radius(angle)
  at(@half_width * radius * angle.cos(), @half_height * radius * angle.sin())
}

fn Mask.radius(self, angle: F64) -> F64 {
  var radius = 1.0 - @squareness * (4.0 * angle).cos() / 2.0
  radius -= @jaw * angle.sin() * angle.cos().powi(2)
  for wave, phase in @lumps {
    radius += 0.05 / F64(wave + 3) * (F64(wave + 2) * angle + phase).sin()
  }

  radius
}

// How far out a point lies: 0 at the centre, and 1 on the outline.
pub fn Mask.depth(self, point: Point) -> F64 {
  round = at(point.x / @half_width, point.y / @half_height)
  round.length() / @radius(round.y.atan2(round.x))
}

// How far a point is from the eyes and the mouth. It's below 1 on any of them.
pub fn Mask.clearance(self, point: Point) -> F64 {
  var nearest = (point - @mouth).over(at(@mouth_width + 4.0, 17)).length()
  for eye in @eyes {
    nearest = min(nearest, (point - eye.center).over(at(eye.half_width + 6.0, 23)).length())
  }

  nearest
}

const outline_points = 36

// Returns the outline as path data, pushed out by `swell(angle)` times its size.
pub fn Mask.outline(self, swell: fn(F64) -> F64) -> Text {
  points = List.filled_by(outline_points, step => {
    angle = tau * F64(step) / F64(outline_points)
    @rim(angle).scale(swell(angle))
  })

  var path = "M{pair(points[outline_points - 1].mix(points[0], 0.5))}"
  for step, point in points {
    path.add("Q{pair(point)} {pair(point.mix(points[(step + 1) % outline_points], 0.5))}")
  }

  path + "Z"
}

test "the eyes and mouth are on the face, and the rim is its edge" (name: Text, seed: Int) {
  var rng = generator(name, seed)
  mask = Mask(edit rng)
  expect mask.eyes.all(eye => mask.depth(eye.center) < 0.7) and mask.depth(mask.mouth) < 0.85
  expect (mask.depth(mask.rim(uniform(edit rng, 0, tau))) - 1.0).abs() < 1e-9
}
