// Grows one crack across a mask, as a tree of short, straight edges.
//
// Every crack forks at the same distances, and only its directions are left to chance. So all its
// branches together are longer whenever its trunk is, wherever they wander.
import math { pi, tau }
import random { Rng }
import ./chance { uniform }
import ./drawing { Point, at }
import ./mask { Mask }

// The wax split from `from` to `to` while the trunk's length went from `born` to `done`.
pub data Edge { from: Point, to: Point, born: F64, done: F64, order: Order }

// `pace` is how far a vein runs for each unit of the trunk, and `spacing` is between its forks.
// `tries` is how many courses it chooses among.
pub table Order | pace: F64 | spacing: F64 | tries: Size {
  trunk         | 1.0       | 36.0         | 32
  bough         | 0.64      | 33.0         | 24
  twig          | 0.33      | 34.0         | 6
  hair          | 0.16      | 0.0          | 3
}

table offshoot(order: Order) -> Order? {
  :trunk => :bough
  :bough => :twig
  :twig  => :hair
  :hair  => none
}

// Forks are spaced by these multiples in turn, so that they don't look like a fern's.
const fork_rhythm: [F64; 5] = [0.8, 1.25, 0.6, 1.4, 0.95]

// The wax that a face's cracks grow in. It remembers where they went, to spread the next ones out.
pub type Field { mask: Mask, rng: Rng, crowding: List<F64>, next_root: F64 }

const cell_size = 12.0
const grid_size = 40

pub fn Field.new(mask: Mask, take rng: Rng) -> Field {
  next_root = uniform(edit rng, -0.8, -0.2) * pi  // The first crack starts on the brow.
  Field { mask, rng, crowding: List.filled(grid_size * grid_size, 0.0), next_root }
}

data Shoot { point: Point, bearing: F64, born: F64, order: Order }

// Returns a crack that starts at the rim, and whose trunk is `reach` long.
pub fn Field.grow(edit self, reach: F64) -> List<Edge> {
  root = snapped(@mask.rim(@next_root).scale(0.97))
  @next_root += 0.382 * tau

  var edges = List<Edge>(), shoots = Deque<Shoot>()
  shoots.push_back(Shoot { point: root, bearing: inward(root), born: 0, order: :trunk })
  while shoots.pop_front() is some(shoot) {
    vein = @run(shoot, reach)
    for fork in forks(shoot, vein, reach) { shoots.push_back(fork) }
    edges.append(vein)
  }

  edges
}

// Tries several courses for a vein, and takes the one that finds the most whole wax.
fn Field.run(edit self, shoot: Shoot, reach: F64) -> List<Edge> {
  courses = List.filled_by(shoot.order.tries, _ => @wander(shoot, reach))
  best = courses.find_min_by(course => @resistance(course)) else panic("every order has a try")
  for edge in courses[best] { @crowd(edge.to) }
  courses[best]
}

fn Field.wander(edit self, shoot: Shoot, reach: F64) -> List<Edge> {
  swerve = if shoot.order == :trunk {
    uniform(edit @rng, 0, 0.7)
  } else {
    uniform(edit @rng, 0.6, 1.9)
  }

  var bearing = shoot.bearing + if @rng.chance(0.5) { swerve } else { -swerve }
  var course = List<Edge>(), from = shoot.point, born = shoot.born
  while born < reach {
    to = @step(from, edit bearing)
    done = born + (to - from).length() / shoot.order.pace
    course.push(Edge { from, to, born, done, order: shoot.order }.between(born, reach))
    from = to
    born = done
  }

  course
}

fn forks(parent: Shoot, vein: [Edge], reach: F64) -> List<Shoot> {
  order = offshoot(parent.order) else return []
  var shoots = List<Shoot>(), born = parent.born
  loop {
    born += fork_rhythm[shoots.size % 5] * parent.order.spacing / parent.order.pace
    if born >= reach { return shoots }
    edge = vein.first_where(other => other.done >= born) else panic("a vein grows until `reach`")
    along = edge.to - edge.from
    shoots.push(Shoot { point: edge.from, bearing: along.y.atan2(along.x), born, order })
  }
}

// Takes one jagged step, which glances off the rim and never leaves the mask.
fn Field.step(edit self, from: Point, edit bearing: F64) -> Point {
  bearing += uniform(edit @rng, -0.22, 0.22)
  length = uniform(edit @rng, 3, 13)
  jag = uniform(edit @rng, -0.65, 0.65)
  turn = if direction(bearing).cross(from) < 0.0 { 0.4 } else { -0.4 }
  for _ in 0..16 {
    to = snapped(from + direction(bearing + jag).scale(length))
    if @mask.depth(to) < 0.98 { return to }
    bearing += turn
  }

  panic("a full turn passes the way to the middle")
}

// Marks the wax around a point as cracked, less so farther away.
fn Field.crowd(edit self, point: Point) {
  for down in -2..=2 {
    for across in -2..=2 {
      offset = at(F64(across), F64(down))
      @crowding[cell(point + offset.scale(cell_size))] += 0.5 / (1.0 + offset.length_squared())
    }
  }
}

// A course is bad if it meets other cracks, crosses the eyes or the mouth, hugs the rim or doubles
// back. A trunk keeps well clear of the rim, so that its boughs have room on both sides.
fn Field.resistance(self, course: [Edge]) -> F64 {
  margin = if course[0].order == :trunk { 0.6 } else { 0.9 }
  obstacles = course.sum(edge => {
    features = max(0.0, 1.05 - @mask.clearance(edge.to))
    rim = max(0.0, @mask.depth(edge.to) - margin)
    @crowding[cell(edge.to)] + 25.0 * features + 10.0 * rim
  })

  obstacles - 0.1 * (course[course.size - 1].to - course[0].from).length()
}

fn cell(point: Point) -> Int {
  column = (point.x / cell_size + F64(grid_size / 2)).to_int_clamped(0, grid_size - 1)
  row = (point.y / cell_size + F64(grid_size / 2)).to_int_clamped(0, grid_size - 1)
  row * grid_size + column
}

fn direction(angle: F64) -> Point { at(angle.cos(), angle.sin()) }

fn inward(point: Point) -> F64 { (-point.y).atan2(-point.x) }

// Corners are rounded before anything is measured, so the lengths in the file are the true ones.
fn snapped(point: Point) -> Point { point.map(value => value.round_to(1)) }

// Returns the part of the edge that split while the trunk went from `start` to `stop`.
pub fn Edge.between(self, start: F64, stop: F64) -> Edge {
  born = max(start, @born)
  done = min(stop, @done)
  Edge { from: @point_at(born), to: @point_at(done), born, done, order: @order }
}

fn Edge.point_at(self, reach: F64) -> Point {
  if reach == @done { @to } else { @from.mix(@to, (reach - @born) / (@done - @born)) }
}
