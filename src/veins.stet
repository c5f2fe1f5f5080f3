// Grows one crack across a mask, as a tree of short, straight edges.
//
// Every crack forks at the same distances, and only its directions are left to chance. So all its
// branches together are longer whenever its trunk is, wherever they wander.
import math { pi, tau }
import random { Rng }
import ./drawing { Point, at }
import ./mask { Mask, uniform }

// The wax split from `from` to `to` while the trunk's length went from `born` to `done`.
pub data Edge { from: Point, to: Point, born: F64, done: F64, order: Order }

// `pace` is how far a vein runs for each unit of the trunk, and `spacing` is between its forks.
pub table Order | pace: F64 | spacing: F64 {
  trunk         | 1.0       | 40.0
  bough         | 0.52      | 31.0
  twig          | 0.26      | 29.0
  hair          | 0.12      | 0.0
}

table offshoot(order: Order) -> Order? {
  :trunk => :bough
  :bough => :twig
  :twig  => :hair
  :hair  => none
}

// Forks are spaced by these multiples in turn, so that they don't look like a fern's.
const fork_rhythm: [F64; 5] = [0.8, 1.25, 0.6, 1.4, 0.95]

// The wax that a face's cracks grow in. It remembers where they went, to spread the next ones out.
pub type Field { mask: Mask, rng: Rng, crowding: List<F64>, next_root: F64 }

const cell_size = 12.0
const grid_size = 40

pub fn Field.new(mask: Mask, take rng: Rng) -> Field {
  next_root = uniform(edit rng, -0.85, -0.15) * pi  // The first crack starts on the brow.
  Field { mask, rng, crowding: List.filled(grid_size * grid_size, 0.0), next_root }
}

data Shoot { point: Point, bearing: F64, born: F64, order: Order }

// Returns a crack that starts at the rim, and whose trunk is `reach` long.
pub fn Field.grow(edit self, reach: F64) -> List<Edge> {
  root = snapped(@mask.rim(@next_root).scale(0.97))
  @next_root += 0.382 * tau

  var edges = List<Edge>(), shoots = Deque<Shoot>()
  shoots.push_back(Shoot { point: root, bearing: inward(root), born: 0, order: :trunk })
  while shoots.pop_front() is some(shoot) {
    vein = @run(shoot, reach)
    for fork in @forks(shoot, vein, reach) { shoots.push_back(fork) }
    edges.append(vein)
  }

  edges
}

fn Field.run(edit self, shoot: Shoot, reach: F64) -> List<Edge> {
  var vein = List<Edge>(), from = shoot.point, bearing = shoot.bearing, born = shoot.born
  while born < reach {
    to = @step(from, edit bearing)
    done = born + (to - from).length() / shoot.order.pace
    vein.push(Edge { from, to, born, done, order: shoot.order }.between(born, reach))
    @crowding[cell(to)] += 1.0
    from = to
    born = done
  }

  vein
}

fn Field.forks(edit self, parent: Shoot, vein: [Edge], reach: F64) -> List<Shoot> {
  order = offshoot(parent.order) else return []
  var shoots = List<Shoot>(), born = parent.born, side = if @rng.chance(0.5) { 1.0 } else { -1.0 }
  loop {
    born += fork_rhythm[shoots.size % 5] * parent.order.spacing / parent.order.pace
    if born >= reach { return shoots }
    edge = vein.first_where(other => other.done >= born) else panic("a vein grows until `reach`")
    along = edge.to - edge.from
    bearing = along.y.atan2(along.x) + side * uniform(edit @rng, 0.7, 1.35)
    shoots.push(Shoot { point: edge.from, bearing, born, order })
    side = -side
  }
}

// Turns a little toward open wax, and takes one jagged step, which never leaves the mask.
fn Field.step(edit self, from: Point, edit bearing: F64) -> Point {
  var best = bearing, least = F64.infinity()
  for turn in [0.0, -0.3, 0.3, -0.7, 0.7, -1.2, 1.2] {
    way = direction(bearing + turn)
    cost =
      turn.abs() * 1.5 + @resistance(from + way.scale(13)) + @resistance(from + way.scale(26)) / 2.0
    if cost < least {
      least = cost
      best = bearing + turn
    }
  }

  bearing = best + uniform(edit @rng, -0.12, 0.12)
  length = uniform(edit @rng, 4, 11)
  to = snapped(from + direction(bearing + uniform(edit @rng, -0.6, 0.6)).scale(length))
  if @mask.depth(to) < 0.98 { return to }

  bearing = inward(from) + uniform(edit @rng, -0.6, 0.6)
  snapped(from + direction(inward(from)).scale(length))
}

fn Field.resistance(self, point: Point) -> F64 {
  rim = max(0.0, @mask.depth(point) - 0.9) * 30.0
  features = max(0.0, 1.15 - @mask.clearance(point)) * 40.0
  rim + features + min(@crowding[cell(point)], 3.0) * 0.6
}

fn cell(point: Point) -> Int {
  column = (point.x / cell_size + F64(grid_size / 2)).to_int_clamped(0, grid_size - 1)
  row = (point.y / cell_size + F64(grid_size / 2)).to_int_clamped(0, grid_size - 1)
  row * grid_size + column
}

fn direction(angle: F64) -> Point { at(angle.cos(), angle.sin()) }

fn inward(point: Point) -> F64 { (-point.y).atan2(-point.x) }

// Corners are rounded before anything is measured, so the lengths in the file are the true ones.
fn snapped(point: Point) -> Point { point.map(value => value.round_to(1)) }

// Returns the part of the edge that split while the trunk went from `start` to `stop`.
pub fn Edge.between(self, start: F64, stop: F64) -> Edge {
  born = max(start, @born)
  done = min(stop, @done)
  Edge { from: @point_at(born), to: @point_at(done), born, done, order: @order }
}

fn Edge.point_at(self, reach: F64) -> Point {
  if reach == @done { @to } else { @from.mix(@to, (reach - @born) / (@done - @born)) }
}
