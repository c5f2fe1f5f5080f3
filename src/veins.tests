type Reach = Int where 24 <= it <= 420

fn field(name: Str) -> Field {
  var rng = mask.generator(name, 1)
  Field(Mask(edit rng), rng)
}

fn length(edges: [Edge]) -> F64 { edges.sum(edge => (edge.to - edge.from).length()) }

test "a crack stays on its face, and its trunk is as long as asked" (name: Text, reach: Reach) {
  var wax = field(name)
  edges = wax.grow(F64(reach))
  expect edges.all(edge => wax.mask.depth(edge.from) < 1.0 and wax.mask.depth(edge.to) < 1.0)
  expect (length(edges.filter(edge => edge.order == :trunk)) - F64(reach)).abs() < 1e-9
}

test "a crack is one piece" (name: Text, reach: Reach) {
  var wax = field(name)
  edges = wax.grow(F64(reach))
  var reached = Set.of([drawing.pair(edges[0].from)])
  for edge in edges {
    expect reached.has(drawing.pair(edge.from))
    reached.add(drawing.pair(edge.to))
  }
}

test "the least bit more reach makes more crack, on any face" (
  one: Text,
  other: Text,
  reach: Reach,
) {
  var first = field(one), second = field(other)
  expect length(first.grow(F64(reach))) < length(second.grow(F64(reach) + 0.0001))
}
