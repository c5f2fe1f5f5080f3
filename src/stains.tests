// Months of 30 days, with clear water from day 60 to day 89.
const months: Baths = [
  Bath { first: 0, last: 29, dye: 0 },
  Bath { first: 30, last: 59, dye: 1 },
  Bath { first: 90, last: 119, dye: 2 },
]

fn stained(first: Int, last: Int) -> List<(Size?, Days)> {
  crack = Crack { first, opened: first + 13, last, is_sealed: true }
  stretches(crack, months).map(stretch => (stretch.dye, stretch.until))
}

test "a bath that ends before the wax gives way leaves no stain" {
  expect stained(16, 40) == [(0, 14), (1, 25)]
  expect stained(17, 40) == [(1, 24)]
}

test "a bath that starts after the crack is sealed leaves no stain" {
  expect stained(1, 29) == [(0, 29)]
  expect stained(1, 30) == [(0, 29), (1, 30)]
}

test "what clear water leaves bare, the next dye takes, unless wax comes first" {
  expect stained(41, 100) == [(1, 19), (2, 60)]
  expect stained(41, 89) == [(1, 19), (none, 49)]
  expect stained(60, 89) == [(none, 30)]
}
