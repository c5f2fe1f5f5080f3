test "a silence cracks on its last day of patience, and not before" {
  expect find([0, 14], 0, 14, 14) == []
  expect find([0, 15], 0, 15, 14) == [Crack { first: 1, opened: 14, last: 14, is_sealed: true }]
  expect find([0], 0, 13, 14) == []
  expect find([0], 0, 14, 14) == [Crack { first: 1, opened: 14, last: 14, is_sealed: false }]
}

expect find([100, 100, 101], 100, 101, 1) == []  // The days before a name appears aren't a silence.

test "a silence is kept whole if even its last day is in the story" {
  expect find([0, 20], 19, 20, 14) == [Crack { first: 1, opened: 14, last: 19, is_sealed: true }]
  expect find([0, 20], 20, 20, 14) == []
}

test "the longest silence fits the calendar" {
  found = find([-719_528], -719_528, 2_932_896, 14)
  expect found.map(crack => crack.days()) == [calendar_days - 1]
  expect reach(calendar_days - 2, calendar_days) < reach(calendar_days - 1, calendar_days)
}

test "the worst crack is the longest, and then the latest" {
  expect worst(find([0, 20, 50, 80, 100], 0, 100, 14))?.first == 51
  expect worst([]) is none
}

test "a crack is dated by its first and last silent days" {
  expect Crack { first: 31, opened: 44, last: 59, is_sealed: true }.describe()
    == "1 Feb – 1 Mar 1970 · 29 days, sealed"
  expect Crack { first: -1, opened: 12, last: 20, is_sealed: false }.describe()
    == "31 Dec 1969 – 21 Jan 1970 · 22 days, still open"
  expect Crack { first: 0, opened: 0, last: 0, is_sealed: true }.describe()
    == "1 Jan 1970 · 1 day, sealed"
}

test "a slight gap doesn't shatter a face, even if it's the poster's longest" {
  expect reach(14, full_scale(14, 14)) < longest_reach / 5
  expect reach(300, full_scale(300, 14)) == longest_reach
}

type SmallDay = Int where 0 <= it <= 60
type SmallPatience = Int where 1 <= it <= 12

test "matches a walk through the calendar" (
  first: SmallDay,
  more: List<SmallDay>,
  start: SmallDay,
  patience: SmallPatience,
) {
  var mentions: List<DayNumber> = [first]
  for day in more { mentions.push(day) }
  mentions.sort()

  var expected = List<Crack>(), silent = 0
  for day in mentions[0]..=60 {
    silent = if mentions.has(day) { 0 } else { silent + 1 }
    if silent == patience {
      expected.push(Crack { first: day - silent + 1, opened: day, last: day, is_sealed: false })
    }

    if silent >= patience {
      expected[expected.size - 1].last = day
      expected[expected.size - 1].is_sealed = mentions.has(day + 1)
    }
  }

  expect find(mentions, 0, 60, patience) == expected
  expect find(mentions, start, 60, patience) == expected.filter(crack => crack.last >= start)
}
