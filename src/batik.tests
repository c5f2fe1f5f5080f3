import time { Date }
import ./cast
import ./log_text
import ./logbook { Mention }
import ./years { Year }

fn stains_of(batik: Batik, name: Str) -> List<Text> {
  face = batik.faces.first_where(other => other.name == name) else panic("no such name")
  face.cracks.flat_map(crack => {
    stains.entering(crack, batik.baths).map(bath => {
      "{Date.from_day_number(bath.first).year_month()} {batik.faces[bath.dye].name}"
    })
  })
}

test "the friend you stopped calling in March stares out in the colour of your new job" {
  var source = "2026-03-20 Friend\n2026-03-21 Friend\n2026-03-22 Gym\n2026-05-20 Gym\n"
  first_of_april = Date { year: 2026, month: 4, day: 1 }.day_number()
  for week in 0..9 {
    source.add("{Date.from_day_number(first_of_april + 7 * week)} Job\n")
  }

  batik = make(Lineup(log_text.parse(source)), 14)
  expect batik.faces.map(face => (face.name, face.coats, face.mood()))
    == [("Friend", 2, :staring), ("Gym", 2, :mended), ("Job", 9, :asleep)]
  expect stains_of(batik, "Friend") == ["2026-04 Job", "2026-05 Job"]
  expect batik.successor_color(batik.faces[0]) == batik.faces[2].color
  expect batik.full_scale >= batik.faces[0].cracks[0].days()
}

test "a poster's scale is its longest gap on any face, or 12 long silences if that's more" {
  log = log_text.parse("2026-01-01 Ann\n2026-01-20 Bo\n2026-03-01 Ann\n2026-04-11 Bo")
  expect make(Lineup(log), 6).full_scale == 80
  expect make(Lineup(log), 7).full_scale == 84
}

test "a face's own silence changes the scale only by the cracks that it makes" {
  log = log_text.parse("2026-01-01 Ann\n2026-01-20 Bo\n2026-03-01 Ann\n2026-04-11 Bo")
  expect make(Lineup(log, cast.parse("name Bo\nsilence 80")), 2).full_scale == 80
  expect make(Lineup(log, cast.parse("name Bo\nsilence 81")), 2).full_scale == 58
  expect make(Lineup(log, cast.parse("name Bo\nhidden")), 2).full_scale == 58
  expect make(Lineup(log, cast.parse("name Ann\nsilence 1\nname Bo\nsilence 1")), 7).full_scale
    == 84
}

type Name = ann | bo | cy
type HalfYear = Int where 0 <= it <= 180  // January to June of 1970.

// The entries' days count from the 1st of January 1970.
fn batik_of(entries: [(Int, Name)], year: Year?) -> Batik {
  whole = Lineup(logbook.gather(entries.map(((day, name)) => Mention { day, name: name.name })))
  make(if year is some(shown) { whole.in_year(shown) } else { whole }, 14)
}

fn expect_stains_outlast(entries: [(Int, Name)], later: [(Int, Name)], year: Year?) {
  before = batik_of(entries, year)
  after = batik_of(entries + later, year)
  for face in before.faces {
    had = stains_of(before, face.name)
    expect stains_of(after, face.name).first_items(had.size) == had
  }
}

test "later months never remove a stain, nor a year's, even if an old name comes back" (
  last_year: List<(HalfYear, Name)>,
  early: List<(HalfYear, Name)>,
  late: List<(u8, Name)>,
) {
  old_entries = last_year.map(((day, name)) => (-1 - day, name))
  entries = early.map(((day, name)) => (Int(day), name)) + [(0, :ann)]
  later = late.map(((day, name)) => (181 + Int(day), name))
  expect_stains_outlast(entries, later, none)
  expect_stains_outlast(old_entries + entries, later, Year { number: 1970 })
}

// A stain as the drawing gets it: whose colour it has, and the day whose growth it ends at.
data Stain { name: Text, end: Date }

fn drawn_stains(batik: Batik, crack: Crack) -> List<Stain> {
  stains.stretches(crack, batik.baths).filter_map(stretch => {
    Stain {
      name: batik.faces[try stretch.dye].name,
      end: Date.from_day_number(crack.first + stretch.until - 1),
    }
  })
}

// Ann's crack opens on the 3rd of February, and Bo has March so far.
const unfinished_march = "2026-01-20 Ann\n2026-02-27 Bo\n2026-03-01 Bo\n"

fn stains_on_ann_after(more: Str) -> List<Text> {
  batik = make(Lineup(log_text.parse("{unfinished_march}{more}")), 14)
  drawn_stains(batik, batik.faces[0].cracks[0]).map(stain => "{stain.name} to {stain.end}")
}

test "more mentions in the last month can lengthen its stain or change whose it is" {
  february = "Bo to 2026-02-28"
  expect stains_on_ann_after("") == [february, "Bo to 2026-03-01"]
  expect stains_on_ann_after("2026-03-09 Bo") == [february, "Bo to 2026-03-09"]
  expect stains_on_ann_after("2026-03-09 Cy") == [february, "Cy to 2026-03-09"]
  expect stains_on_ann_after("2026-03-09 Bo\n2026-03-09 Ann") == [february, "Bo to 2026-03-08"]
  expect stains_on_ann_after("2026-03-02 Ann") == [february, "Ann to 2026-03-01"]
}

test "a mention on the log's last date takes that day out of the silence, with any stain of its own" {
  expect stains_on_ann_after("2026-03-01 Ann") == ["Bo to 2026-02-28"]

  fortnight = "2026-01-01 Ann\n2026-01-15 Bo\n"
  expect make(Lineup(log_text.parse(fortnight)), 14).faces[0].mood() == :staring
  expect make(Lineup(log_text.parse("{fortnight}2026-01-15 Ann")), 14).faces[0].mood() == :asleep
}

// Checks that each stain of `before` is in the same place in `after`. Only one from the last month
// may have grown, or have the colour of a name that has since taken that month.
fn expect_stains_kept(before: Batik, after: Batik) {
  last_month = Date.from_day_number(before.last_day).year_month()
  for id, face in before.faces {
    expect after.faces[id].name == face.name
    for at, crack in face.cracks {
      later = after.faces[id].cracks[at]
      expect later.first == crack.first
      kept = drawn_stains(after, later)
      for place, stain in drawn_stains(before, crack) {
        if stain.end.year_month() < last_month {
          expect kept[place] == stain
        } else {
          leader = after.faces[after.baths[before.baths.size - 1].dye].name
          expect kept[place].name == leader and kept[place].end.year_month() == last_month
          expect stain.end.day <= kept[place].end.day
          expect not crack.is_sealed or kept[place].end == stain.end
        }
      }
    }
  }
}

type Wait = Int where 1 <= it <= 20
type Diary = List<(Wait, Name, List<Name>)> where it.size <= 20

data Role { patience: Wait?, is_undyed: Bool, is_hidden: Bool }

fn cast_lines(name: Name, role: Role) -> Text {
  var text = "name {name.name}\n"
  if role.patience is some(days) { text.add("silence {days}\n") }
  if role.is_undyed { text.add("undyed\n") }
  if role.is_hidden { text.add("hidden\n") }
  text
}

test "a log that grows a day at a time never loses a stain" (
  diary: Diary,
  patience: Wait,
  ann: Role,
  bo: Role,
) {
  text = cast_lines(:ann, Role { ..ann, is_hidden: false }) + cast_lines(:bo, bo)
  members = cast.parse(each("", text))
  var day = 0, mentions: List<Mention> = [Mention { day, name: "ann" }]
  for (wait, first, others) in diary {
    earlier = Lineup(logbook.gather(mentions), members)
    day += wait
    for name in [first] + others { mentions.push(Mention { day, name: name.name }) }
    later = Lineup(logbook.gather(mentions), members)

    // `later_mentions_keep_stains` starts from this.
    claim later.continues(earlier)
    expect_stains_kept(make(earlier, patience), make(later, patience))
  }
}

test "one name's settings never change another face's cracks" (
  entries: List<(HalfYear, Name)>,
  bo: Role,
  is_cy_too: Bool,
) {
  mentions = entries.map(((day, name)) => Mention { day, name: name.name })
  log = logbook.gather(mentions + [Mention { day: 90, name: "ann" }])
  text = cast_lines(:bo, bo) + if is_cy_too { "also cy" } else { "" }
  expect cracks_on_ann(Lineup(log, cast.parse(text))) == cracks_on_ann(Lineup(log))
}

fn cracks_on_ann(lineup: Lineup) -> List<Crack> {
  make(lineup, 14).faces.filter(face => face.name == "ann")[0].cracks
}

fn batik_of_year(number: time.Year, source: Str) -> Batik {
  make(Lineup(log_text.parse(source)).in_year(Year { number }), 14)
}

fn cracks_in_year(number: time.Year, source: Str) -> List<Text> {
  batik_of_year(number, source).faces[0].cracks.map(crack => {
    state = if crack.is_sealed { "sealed" } else { "open" }
    "{Date.from_day_number(crack.first)} to {Date.from_day_number(crack.last)}, {state}"
  })
}

test "a silence across New Year is open in one year, and sealed and whole in the next" {
  source = "2026-09-01 Ann\n2026-11-01 Ann\n2026-12-05 Bo\n2027-01-09 Cy\n2027-02-10 Ann\n"
  expect cracks_in_year(2026, source)
    == ["2026-09-02 to 2026-10-31, sealed", "2026-11-02 to 2026-12-31, open"]
  expect cracks_in_year(2027, source) == ["2026-11-02 to 2027-02-09, sealed"]
  expect stains_of(batik_of_year(2027, source), "Ann") == ["2027-01 Cy", "2027-02 Ann"]
}

test "a silence belongs to a year only if it has a day in it, and had become long by its end" {
  expect cracks_in_year(2026, "2026-12-01 Ann\n2027-01-01 Ann")
    == ["2026-12-02 to 2026-12-31, open"]
  expect cracks_in_year(2027, "2026-12-01 Ann\n2027-01-01 Ann") == []
  expect cracks_in_year(2026, "2026-12-18 Ann\n2027-01-02 Ann") == []
  expect cracks_in_year(2027, "2026-12-18 Ann\n2027-01-02 Ann")
    == ["2026-12-19 to 2027-01-01, sealed"]
}

test "other years' cracks don't set a poster's scale" {
  expect batik_of_year(2027, "2020-01-01 Ann\n2026-12-31 Ann\n2027-01-01 Ann").full_scale == 12 * 14
}

type NearNewYear = Int where -3 <= it <= 3  // Few days, so that months are often tied.

fn winners(batik: Batik) -> List<(Int, Text)> {
  batik.baths.map(bath => (bath.first, batik.faces[bath.dye].name))
}

test "a month is won by the same name in its year as in the whole log" (
  entries: List<(NearNewYear, Name)>,
  bo: Role,
) {
  mentions = entries.map(((day, name)) => Mention { day, name: name.name })
  log = logbook.gather(
    mentions + [Mention { day: -1, name: "cy" }, Mention { day: 0, name: "ann" }]
  )
  whole = Lineup(log, cast.parse(cast_lines(:bo, bo)))
  expect winners(make(whole, 14))
    == winners(make(whole.in_year(Year { number: 1969 }), 14))
      + winners(make(whole.in_year(Year { number: 1970 }), 14))
}
