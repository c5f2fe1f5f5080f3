import time { Date }
import ./logbook { Mention }

fn stains_of(batik: Batik, name: Str) -> List<Text> {
  face = batik.faces.first_where(other => other.name == name) else panic("no such name")
  face.cracks.flat_map(crack => {
    stains.entering(crack, batik.baths).map(bath => {
      "{Date.from_day_number(bath.first).year_month()} {batik.faces[bath.dye].name}"
    })
  })
}

test "the friend you stopped calling in March stares out in the colour of your new job" {
  var source = "2026-03-20 Friend\n2026-03-21 Friend\n2026-03-22 Gym\n2026-05-20 Gym\n"
  for week in 0..9 {
    source.add("{Date.from_day_number(20_544 + 7 * week)} Job\n")
  }

  batik = make(logbook.parse(source), 14)
  expect batik.faces.map(face => (face.name, face.coats, face.mood()))
    == [("Friend", 2, :staring), ("Gym", 2, :mended), ("Job", 9, :asleep)]
  expect stains_of(batik, "Friend") == ["2026-04 Job", "2026-05 Job"]
  expect batik.successor_color(batik.faces[0]) == batik.faces[2].color
  expect batik.full_scale >= batik.faces[0].cracks[0].days()
}

type Name = ann | bo | cy
type HalfYear = Int where 0 <= it <= 180  // January to June of 1970.

test "later months never remove a stain" (early: List<(HalfYear, Name)>, late: List<(u8, Name)>) {
  var mentions = early.map(((day, name)) => Mention { day, name: name.name })
  mentions.push(Mention { day: 0, name: "ann" })
  before = make(logbook.gather(mentions), 14)
  for (day, name) in late {
    mentions.push(Mention { day: 181 + Int(day), name: name.name })
  }

  after = make(logbook.gather(mentions), 14)

  for face in before.faces {
    had = stains_of(before, face.name)
    expect stains_of(after, face.name).first_items(had.size) == had
  }
}
