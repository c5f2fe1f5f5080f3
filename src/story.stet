// Writes out a poster's facts. It's given the same batik as the poster, so that the two agree.
import time { Date, DayNumber }
import ./baths { Bath }
import ./batik { Batik }
import ./dates { month_of }
import ./stains

pub fn text(batik: Batik) -> Text {
  var story = "story {range_in_digits(batik.first_day, batik.last_day)}\n"
  for face in batik.faces {
    story.add("name {face.name}\n")
    story.add("  {face.mood().name}, coats {face.coats}, silence {face.patience}\n")
    for crack in face.cracks {
      state = if crack.is_sealed { "sealed" } else { "open" }
      story.add(
        "  crack {range_in_digits(crack.first, crack.last)}, days {crack.days()}, {state}\n"
      )
      for bath in stains.entering(crack, batik.baths) {
        story.add("    stain {month_and_dye(batik, bath)}\n")
      }
    }
  }

  for bath in batik.baths { story.add("bath {month_and_dye(batik, bath)}\n") }
  story
}

fn range_in_digits(first: DayNumber, last: DayNumber) -> Text {
  "{Date.from_day_number(first)} to {Date.from_day_number(last)}"
}

fn month_and_dye(batik: Batik, bath: Bath) -> Text {
  "{month_of(bath.first)} {batik.faces[bath.dye].name}"
}
