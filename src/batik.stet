// Puts a whole log through the wax and the dye. What comes out is all that the poster has to show.
import colors { Color }
import time { DayNumber }
import ./baths { Baths }
import ./cracks { Crack, Days }
import ./dyes
import ./logbook { Logbook }
import ./stains

pub data Face { name: Text, color: Color, coats: Size, cracks: List<Crack> }

pub data Batik {
  faces: List<Face>,  // These are in the logbook's order, so a bath's dye is a position here too.
  baths: Baths,
  first_day: DayNumber,
  last_day: DayNumber,
  patience: Days,
  full_scale: Days,
}

pub fn make(log: Logbook, patience: Days) -> Batik {
  months = baths.prepare(log)
  palette = dyes.assign(log.subjects.size, months)
  last_day = log.last_day()

  var faces = List<Face>(), longest: Days = 1
  for at, subject in log.subjects {
    found = cracks.find(subject.days, last_day, patience)
    for crack in found { longest = max(longest, crack.days()) }
    faces.push(Face {
      name: subject.name,
      color: palette[at],
      coats: subject.days.size,
      cracks: found,
    })
  }

  Batik {
    faces,
    baths: months,
    first_day: log.first_day(),
    last_day,
    patience,
    full_scale: cracks.full_scale(longest, patience),
  }
}

pub fn Batik.color_of(self, dye: Size) -> Color { @faces[dye].color }

pub type Mood = asleep | mended | staring

pub fn Face.mood(self) -> Mood {
  claim (result == :asleep) == @cracks.is_empty()
  claim (result == :staring) == any crack in @cracks { not crack.is_sealed }

  if @cracks.is_empty() { return :asleep }
  if @cracks.all(crack => crack.is_sealed) { :mended } else { :staring }
}

// The colour of whatever came next: the dye that holds most of the face's worst fracture. A face
// with no such stain has only its own colour.
pub fn Batik.successor_color(self, face: Face) -> Color {
  crack = cracks.worst(face.cracks) else return face.color
  var held = Map<Size, Int>(), done = 0
  for stretch in stains.stretches(crack, @baths) {
    if stretch.dye is some(dye) { held.get_or_insert(dye, 0) += stretch.until - done }
    done = stretch.until
  }

  most = held.entry_list().max_by(entry => entry.value) else return face.color
  @color_of(most.key)
}
