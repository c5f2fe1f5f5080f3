// Puts a lineup through the wax and the dye. What comes out is all that the poster has to show.
// promises.stet says how two batiks compare.
part promises, proofs/promises

import colors { Color }
import time { DayNumber }
import ./baths { Bath, Baths }
import ./cracks { Crack, Days }
import ./dyes
import ./lineup { Lineup }
import ./logbook { MentionDays }
import ./stains { Stretch }
import ./years { Year }

pub data Face {
  name: Text,
  color: Color,
  is_undyed: Bool,
  coats: Size,
  patience: Days,
  cracks: List<Crack>,
}

// Only `make` can build one, so whatever is drawn is true to some log.
pub type Batik {
  // These are in the lineup's order, so a bath's dye is a position here too.
  pub readonly faces: List<Face>,
  pub readonly baths: Baths,
  pub readonly first_day: DayNumber,
  pub readonly last_day: DayNumber,
  pub readonly patience: Days,  // For each face that has none of its own.
  pub readonly full_scale: Days,
  pub readonly may_omit_names: Bool,
}

// Whether the batik has the lineup's faces, each with its own cracks, and its baths and dates.
pub spec fn Batik.shows(self, lineup: Lineup) -> Bool {
  @first_day == lineup.first_day
    and @last_day == lineup.last_day
    and baths.are_baths_of(@baths, lineup.characters)
    and @faces.size == lineup.characters.size
    and every id, face in @faces {
      character = lineup.characters[id]
      face.name == character.name
        and face.is_undyed == character.settings.is_undyed
        and face.coats == character.days.size
        and face.patience == (character.settings.patience else @patience)
        and cracks.are_cracks_of(
          face.cracks, character.history, @first_day, @last_day, face.patience,
        )
    }
}

pub fn make(lineup: Lineup, patience: Days) -> Batik {
  claim result.shows(lineup) and result.patience == patience

  // The harm: no crack is dated before its name's first mention, ends outside the story, or is too
  // long for the poster's scale.
  claim every id, face in result.faces {
    every crack in face.cracks {
      lineup.characters[id].history[0] < crack.first
        and result.first_day <= crack.last <= result.last_day
        and crack.days() <= result.full_scale
    }
  }

  // Nor does a face take a colour that the cast keeps for another name, or a vat that's like it.
  claim every id, face in result.faces {
    if lineup.characters[id].settings.color is some(own) {
      face.color == own
    } else {
      not lineup.reserved_colors.has(face.color)
        and dyes.is_free(face.color, lineup.reserved_colors)
    }
  }

  // Nor does an undyed name ever colour a month.
  claim every bath in result.baths {
    bath.dye < result.faces.size and not result.faces[bath.dye].is_undyed
  }

  months = baths.prepare(lineup)
  chosen = lineup.characters.map(character => character.settings.color)
  palette = dyes.assign(chosen, lineup.reserved_colors, months)
  first_day = lineup.first_day
  last_day = lineup.last_day

  var faces = List<Face>(), longest: Days = 1
  for at, character in lineup.characters {
    invariant faces.size == at
    invariant every id, face in faces {
      face.name == lineup.characters[id].name
        and face.is_undyed == lineup.characters[id].settings.is_undyed
        and face.coats == lineup.characters[id].days.size
        and face.patience == (lineup.characters[id].settings.patience else patience)
    }

    invariant every id, face in faces {
      history = lineup.characters[id].history
      cracks.are_cracks_of(face.cracks, history, first_day, last_day, face.patience)
    }

    own_patience = character.settings.patience else patience
    found = cracks.find(character.history, first_day, last_day, own_patience)
    for crack in found { longest = max(longest, crack.days()) }
    faces.push(Face {
      name: character.name,
      color: palette[at],
      is_undyed: character.settings.is_undyed,
      coats: character.days.size,
      patience: own_patience,
      cracks: found,
    })
  }

  Batik {
    faces,
    baths: months,
    first_day,
    last_day,
    patience,
    full_scale: cracks.full_scale(longest, patience),
    may_omit_names: lineup.may_omit_names,
  }
}

pub fn Batik.has_own_patience(self, face: Face) -> Bool { face.patience != @patience }

pub fn Batik.color_of(self, dye: Size) -> Color { @faces[dye].color }

pub type Mood = asleep | mended | staring

pub fn Face.mood(self) -> Mood {
  claim (result == :asleep) == @cracks.is_empty()
  claim (result == :staring) == any crack in @cracks { not crack.is_sealed }

  if @cracks.is_empty() { return :asleep }
  if @cracks.all(crack => crack.is_sealed) { :mended } else { :staring }
}

// The colour of whatever came next: the dye that holds most of the face's worst fracture. A face
// with no such stain has only its own colour.
pub fn Batik.successor_color(self, face: Face) -> Color {
  crack = cracks.worst(face.cracks) else return face.color
  var held = Map<Size, Int>(), done = 0
  for stretch in stains.stretches(crack, @baths) {
    if stretch.dye is some(dye) { held.get_or_insert(dye, 0) += stretch.until - done }
    done = stretch.until
  }

  most = held.entry_list().max_by(entry => entry.value) else return face.color
  @color_of(most.key)
}
