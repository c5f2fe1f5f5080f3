// The promises that compare two batiks: of a log that has grown, under another cast, and of one
// year. Nothing here runs. What holds for a single batik is claimed by `make`.
part of batik

// Whatever is added to a log after its last date, a face keeps each crack, with all of its stains.
pub proof fn later_mentions_keep_stains(
  earlier: Lineup,
  before: Batik,
  later: Lineup,
  after: Batik,
  id: Size,
  crack: Crack,
) {
  require before.shows(earlier), after.shows(later), before.patience == after.patience
  require later.continues(earlier)
  require id < before.faces.size, before.faces[id].cracks.has(crack)

  claim any grown in after.faces[id].cracks { has_grown(crack, grown) }

  // The poster draws these.
  claim every grown: Crack {
    if has_grown(crack, grown) {
      every stain in stains.stretches(crack, before.baths) {
        stain.dye is none or any kept in stains.stretches(grown, after.baths) {
          kept == stain or is_still_soaking(before, crack, stain, kept)
        }
      }
    }
  }

  // The printed story lists these.
  claim every grown: Crack {
    if has_grown(crack, grown) {
      every bath in stains.entering(crack, before.baths) {
        any again in stains.entering(grown, after.baths) {
          is_same_bath(bath, again, before.last_day)
        }
      }
    }
  }

  face_keeps_crack(earlier, before, later, after, id, crack)
  prove every bath in before.baths {
    any again in after.baths { is_same_bath(bath, again, before.last_day) }
  } by {
    bath_stays(bath, before, earlier, after, later)
  }
}

// Only a crack that lay open on the last date can get longer.
spec fn has_grown(crack: Crack, later: Crack) -> Bool {
  later.first == crack.first
    and later.opened == crack.opened
    and if crack.is_sealed { later.last == crack.last } else { later.last >= crack.last }
}

// A stain from the log's last month can change hands, or spread until that month ends.
spec fn is_still_soaking(before: Batik, crack: Crack, stain: Stretch, kept: Stretch) -> Bool {
  kept.dye is not none and stain.until <= kept.until and any bath in before.baths {
    bath.spans(before.last_day)
      and bath.spans(crack.first + stain.until - 1)
      and bath.spans(crack.first + kept.until - 1)
  }
}

// A month keeps its dye if it was over by the day `end`.
spec fn is_same_bath(bath: Bath, again: Bath, end: Int) -> Bool {
  again.first == bath.first
    and again.last == bath.last
    and (again.dye == bath.dye or end < bath.last)
}

// Take one log under two casts. A face whose own mentions and silence are the same under both has
// its cracks on the same dates, whatever is set for other names.
pub proof fn others_settings_leave_cracks(
  one: Lineup,
  before: Batik,
  id: Size,
  other: Lineup,
  after: Batik,
  other_id: Size,
) {
  // By the claims of Lineup.new and Lineup.in_year, the cast has no say in these.
  require one.first_day == other.first_day, one.last_day == other.last_day
  require before.shows(one), after.shows(other), id < before.faces.size, other_id < after.faces.size
  require one.characters[id].history == other.characters[other_id].history
  require before.faces[id].patience == after.faces[other_id].patience

  claim every crack in before.faces[id].cracks {
    any same in after.faces[other_id].cracks {
      same.first == crack.first and same.opened == crack.opened and same.last == crack.last
    }
  }

  face = before.faces[id]
  days = one.characters[id].history
  again = after.faces[other_id].cracks
  prove every crack in face.cracks {
    any same in again { has_grown(crack, same) }
  } by {
    crack_stays(
      crack, face.cracks, days, one.last_day, again, days, one.last_day, one.first_day,
      face.patience,
    )
  }
}

// A year has just the whole log's baths for its months, and the same name wins each.
pub proof fn year_keeps_winners(
  whole: Lineup,
  all: Batik,
  year: Year,
  narrowed: Lineup,
  one: Batik,
) {
  require all.shows(whole), one.shows(narrowed), narrowed.is_year_of(whole, year)

  claim every bath in one.baths {
    year.has(bath.first) and any again in all.baths { has_same_winner(one, bath, all, again) }
  }

  claim every again in all.baths {
    not year.has(again.first) or any bath in one.baths { has_same_winner(one, bath, all, again) }
  }

  prove every bath in one.baths {
    year.has(bath.first) and any again in all.baths { has_same_winner(one, bath, all, again) }
  } by {
    baths.year_invents_no_bath(bath, whole, all.baths, year, narrowed)
  }

  prove every again in all.baths {
    not year.has(again.first) or any bath in one.baths { has_same_winner(one, bath, all, again) }
  } by {
    if year.has(again.first) {
      baths.year_loses_no_bath(again, whole, year, narrowed, one.baths)
    }
  }
}

spec fn has_same_winner(one: Batik, bath: Bath, other: Batik, again: Bath) -> Bool {
  bath.first == again.first
    and bath.last == again.last
    and bath.dye < one.faces.size
    and again.dye < other.faces.size
    and one.faces[bath.dye].name == other.faces[again.dye].name
}
