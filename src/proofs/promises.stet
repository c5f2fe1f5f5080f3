// Why a log that goes on keeps its cracks, its baths, and so its stains.
part of batik

proof fn days_are_kept(earlier: Lineup, later: Lineup, id: Int) {
  require later.continues(earlier), 0 <= id < later.characters.size

  claim every day in later.characters[id].days {
    day > earlier.last_day or id < earlier.characters.size and earlier.characters[id].days.has(day)
  }

  claim if id < earlier.characters.size {
    every day in earlier.characters[id].days { later.characters[id].days.has(day) }
  }
}

proof fn crack_stays(
  crack: Crack,
  found: [Crack],
  days: MentionDays,
  end: DayNumber,
  later_found: [Crack],
  later_days: MentionDays,
  later_end: DayNumber,
  start: DayNumber,
  patience: Days,
) {
  require cracks.are_cracks_of(found, days, start, end, patience), found.has(crack)
  require cracks.are_cracks_of(later_found, later_days, start, later_end, patience)
  require every day in days { day <= end and later_days.has(day) }
  require every day in later_days { (day > end or days.has(day)) and day <= later_end }
  require end <= later_end

  claim any later in later_found { has_grown(crack, later) }

  // The mention before the crack is still followed by a long silence, so a crack starts there.
  prove later_days.has(crack.first - 1)

  at = later_days.find_last_where(day => day < crack.first) else 0
  prove later_days[at] == crack.first - 1

  later = later_found.first_where(other => other.first == crack.first) else crack
  prove later_found.has(later) and later.first == crack.first
  prove later.last >= crack.last
  prove has_grown(crack, later)
}

proof fn bath_stays(bath: Bath, before: Batik, earlier: Lineup, after: Batik, later: Lineup) {
  require before.shows(earlier), after.shows(later), later.continues(earlier)
  require before.baths.has(bath)

  claim any again in after.baths { is_same_bath(bath, again, before.last_day) }

  days_are_kept(earlier, later, bath.dye)
  day = earlier.characters[bath.dye].bids().first_where(other => bath.spans(other)) else 0
  prove bath.spans(day) and later.characters[bath.dye].bids().has(day)
  again = after.baths.first_where(other => other.spans(day)) else bath
  baths.same_month(bath, again, day)
  if bath.last <= before.last_day { baths.finished_month_keeps_dye(bath, again, earlier, later) }
}

proof fn face_keeps_crack(
  earlier: Lineup,
  before: Batik,
  later: Lineup,
  after: Batik,
  id: Size,
  crack: Crack,
) {
  require before.shows(earlier), after.shows(later), before.patience == after.patience
  require later.continues(earlier)
  require id < before.faces.size, before.faces[id].cracks.has(crack)

  claim any grown in after.faces[id].cracks { has_grown(crack, grown) }
  claim crack.last <= before.last_day and (crack.is_sealed or crack.last == before.last_day)

  crack_stays(
    crack,
    before.faces[id].cracks,
    earlier.characters[id].history,
    before.last_day,
    after.faces[id].cracks,
    later.characters[id].history,
    after.last_day,
    before.first_day,
    before.faces[id].patience,
  )
}
