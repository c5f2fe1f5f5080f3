// Why a month has the same winner in its year as in the whole log: a name's bids in the month are
// the same, and the names that are kept stay in order.
part of baths

// The position, in a year's lineup, of the character that's at `id` in the whole one.
spec fn place(characters: [Character], year: Year, id: Int) -> Int {
  characters.first_items(max(id, 0)).count(character => character.is_mentioned_in(year))
}

// The reverse of `place`.
spec fn source(characters: [Character], year: Year, at: Int) -> Int {
  claim if 0 <= at < characters.count(character => character.is_mentioned_in(year)) {
    0 <= result < characters.size
      and characters[result].is_mentioned_in(year)
      and place(characters, year, result) == at
  }

  if characters.size == 0 { return 0 }
  last = characters.size - 1
  if at < place(characters, year, last) { source(characters[..last], year, at) } else { last }
}

proof fn places_match(characters: [Character], year: Year) {
  decreases characters.size

  spec shown = characters.filter(character => character.is_mentioned_in(year))
  claim every id, character in characters {
    if character.is_mentioned_in(year) { shown.get(place(characters, year, id)) == character }
  }

  if characters.size == 0 { return }
  before = characters[..characters.size - 1]
  places_match(before, year)
  prove every id in 0..=before.size { place(before, year, id) == place(characters, year, id) }
}

proof fn places_keep_order(characters: [Character], year: Year, id: Int, later: Int) {
  require 0 <= id < later < characters.size, characters[id].is_mentioned_in(year)

  claim place(characters, year, id) < place(characters, year, later)
}

proof fn month_is_in_one_year(bath: Bath, year: Year) {
  require is_one_month(bath)

  claim every day: DayNumber { not bath.spans(day) or year.has(day) == year.has(bath.first) }
}

// Whether two characters have the same name, and the same bids during the bath.
spec fn bid_alike(bath: Bath, one: Character, other: Character) -> Bool {
  one.name == other.name
    and mentions_during(bath, one.bids()) == mentions_during(bath, other.bids())
    and (every day in one.bids() { other.bids().has(day) or not bath.spans(day) })
    and every day in other.bids() { one.bids().has(day) or not bath.spans(day) }
}

proof fn bids_are_kept(bath: Bath, whole: Lineup, year: Year, narrowed: Lineup, id: Int) {
  require narrowed.is_year_of(whole, year), is_one_month(bath), year.has(bath.first)
  require 0 <= id < whole.characters.size, whole.characters[id].is_mentioned_in(year)

  spec at = place(whole.characters, year, id)
  claim 0 <= at < narrowed.characters.size
    and bid_alike(bath, whole.characters[id], narrowed.characters[at])

  places_match(whole.characters, year)
  month_is_in_one_year(bath, year)
}

proof fn winner_is_kept(bath: Bath, again: Bath, whole: Lineup, year: Year, narrowed: Lineup) {
  require narrowed.is_year_of(whole, year), is_one_month(bath), year.has(bath.first)
  require bath.first == again.first, bath.last == again.last
  require has_winning_dye(bath, narrowed.characters), has_winning_dye(again, whole.characters)

  claim narrowed.characters[bath.dye].name == whole.characters[again.dye].name

  month_is_in_one_year(bath, year)
  id = source(whole.characters, year, bath.dye)
  prove whole.characters[again.dye].is_mentioned_in(year)
  bids_are_kept(bath, whole, year, narrowed, id)
  bids_are_kept(bath, whole, year, narrowed, again.dye)

  // A tie goes to the later face, and the year keeps the faces' order.
  if id < again.dye { places_keep_order(whole.characters, year, id, again.dye) }

  // Each winner has at least the other's mentions, so they tie, and each wins the tie.
  rival = place(whole.characters, year, again.dye)
  ours = narrowed.characters[bath.dye]
  theirs = narrowed.characters[rival]
  prove mentions_during(bath, ours.bids()) == mentions_during(bath, theirs.bids())
  both_win_tie(bath, again, whole.characters[id], whole.characters[again.dye], id, rival)
}

// If each of two names answers the other's last mention, neither has the earlier face.
proof fn both_win_tie(
  bath: Bath,
  again: Bath,
  ours: Character,
  theirs: Character,
  id: Int,
  rival: Int,
) {
  require bath.first == again.first, bath.last == again.last, mentions_during(bath, ours.bids()) > 0
  require wins_tie(bath, ours.bids(), theirs.bids(), rival)
  require wins_tie(again, theirs.bids(), ours.bids(), id)

  claim rival <= bath.dye and id <= again.dye

  days = ours.bids()
  at = days.find_last_where(day => bath.spans(day)) else 0
  prove bath.spans(days[at])
  prove every day in days { not bath.spans(day) or day <= days[at] }
}

pub proof fn year_invents_no_bath(
  bath: Bath,
  whole: Lineup,
  all: [Bath],
  year: Year,
  narrowed: Lineup,
) {
  require narrowed.is_year_of(whole, year), are_baths_of(all, whole.characters)
  require is_one_month(bath), has_winning_dye(bath, narrowed.characters)

  claim year.has(bath.first)
  claim any again in all {
    again.first == bath.first
      and again.last == bath.last
      and narrowed.characters[bath.dye].name == whole.characters[again.dye].name
  }

  month_is_in_one_year(bath, year)
  day = narrowed.characters[bath.dye].bids().first_where(other => bath.spans(other)) else 0
  prove bath.spans(day) and year.has(day)
  id = source(whole.characters, year, bath.dye)
  bids_are_kept(bath, whole, year, narrowed, id)
  prove whole.characters[id].bids().has(day)
  again = all.first_where(other => other.spans(day)) else bath
  same_month(bath, again, day)
  winner_is_kept(bath, again, whole, year, narrowed)
}

pub proof fn year_loses_no_bath(
  again: Bath,
  whole: Lineup,
  year: Year,
  narrowed: Lineup,
  kept: [Bath],
) {
  require narrowed.is_year_of(whole, year), are_baths_of(kept, narrowed.characters)
  require is_one_month(again), has_winning_dye(again, whole.characters), year.has(again.first)

  claim any bath in kept {
    again.first == bath.first
      and again.last == bath.last
      and narrowed.characters[bath.dye].name == whole.characters[again.dye].name
  }

  day = whole.characters[again.dye].bids().first_where(other => again.spans(other)) else 0
  bids_are_kept(again, whole, year, narrowed, again.dye)
  prove narrowed.characters[place(whole.characters, year, again.dye)].bids().has(day)
  bath = kept.first_where(other => other.spans(day)) else again
  same_month(bath, again, day)
  winner_is_kept(bath, again, whole, year, narrowed)
}
