// Turns the log's months into dye baths.
part proofs/baths, proofs/years

import time { DayNumber }
import ./dates { month_of }
import ./lineup { Character, Lineup }
import ./years { Year }

// One calendar month. Its dye is the position, in the lineup, of the name that dominated it.
pub data Bath { first: DayNumber, last: DayNumber, dye: Size } where first <= last

// Baths follow one another. A month with no bids is clear water, and isn't listed.
pub type Baths = List<Bath> where every i in 1..it.size { it[i - 1].last < it[i].first }

// A bid's day, and the position of its name in the lineup.
type Entry = (DayNumber, Size)

pub spec fn Bath.spans(self, day: Int) -> Bool { @first <= day <= @last }

pub fn prepare(lineup: Lineup) -> Baths {
  claim are_baths_of(result, lineup.characters)

  entries = entries_in_order(lineup.characters)
  runs = entries.chunks_by(entry => month_of(entry.0))
  baths = runs.map(run => bath_for(run))
  proof leaders_win_their_months(lineup.characters, entries, runs, baths)
  baths
}

// Each month with a bid has a bath, in the colour of the name that won it.
pub spec fn are_baths_of(baths: [Bath], characters: [Character]) -> Bool {
  (every bath in baths { is_one_month(bath) and has_winning_dye(bath, characters) })
    and every character in characters {
      every day in character.bids() {
        any bath in baths { bath.spans(day) }
      }
    }
}

// Whether the bath has all the days of one calendar month, and no others.
pub spec fn is_one_month(bath: Bath) -> Bool {
  every day: DayNumber { bath.spans(day) == (month_of(day) == month_of(bath.first)) }
}

// The dye's name was mentioned during the bath, and no other that may win it was mentioned more.
pub spec fn has_winning_dye(bath: Bath, characters: [Character]) -> Bool {
  winner = characters.get(bath.dye) else return false
  most = mentions_during(bath, winner.bids())
  most > 0 and every id, rival in characters {
    mentions_during(bath, rival.bids()) < most
      or mentions_during(bath, rival.bids()) == most
        and wins_tie(bath, winner.bids(), rival.bids(), id)
  }
}

spec fn mentions_during(bath: Bath, days: [DayNumber]) -> Int { days.count(day => bath.spans(day)) }

// The winner was mentioned later in the month than the rival, or as late and has the later face.
spec fn wins_tie(bath: Bath, winner: [DayNumber], rival: [DayNumber], rival_id: Int) -> Bool {
  every day in rival {
    if bath.spans(day) {
      any reply in winner {
        bath.spans(reply) and (day < reply or day == reply and rival_id <= bath.dye)
      }
    }
  }
}

fn entries_in_order(characters: [Character]) -> List<Entry> {
  claim result.is_sorted() and is_permutation(result, entries_of(characters))

  var entries = List<Entry>()
  for id, character in characters {
    invariant entries == entries_of(characters[..id])

    for day in character.bids() { entries.push((day, id)) }
  }

  entries.sort()
  entries
}

fn bath_for(run: [Entry]) -> Bath {
  require run.size > 0

  claim is_bath_for(result, run)

  month = month_of(run[0].0)
  Bath {
    first: month.first_day().day_number(),
    last: month.last_day().day_number(),
    dye: dominant(run.map(((_, character)) => character)),
  }
}

// Returns the character that's listed most often. Of several, it's the one that's listed last.
fn dominant(mentioned: [Size]) -> Size {
  require mentioned.size > 0

  claim mentioned.has(result)
  claim every rival: Size { times(mentioned, rival) <= times(mentioned, result) }
  claim every i, rival in mentioned {
    if times(mentioned, rival) == times(mentioned, result) { mentioned[i..].has(result) }
  }

  var counts = Map<Size, Int>(), leader = mentioned[0], most = 0
  for at, character in mentioned {
    invariant every rival: Size { (counts.get(rival) else 0) == times(mentioned[..at], rival) }
    invariant every rival: Size { times(mentioned[..at], rival) <= most }
    invariant most == times(mentioned[..at], leader) and mentioned.has(leader)
    invariant every i in 0..at {
      if times(mentioned[..at], mentioned[i]) == most {
        any j in i..at { mentioned[j] == leader }
      }
    }

    count = (counts.get(character) else 0) + 1
    counts[character] = count
    if count >= most {
      leader = character
      most = count
    }
  }

  leader
}

spec fn times(mentioned: [Size], character: Size) -> Int {
  mentioned.count(other => other == character)
}
