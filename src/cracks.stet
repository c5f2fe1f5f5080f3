// Finds the cracks in one name's wax, and says how far each of them runs.
import time { DayNumber }
import ./dates
import ./logbook { MentionDays }

const calendar_days = 3_652_425  // From the year 0 to the year 9999.

pub type Days = Int where 1 <= it <= calendar_days

// A long silence. It lasted from `first` to `last`, including both, and the wax gave way on
// `opened`. It's sealed if the name came back on the day after `last`.
pub data Crack { first: DayNumber, opened: DayNumber, last: DayNumber, is_sealed: Bool }
  where first <= opened <= last

pub fn Crack.days(self) -> Days { @last - @first + 1 }

// Says, for example, "9 Mar – 2 May 1911 · 55 days, sealed".
pub fn Crack.describe(self) -> Text {
  state = if @is_sealed { "sealed" } else { "still open" }
  "{dates.range_in_words(@first, @last)} · {@days().with_noun("day", "days")}, {state}"
}

// Returns a crack for each run of at least `patience` days without a mention, in order of date.
// Time starts with the name's first mention, and stops after the day `end`. A silence that was over
// before the day `start` is left out, and one that runs into it is kept whole.
pub fn find(
  mentions: MentionDays,
  start: DayNumber,
  end: DayNumber,
  patience: Days,
) -> List<Crack> {
  claim are_cracks_of(result, mentions, start, end, patience)

  var found = List<Crack>()
  for at, day in mentions {
    is_sealed = at + 1 < mentions.size
    last = if is_sealed { mentions[at + 1] - 1 } else { end }
    if last - day >= patience and last >= start {
      found.push(Crack { first: day + 1, opened: day + patience, last, is_sealed })
    }
  }

  found
}

pub spec fn are_cracks_of(
  cracks: [Crack],
  mentions: [DayNumber],
  start: Int,
  end: Int,
  patience: Int,
) -> Bool {
  // The harm: nobody is blamed for a silence on a day when they spoke, or twice for one silence.
  is_fair = every crack in cracks {
    every day in mentions { day < crack.first or crack.last < day }
  }

  is_in_order = every i in 1..cracks.size { cracks[i - 1].last < cracks[i].first }

  // A crack is the whole of a long silence, and opens on the day when that became long.
  are_whole = every crack in cracks {
    mentions.has(crack.first - 1)
      and (if crack.is_sealed { mentions.has(crack.last + 1) } else { crack.last == end })
      and crack.opened == crack.first + patience - 1
  }

  are_current = every crack in cracks { start <= crack.last }

  // No long silence that lasted until `start` is missed, whether it ended or not.
  is_complete = every i in 0..mentions.size {
    silent = silent_days_after(mentions, i, end)
    if silent >= patience and mentions[i] + silent >= start {
      any crack in cracks {
        crack.first == mentions[i] + 1 and crack.is_sealed == (i + 1 < mentions.size)
      }
    }
  }

  is_fair and is_in_order and are_whole and are_current and is_complete
}

spec fn silent_days_after(mentions: [DayNumber], i: Int, end: Int) -> Int {
  (mentions.get(i + 1) else end + 1) - (mentions.get(i) else end) - 1
}

// Returns the longest crack, or the latest of several that are equally long.
pub fn worst(cracks: [Crack]) -> Crack? {
  claim (result is none) == cracks.is_empty()
  claim if result is some(longest) {
    cracks.has(longest)
      and every crack in cracks { crack.last - crack.first <= longest.last - longest.first }
  }

  claim if result is some(longest) {
    every crack in cracks {
      crack.days() < longest.days() or crack.first <= longest.first
    }
  }

  cracks.max_by(crack => (crack.days(), crack.first))
}

// Lengths are in millionths of the poster's unit, so that one day counts even in 10,000 years.
pub const steps_per_unit = 1_000_000
const shortest_reach = 24 * steps_per_unit
pub const longest_reach = 420 * steps_per_unit

// How far a crack has run after `days` of silence, on a poster where `full` days shatter a face.
pub fn reach(days: Days, full: Days) -> Int {
  claim result > 0
  claim if days <= full { result <= longest_reach }

  shortest_reach + days * ((longest_reach - shortest_reach) / full)
}

pub proof fn longer_gaps_run_farther(shorter: Days, longer: Days, full: Days) {
  require shorter < longer

  claim reach(shorter, full) < reach(longer, full)
}

// Returns the number of silent days that shatter a face. That's the poster's longest gap, unless
// all of its gaps are slight.
pub fn full_scale(longest: Days, patience: Days) -> Days {
  claim result >= longest

  max(longest, min(12 * patience, calendar_days))
}
