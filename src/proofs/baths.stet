// Why judging each run of sorted entries gives every month its rightful dye.
part of baths

spec fn entries_of(characters: [Character]) -> [Entry] {
  last = characters.last() else return []
  entries_of(characters[..characters.size - 1]) + last.bids().map(day => (day, characters.size - 1))
}

spec fn is_bath_for(bath: Bath, run: [Entry]) -> Bool {
  run.size > 0
    and is_one_month(bath)
    and month_of(bath.first) == month_of(run[0].0)
    and leads(bath.dye, run)
}

spec fn entry_count(run: [Entry], id: Int) -> Int { run.count(entry => entry.1 == id) }

spec fn leads(leader: Size, run: [Entry]) -> Bool {
  (any entry in run { entry.1 == leader })
    and (every rival: Size { entry_count(run, rival) <= entry_count(run, leader) })
    and every i, entry in run {
      if entry_count(run, entry.1) == entry_count(run, leader) {
        any j in i..run.size { run[j].1 == leader }
      }
    }
}

proof fn leaders_win_their_months(
  characters: [Character],
  entries: [Entry],
  runs: [List<Entry>],
  baths: [Bath],
) {
  require entries.is_sorted(), is_permutation(entries, entries_of(characters))
  require runs == entries.chunks_by(entry => month_of(entry.0))
  require baths.size == runs.size, every i, bath in baths { is_bath_for(bath, runs[i]) }

  claim are_baths_of(baths, characters)

  runs_are_whole_months(entries)
  prove every i, bath in baths { has_winning_dye(bath, characters) } by {
    // A run is all of one month's entries.
    prove runs[i] == entries.filter(entry => month_of(entry.0) == month_of(runs[i][0].0))

    // Those are just the entries that its bath spans.
    prove every entry in entries {
      bath.spans(entry.0) == (month_of(entry.0) == month_of(runs[i][0].0))
    }

    leader_wins(characters, entries, runs[i], bath)
  }

  entries_match(characters)
}

// Sorting puts each month's entries side by side, so a run has all of them.
proof fn runs_are_whole_months(entries: [Entry]) {
  require entries.is_sorted()
  decreases entries.size
  claim every run in entries.chunks_by(entry => month_of(entry.0)) {
    run == entries.filter(entry => month_of(entry.0) == month_of(run[0].0))
  }

  claim every entry in entries {
    any run in entries.chunks_by(other => month_of(other.0)) {
      month_of(run[0].0) == month_of(entry.0)
    }
  }

  if entries.size == 0 { return }
  runs = entries.chunks_by(entry => month_of(entry.0))
  end = runs[0].size
  month = month_of(entries[0].0)
  rest = entries[end..]
  prove runs == [entries[..end]] + rest.chunks_by(entry => month_of(entry.0))
  prove every entry in entries[..end] { month_of(entry.0) == month }
  prove if end < entries.size { month_of(entries[end].0) != month }
  prove every entry in rest { month_of(entry.0) != month } by {
    prove entries[0].0 <= entries[end].0 <= entry.0
  }

  runs_are_whole_months(rest)
  prove entries.filter(entry => month_of(entry.0) == month) == entries[..end]
  prove every run in rest.chunks_by(entry => month_of(entry.0)) {
    run == entries.filter(entry => month_of(entry.0) == month_of(run[0].0))
  } by {
    prove rest.has(run[0])
    prove month_of(run[0].0) != month
    prove entries[..end].filter(entry => month_of(entry.0) == month_of(run[0].0)) == []
  }
}

proof fn entries_match(characters: [Character]) {
  claim every entry in entries_of(characters) {
    entry.1 < characters.size and characters[entry.1].bids().has(entry.0)
  }

  claim every id, character in characters {
    every day in character.bids() { entries_of(characters).has((day, id)) }
  }
}

proof fn counts_match(characters: [Character], bath: Bath, id: Size) {
  claim entries_of(characters).count(entry => entry.1 == id and bath.spans(entry.0))
    == if id < characters.size { mentions_during(bath, characters[id].bids()) } else { 0 }
}

// Counting in a month's run of entries is the same as counting in each character's days.
proof fn leader_wins(characters: [Character], entries: [Entry], run: [Entry], bath: Bath) {
  require entries.is_sorted(), is_permutation(entries, entries_of(characters))
  require run == entries.filter(entry => bath.spans(entry.0))
  require leads(bath.dye, run)
  claim has_winning_dye(bath, characters)

  entries_match(characters)
  prove every entry in run {
    entry.1 < characters.size and characters[entry.1].bids().has(entry.0) and bath.spans(entry.0)
  }

  prove every id, character in characters {
    entry_count(run, id) == mentions_during(bath, character.bids())
  } by {
    counts_match(characters, bath, id)
  }

  prove every i in 0..run.size {
    every j in i..run.size { run[i] <= run[j] }
  }

  prove every id, character in characters {
    if entry_count(run, id) == entry_count(run, bath.dye) {
      wins_tie(bath, characters[bath.dye].bids(), character.bids(), id)
    }
  } by {
    prove every day in character.bids() {
      if bath.spans(day) { run.has((day, id)) }
    }
  }
}

pub proof fn same_month(bath: Bath, other: Bath, day: DayNumber) {
  require is_one_month(bath), is_one_month(other), bath.spans(day), other.spans(day)

  claim bath.first == other.first and bath.last == other.last
}

// A month has only one winner, and mentions that come after it don't change who that is.
pub proof fn finished_month_keeps_dye(bath: Bath, again: Bath, earlier: Lineup, later: Lineup) {
  require later.continues(earlier)
  require bath.first == again.first, bath.last == again.last, bath.last <= earlier.last_day
  require has_winning_dye(bath, earlier.characters), has_winning_dye(again, later.characters)

  claim bath.dye == again.dye

  end = earlier.last_day
  prove every character in later.characters {
    mentions_during(again, character.bids())
      == mentions_during(bath, character.bids().filter(day => day <= end))
  }

  // If the two winners differed, they'd tie, and each would have to answer the other's last
  // mention.
  ours = earlier.characters[bath.dye].bids()
  prove ours == later.characters[bath.dye].bids().filter(day => day <= end)
  at = ours.find_last_where(day => bath.spans(day)) else 0
  prove bath.spans(ours[at])
  prove every day in ours { not bath.spans(day) or day <= ours[at] }
}
