// Why judging each run of sorted entries gives every month its rightful dye.
part of baths

spec fn entries_of(subjects: [Subject]) -> [Entry] {
  last = subjects.last() else return []
  entries_of(subjects[..subjects.size - 1]) + last.days.map(day => (day, subjects.size - 1))
}

spec fn is_bath_for(bath: Bath, run: [Entry]) -> Bool {
  run.size > 0
    and is_one_month(bath)
    and month_of(bath.first) == month_of(run[0].0)
    and leads(bath.dye, run)
}

spec fn entry_count(run: [Entry], id: Int) -> Int { run.count(entry => entry.1 == id) }

spec fn leads(leader: Size, run: [Entry]) -> Bool {
  (any entry in run { entry.1 == leader })
    and (every rival: Size { entry_count(run, rival) <= entry_count(run, leader) })
    and every i, entry in run {
      if entry_count(run, entry.1) == entry_count(run, leader) {
        any j in i..run.size { run[j].1 == leader }
      }
    }
}

proof fn leaders_win_their_months(
  subjects: [Subject],
  entries: [Entry],
  runs: [List<Entry>],
  baths: [Bath],
) {
  require entries.is_sorted(), is_permutation(entries, entries_of(subjects))
  require runs == entries.chunks_by(entry => month_of(entry.0))
  require baths.size == runs.size, every i, bath in baths { is_bath_for(bath, runs[i]) }

  claim are_baths_of(baths, subjects)

  runs_are_whole_months(entries)
  prove every i, bath in baths { has_winning_dye(bath, subjects) } by {
    prove runs[i] == entries.filter(entry => month_of(entry.0) == month_of(runs[i][0].0))
    prove every entry in entries {
      bath.spans(entry.0) == (month_of(entry.0) == month_of(runs[i][0].0))
    }

    leader_wins(subjects, entries, runs[i], bath)
  }

  entries_match(subjects)
}

// Sorting puts each month's entries side by side, so a run has all of them.
proof fn runs_are_whole_months(entries: [Entry]) {
  require entries.is_sorted()
  decreases entries.size
  claim every run in entries.chunks_by(entry => month_of(entry.0)) {
    run == entries.filter(entry => month_of(entry.0) == month_of(run[0].0))
  }

  claim every entry in entries {
    any run in entries.chunks_by(other => month_of(other.0)) {
      month_of(run[0].0) == month_of(entry.0)
    }
  }

  if entries.size == 0 { return }
  runs = entries.chunks_by(entry => month_of(entry.0))
  end = runs[0].size
  month = month_of(entries[0].0)
  rest = entries[end..]
  prove runs == [entries[..end]] + rest.chunks_by(entry => month_of(entry.0))
  prove every entry in entries[..end] { month_of(entry.0) == month }
  prove if end < entries.size { month_of(entries[end].0) != month }
  prove every entry in rest { month_of(entry.0) != month } by {
    prove entries[0].0 <= entries[end].0 <= entry.0
  }

  runs_are_whole_months(rest)
  prove entries.filter(entry => month_of(entry.0) == month) == entries[..end]
  prove every run in rest.chunks_by(entry => month_of(entry.0)) {
    run == entries.filter(entry => month_of(entry.0) == month_of(run[0].0))
  } by {
    prove rest.has(run[0])
    prove month_of(run[0].0) != month
    prove entries[..end].filter(entry => month_of(entry.0) == month_of(run[0].0)) == []
  }
}

proof fn entries_match(subjects: [Subject]) {
  claim every entry in entries_of(subjects) {
    entry.1 < subjects.size and subjects[entry.1].days.has(entry.0)
  }

  claim every id, subject in subjects {
    every day in subject.days { entries_of(subjects).has((day, id)) }
  }
}

proof fn counts_match(subjects: [Subject], bath: Bath, id: Size) {
  claim entries_of(subjects).count(entry => entry.1 == id and bath.spans(entry.0))
    == if id < subjects.size { mentions_during(bath, subjects[id].days) } else { 0 }
}

// Counting in a month's run of entries is the same as counting in each subject's days.
proof fn leader_wins(subjects: [Subject], entries: [Entry], run: [Entry], bath: Bath) {
  require entries.is_sorted(), is_permutation(entries, entries_of(subjects))
  require run == entries.filter(entry => bath.spans(entry.0))
  require leads(bath.dye, run)
  claim has_winning_dye(bath, subjects)

  entries_match(subjects)
  prove every entry in run {
    entry.1 < subjects.size and subjects[entry.1].days.has(entry.0) and bath.spans(entry.0)
  }

  prove every id, subject in subjects {
    entry_count(run, id) == mentions_during(bath, subject.days)
  } by {
    counts_match(subjects, bath, id)
  }

  prove every i in 0..run.size {
    every j in i..run.size { run[i] <= run[j] }
  }

  prove every id, subject in subjects {
    if entry_count(run, id) == entry_count(run, bath.dye) {
      wins_tie(bath, subjects[bath.dye].days, subject.days, id)
    }
  } by {
    prove every day in subject.days {
      if bath.spans(day) { run.has((day, id)) }
    }
  }
}

pub proof fn same_month(bath: Bath, other: Bath, day: DayNumber) {
  require is_one_month(bath), is_one_month(other), bath.spans(day), other.spans(day)

  claim bath.first == other.first and bath.last == other.last
}

// A month has only one winner, and mentions that come after it don't change who that is.
pub proof fn finished_month_keeps_dye(
  bath: Bath,
  again: Bath,
  earlier: Logbook,
  later: Logbook,
  end: Int,
) {
  require later.continues(earlier, end)
  require bath.first == again.first, bath.last == again.last, bath.last <= end
  require has_winning_dye(bath, earlier.subjects), has_winning_dye(again, later.subjects)

  claim bath.dye == again.dye

  prove every subject in later.subjects {
    mentions_during(again, subject.days)
      == mentions_during(bath, subject.days.filter(day => day <= end))
  }

  // If the two winners differed, they'd tie, and each would have to answer the other's last
  // mention.
  ours = earlier.subjects[bath.dye].days
  prove ours == later.subjects[bath.dye].days.filter(day => day <= end)
  at = ours.find_last_where(day => bath.spans(day)) else 0
  prove bath.spans(ours[at])
  prove every day in ours { not bath.spans(day) or day <= ours[at] }
}
