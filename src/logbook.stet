// Gathers a log's mentions under their names.
import time { DayNumber }
import ./names { match_key }

// Everything that the log says about one name. A day is listed once for each mention.
pub data Subject { name: Text, days: MentionDays }

pub type MentionDays = List<DayNumber> where it.size > 0 and it.is_sorted()

// The subjects are in the order in which they first appear, and then in the order of their names.
pub data Logbook { subjects: List<Subject> } where subjects.size > 0

pub data Mention { day: DayNumber, name: Text }

pub data EmptyLog {}

// Groups mentions by name, however that's typed. A name is spelled as it was on its first day.
pub fn gather(take mentions: List<Mention>) -> Logbook {
  claim fails == (old mentions).is_empty()

  // The harm: a mention that's lost, or is given to a second face, could invent a silence.
  claim if succeeds {
    every mention in old mentions {
      any subject in result.subjects {
        match_key(subject.name) == match_key(mention.name) and subject.days.has(mention.day)
      }
    }
  }

  claim if succeeds {
    every i, subject in result.subjects {
      every j in 0..i {
        match_key(subject.name) != match_key(result.subjects[j].name)
      }
    }
  }

  // A subject has a day for each mention of its name, and no others.
  claim if succeeds {
    every subject in result.subjects {
      is_permutation(
        subject.days,
        (old mentions)
          .filter(mention => match_key(mention.name) == match_key(subject.name))
          .map(mention => mention.day),
      )
    }
  }

  if mentions.is_empty() { fail EmptyLog {} }
  mentions.sort_by(mention => (mention.day, mention.name[..]))

  groups = mentions.group_by(mention => match_key(mention.name))
  spec entries = groups.entry_list()
  prove every entry in entries {
    identical(entry.value, mentions.filter(mention => match_key(mention.name) == entry.key))
  }

  var subjects = List<Subject>()
  for _, group in groups {
    invariant subjects.size + _rest.size() == entries.size
    invariant every i, subject in subjects {
      subject.name == entries[i].value[0].name
        and subject.days == entries[i].value.map(mention => mention.day)
    }

    subjects.push(Subject { name: group[0].name, days: group.map(mention => mention.day) })
  }

  prove subjects.size == entries.size
  prove every mention in mentions {
    any entry in entries {
      entry.key == match_key(mention.name) and entry.value.has(mention)
    }
  }

  prove every mention in mentions {
    any subject in subjects {
      match_key(subject.name) == match_key(mention.name) and subject.days.has(mention.day)
    }
  }

  prove every i, subject in subjects {
    is_permutation(
      subject.days,
      (old mentions)
        .filter(mention => match_key(mention.name) == match_key(subject.name))
        .map(mention => mention.day),
    )
  } by {
    permutation_filter(mentions, old mentions, mention => match_key(mention.name) == entries[i].key)
    permutation_map(
      entries[i].value,
      (old mentions).filter(mention => match_key(mention.name) == entries[i].key),
      mention => mention.day,
    )
  }

  Logbook { subjects }
}

// Whether these are the days of the log's earliest and latest mentions.
pub spec fn Logbook.runs_between(self, first: Int, last: Int) -> Bool {
  (any subject in @subjects { subject.days.has(first) })
    and (any subject in @subjects { subject.days.has(last) })
    and every subject in @subjects {
      every day in subject.days { first <= day <= last }
    }
}

pub fn Logbook.first_day(self) -> DayNumber {
  claim any subject in @subjects { subject.days.has(result) }
  claim every subject in @subjects {
    every day in subject.days { result <= day }
  }

  @subjects.map(subject => subject.days[0]).min() else panic("a logbook has a subject")
}

pub fn Logbook.last_day(self) -> DayNumber {
  claim any subject in @subjects { subject.days.has(result) }
  claim every subject in @subjects {
    every day in subject.days { day <= result }
  }

  @subjects.map(subject => subject.days[subject.days.size - 1]).max()
    else panic("a logbook has a subject")
}
