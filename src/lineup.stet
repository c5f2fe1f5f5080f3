// Decides who is on the poster, and with what settings.
import colors { Color }
import time { DayNumber }
import ./cast { Cast, Settings }
import ./logbook { Logbook, MentionDays, Subject }
import ./years { Year }

// A name that gets a face.
pub data Character {
  name: Text,
  days: MentionDays,     // Its mentions in the story, which make its coats and win its months.
  history: MentionDays,  // Those and any earlier ones, since a silence can run into the story.
  settings: Settings,
}

// The mentions that count toward winning a month.
pub fn Character.bids(self) -> [DayNumber] {
  claim result == if @settings.is_undyed { [] } else { @days }

  if @settings.is_undyed { [] } else { @days }
}

// The characters are in the logbook's order. Hidden names count for the dates too.
pub type Lineup {
  pub readonly characters: List<Character>,
  pub readonly first_day: DayNumber,
  pub readonly last_day: DayNumber,
  pub readonly reserved_colors: Set<Color>,  // All of the cast's, even for names with no face.
  pub readonly may_omit_names: Bool,
}
  claim @characters.size > 0
  claim every character in @characters {
    (every day in character.days { @first_day <= day <= @last_day })
      and every day in character.history { day <= @last_day }
  }

pub data NoFaces {}

pub fn Lineup.new(log: Logbook, cast: Cast = Cast()) -> Lineup {
  spec subjects = cast.respell(log).subjects
  claim fails == every subject in subjects { cast.settings_of(subject.name).is_hidden }
  claim if succeeds { result.reserved_colors == cast.used_colors }
  claim if succeeds { log.runs_between(result.first_day, result.last_day) }
  claim if succeeds {
    result.characters.map(character => Subject { name: character.name, days: character.days })
      == subjects.filter(subject => not cast.settings_of(subject.name).is_hidden)
  }

  claim if succeeds {
    every character in result.characters {
      character.settings == cast.settings_of(character.name) and character.history == character.days
    }
  }

  merged = cast.respell(log)
  characters = merged.subjects
    .map(subject => {
      Character {
        name: subject.name,
        days: subject.days,
        history: subject.days,
        settings: cast.settings_of(subject.name),
      }
    })
    .filter(character => not character.settings.is_hidden)

  if characters.is_empty() { fail NoFaces {} }
  Lineup {
    characters,
    first_day: merged.first_day(),
    last_day: merged.last_day(),
    reserved_colors: cast.used_colors,
    may_omit_names: cast.hides_anyone(),
  }
}

// Narrows the story to one year. The characters keep their order, since that settles a tied month.
pub fn Lineup.in_year(self, year: Year) -> Lineup {
  claim fails == every character in @characters { not character.is_mentioned_in(year) }
  claim if succeeds {
    every day: DayNumber {
      (result.first_day <= day <= result.last_day)
        == (@first_day <= day <= @last_day and year.has(day))
    }
  }

  claim if succeeds { result.is_year_of(self, year) }
  claim if succeeds {
    result.reserved_colors == @reserved_colors and result.may_omit_names == @may_omit_names
  }

  // The harm: a log that lies within the year isn't changed at all.
  claim if year.has(@first_day) and year.has(@last_day) { succeeds and identical(result, self) }

  first_day = max(@first_day, year.first_day())
  last_day = min(@last_day, year.last_day())
  kept = @characters.filter(character => character.days.any(day => first_day <= day <= last_day))
  characters = kept.map(character => character.between(first_day, last_day))

  // A mention is in the narrowed story exactly when it's in the year.
  proof filter_same(
    @characters,
    character => character.days.any(day => first_day <= day <= last_day),
    character => character.is_mentioned_in(year),
  )

  prove every id, character in kept {
    characters[id].days == character.days.filter(day => year.has(day))
  } by {
    filter_same(character.days, day => first_day <= day <= last_day, day => year.has(day))
  }

  prove if year.has(@first_day) and year.has(@last_day) { identical(characters, @characters) } by {
    prove first_day == @first_day and last_day == @last_day
    prove identical(kept, @characters)
    prove every id, character in kept { identical(characters[id], character) } by {
      filter_all(character.days, day => first_day <= day <= last_day)
      filter_all(character.history, day => day <= last_day)
    }
  }

  if characters.is_empty() { fail NoFaces {} }
  Lineup { ..self, characters, first_day, last_day }
}

// Whether this has just the names that `whole` mentions in the year, in their order. Each has that
// year's mentions, and remembers none from after the story.
pub spec fn Lineup.is_year_of(self, whole: Lineup, year: Year) -> Bool {
  shown = whole.characters.filter(character => character.is_mentioned_in(year))
  @characters.size == shown.size and every id, character in @characters {
    character.name == shown[id].name
      and character.settings == shown[id].settings
      and character.days == shown[id].days.filter(day => year.has(day))
      and character.history == shown[id].history.filter(day => day <= @last_day)
  }
}

pub spec fn Character.is_mentioned_in(self, year: Year) -> Bool {
  any day in @days { year.has(day) }
}

fn Character.between(self, first: DayNumber, last: DayNumber) -> Character {
  Character {
    ..self,
    days: @days.filter(day => first <= day <= last),
    history: @history.filter(day => day <= last),
  }
}

// Whether this is the `earlier` lineup with more mentions, all of them after its last day.
pub spec fn Lineup.continues(self, earlier: Lineup) -> Bool {
  earlier.first_day == @first_day
    and earlier.last_day <= @last_day
    and earlier.characters.size <= @characters.size
    and every id, character in @characters {
      had = character.days.filter(day => day <= earlier.last_day)
      if earlier.characters.get(id) is some(before) {
        had == before.days
          and character.history.filter(day => day <= earlier.last_day) == before.history
          and character.settings == before.settings
      } else {
        had.is_empty()
      }
    }
}
