// Decides who is on the poster, and with what settings.
import colors { Color }
import time { DayNumber }
import ./cast { Cast, Settings }
import ./logbook { Logbook, MentionDays, Subject }

// A name that gets a face.
pub data Character { name: Text, days: MentionDays, settings: Settings }

// The mentions that count toward winning a month.
pub fn Character.bids(self) -> [DayNumber] {
  claim result == if @settings.is_undyed { [] } else { @days }

  if @settings.is_undyed { [] } else { @days }
}

// The characters are in the logbook's order. The dates are the whole log's, hidden names and all.
pub type Lineup {
  pub readonly characters: List<Character>,
  pub readonly first_day: DayNumber,
  pub readonly last_day: DayNumber,
  pub readonly reserved_colors: Set<Color>,  // All of the cast's, even for names with no face.
  pub readonly may_omit_names: Bool,
}
  claim @characters.size > 0
  claim every character in @characters {
    every day in character.days { @first_day <= day <= @last_day }
  }

pub data NoFaces {}

pub fn Lineup.new(log: Logbook, cast: Cast = Cast()) -> Lineup {
  spec subjects = cast.respell(log).subjects
  claim fails == every subject in subjects { cast.settings_of(subject.name).is_hidden }
  claim if succeeds { result.reserved_colors == cast.used_colors }
  claim if succeeds { log.runs_between(result.first_day, result.last_day) }
  claim if succeeds {
    result.characters.map(character => Subject { name: character.name, days: character.days })
      == subjects.filter(subject => not cast.settings_of(subject.name).is_hidden)
  }

  claim if succeeds {
    every character in result.characters { character.settings == cast.settings_of(character.name) }
  }

  merged = cast.respell(log)
  characters = merged.subjects
    .map(subject => {
      Character { name: subject.name, days: subject.days, settings: cast.settings_of(subject.name) }
    })
    .filter(character => not character.settings.is_hidden)

  if characters.is_empty() { fail NoFaces {} }
  Lineup {
    characters,
    first_day: merged.first_day(),
    last_day: merged.last_day(),
    reserved_colors: cast.used_colors,
    may_omit_names: cast.hides_anyone(),
  }
}

// Whether this is the `earlier` lineup with more mentions, all of them after its last day.
pub spec fn Lineup.continues(self, earlier: Lineup) -> Bool {
  earlier.last_day <= @last_day
    and earlier.characters.size <= @characters.size
    and every id, character in @characters {
      had = character.days.filter(day => day <= earlier.last_day)
      if earlier.characters.get(id) is some(before) {
        had == before.days and character.settings == before.settings
      } else {
        had.is_empty()
      }
    }
}
