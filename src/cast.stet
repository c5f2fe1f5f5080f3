// Reads a cast, which gives names their own settings:
//
//     name Gran
//       also Grandma
//       silence 35
import colors { Color }
import unicode
import ./cracks { Days }
import ./lines
import ./logbook { Logbook, Mention, Subject }
import ./names { match_key }

pub data Settings {
  patience: Days? = none,
  color: Color? = none,
  is_undyed: Bool = false,
  is_hidden: Bool = false,
}

pub data Member { name: Text, settings: Settings = Settings {} }

pub type Cast {
  pub readonly members: List<Member>,
  spellings: Map<Text, Size>,  // From the key of each `name` and `also` to its member's position.
  pub readonly used_colors: Set<Color>,
  others: Settings = Settings {},  // For every name outside the cast.
}

pub fn Cast.new() -> Cast { Cast { members: [], spellings: Map(), used_colors: Set() } }

fn Cast.position_of(self, name: Str) -> Size? { @spellings.get(match_key(name)) }

pub fn Cast.hide_others(edit self) { @others.is_hidden = true }

pub fn Cast.hides_anyone(self) -> Bool {
  @others.is_hidden or @members.any(member => member.settings.is_hidden)
}

pub fn Cast.settings_of(self, name: Str) -> Settings {
  if @position_of(name) is some(position) { @members[position].settings } else { @others }
}

// How a name from the log is spelled on its face.
pub fn Cast.spelling_of(self, name: Str) -> Text {
  if @position_of(name) is some(position) { @members[position].name } else { name }
}

// Returns the log as it would be if it had always used the cast's spellings.
pub fn Cast.respell(self, log: Logbook) -> Logbook {
  // The harm: a day that's lost, or given to the wrong name, could invent or hide a silence.
  claim every subject in log.subjects {
    every day in subject.days {
      any merged in result.subjects { @is_spelled_as(subject, merged) and merged.days.has(day) }
    }
  }

  claim every merged in result.subjects {
    every day in merged.days {
      any subject in log.subjects { @is_spelled_as(subject, merged) and subject.days.has(day) }
    }
  }

  if log.subjects.all(subject => @spelling_of(subject.name) == subject.name) { return log }

  mentions = log.subjects.flat_map(subject => {
    name = @spelling_of(subject.name)
    subject.days.map(day => Mention { day, name })
  })

  spec renamed = mentions
  gathered = logbook.gather(mentions) catch _ { panic("a logbook has a mention") }
  prove every mention in renamed {
    any subject in log.subjects {
      mention.name == @spelling_of(subject.name) and subject.days.has(mention.day)
    }
  }

  prove every merged in gathered.subjects {
    every day in merged.days {
      any mention in renamed {
        match_key(mention.name) == match_key(merged.name) and mention.day == day
      }
    }
  }

  gathered
}

spec fn Cast.is_spelled_as(self, subject: Subject, merged: Subject) -> Bool {
  match_key(@spelling_of(subject.name)) == match_key(merged.name)
}

// Returns the names that the log doesn't mention under any of their spellings.
pub fn Cast.unmentioned(self, log: Logbook) -> List<Text> {
  mentioned = Set.of(log.subjects.map(subject => @spelling_of(subject.name)))
  @members.map(member => member.name).filter(name => not mentioned.has(name))
}

pub table Mistake  | message: Str {
  not_utf8         | "it isn't UTF-8"
  unknown_word     | "expected name, also, silence, undyed, colour or hidden"
  missing_value    | "expected a value after the word"
  unwanted_value   | "expected nothing after the word"
  bad_silence      | "expected a number of days that --silence would take"
  bad_color        | "expected # and six hex digits, such as #c8402a"
  before_any_name  | "a setting needs a name above it"
  repeated_setting | "this name has that setting already"
  used_spelling    | "the cast has that spelling already"
  used_color       | "the cast has that colour already"
}

pub data BadLine { number: Int, mistake: Mistake }

pub fn parse(source: [u8]) -> Cast {
  var cast = Cast()
  lines.for_each(source, (number, line) => {
    text = line else fail BadLine { number, mistake: :not_utf8 }
    cast.add(parse_line(text)) catch mistake { fail BadLine { number, mistake } }
  })

  cast
}

type Line = name(Text) | also(Text) | silence(Days) | undyed | color(Color) | hidden

fn parse_line(line: Str) -> Line {
  (word, rest) = unicode.split_prefix_where(line, char => not char.is_space())
  value = unicode.words(rest).join(" ")
  match word {
    "name" | "also" | "silence" | "colour" if value.is_empty() => fail Mistake.missing_value
    "undyed" | "hidden" if not value.is_empty() => fail Mistake.unwanted_value
    "name" => :name(value)
    "also" => :also(value)
    "silence" => :silence(parse_days(value) else fail Mistake.bad_silence)
    "undyed" => :undyed
    "colour" => :color(parse_color(value) else fail Mistake.bad_color)
    "hidden" => :hidden
    else => fail Mistake.unknown_word
  }
}

fn parse_days(value: Str) -> Days? { Days.of(try value.to_int()) }

// The library also reads CSS's other forms, which a cast can't have.
fn parse_color(value: Str) -> Color? {
  if value.starts_with("#") and value.size == "#rrggbb".size { colors.parse(value) } else { none }
}

fn Cast.add(edit self, line: Line) {
  if line is :name(name) { @members.push(Member { name }) }
  if @members.is_empty() { fail Mistake.before_any_name }

  position = @members.size - 1
  edit settings = @members[position].settings
  match line {
    :name(spelling) | :also(spelling) => {
      key = match_key(spelling)
      if @spellings.has(key) { fail Mistake.used_spelling }
      @spellings[key] = position
    }
    :silence(days) if settings.patience is none => settings.patience = days
    :undyed if not settings.is_undyed => settings.is_undyed = true
    :hidden if not settings.is_hidden => settings.is_hidden = true
    :color(color) if settings.color is none => {
      if not @used_colors.add(color) { fail Mistake.used_color }
      settings.color = color
    }
    :silence(_) | :undyed | :hidden | :color(_) => fail Mistake.repeated_setting
  }
}
