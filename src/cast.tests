import ./lineup
import ./log_text

test "settings belong to the name above them" {
  source = """
    name Gran
      also Grandma
      silence 35
    name Sam
      undyed
    name New job
      colour #c8402a
    name Plumber
      hidden
    """
  expect parse(source).members == [
    Member { name: "Gran", settings: Settings { patience: 35 } },
    Member { name: "Sam", settings: Settings { is_undyed: true } },
    Member { name: "New job", settings: Settings { color: colors.rgb(0xc8, 0x40, 0x2a) } },
    Member { name: "Plumber", settings: Settings { is_hidden: true } },
  ]
}

expect parse("").members == []
expect parse("name A\nsilence 1\nname B\nsilence 3652425").members.size == 2

test "a value is the rest of its line, with no quoting" {
  name = each(`"Ann"`, "Lee, Ann; 12", "#1 # fan", "7pm club", "hidden")
  expect parse("name {name}").members == [Member { name }]
}

test "line ends, spaces, comments and invisible marks are as in a log" {
  ending = each("\n", "\r\n", "\r", "\u{b}", "\u{c}", "\u{85}", "\u{2028}", "\u{2029}")
  space = each(" ", "\t", "\u{a0}", " \u{200e} ")
  source = [
    "\u{feff}# family",
    "",
    "name Aunt Jo ",
    " # her own",
    " col\u{ad}our #AA00ff",
    "",
  ].join(ending).replace(" ", space)
  expect parse(source) == parse("name Aunt Jo\ncolour #aa00ff")
  expect parse("{source}loud") fails BadLine { number: 6, mistake: :unknown_word }
}

// Each of these is wrong as the fifth line of a cast.
const bad_lines: List<(Text, Mistake)> = [
  ("loud", :unknown_word),
  ("Name Cy", :unknown_word),
  ("color #123456", :unknown_word),
  ("name:Cy", :unknown_word),
  ("name", :missing_value),
  ("name \u{200b}", :missing_value),
  ("also", :missing_value),
  ("silence", :missing_value),
  ("colour", :missing_value),
  ("undyed yes", :unwanted_value),
  ("hidden # for now", :unwanted_value),
  ("silence 0", :bad_silence),
  ("silence -3", :bad_silence),
  ("silence 3652426", :bad_silence),
  ("silence 99999999999999999999", :bad_silence),
  ("silence 3 5", :bad_silence),
  ("silence 35 days", :bad_silence),
  ("colour #abc", :bad_color),
  ("colour #c8402aff", :bad_color),
  ("colour #c8402g", :bad_color),
  ("colour #+8402a", :bad_color),
  ("colour c8402a", :bad_color),
  ("colour crimson", :bad_color),
  ("colour #C8402A", :used_color),
  ("name ZOE\u{308}", :used_spelling),
  ("name lee,  ann", :used_spelling),
  ("also Zoë", :used_spelling),
  ("also Lee, Ann", :used_spelling),
  ("also bo", :used_spelling),
]

test "a cast is refused at its first bad line" {
  (line, mistake) = bad_lines[each(0..bad_lines.size)]
  source = "name Zoë\nalso Lee, Ann\ncolour #c8402a\nname Bo\n{line}\nworse\n"
  expect parse(concat([source, [0xff]])) fails BadLine { number: 5, mistake }
}

test "a setting needs a name, and each name can have it once" {
  setting = each("silence 3", "undyed", "colour #123456", "hidden")
  expect parse("# who?\n{setting}\nname A") fails BadLine { number: 2, mistake: :before_any_name }
  expect parse("name A\n{setting}\nalso B\n{setting}") fails BadLine {
    number: 4,
    mistake: :repeated_setting,
  }
}

expect parse("also A") fails BadLine { number: 1, mistake: :before_any_name }
expect parse(concat(["name A\n# ", [0xff]])) fails BadLine { number: 2, mistake: :not_utf8 }

table Spelling | written: Str | shown: Str {
  gran         | "Gran"       | "GRAN"
  grandma      | "grandma"    | "GRAN"
  abuela       | "Abuela"     | "GRAN"
  bo           | "Bo"         | "bo"
  cy           | "Cy"         | "Cy"
  small_cy     | "cy"         | "cy"
}

type FewDays = Int where 0 <= it <= 3  // Few, so that spellings often decide the faces' order.

test "it's as if the log had always used the cast's spellings" (
  first: (FewDays, Spelling),
  more: List<(FewDays, Spelling)>,
) {
  entries = [first] + more
  written = entries.map(((day, name)) => Mention { day, name: name.written })
  shown = entries.map(((day, name)) => Mention { day, name: name.shown })
  cast = parse("name GRAN\nalso Grandma\nalso abuela\nname bo")
  log = logbook.gather(written)
  expect cast.respell(log) == logbook.gather(shown)
  for name in ["GRAN", "bo"] {
    expect cast.unmentioned(log).has(name) == shown.all(mention => mention.name != name)
  }
}

// No run of these spells the same as another, and the last two are only like an apostrophe.
table Letter | written: Str {
  plain      | "O"
  accented   | "e\u{308}"
  word_break | "n N"
  apostrophe | "'"
  heart      | "❤"
  backtick   | "`"
  modifier   | "\u{2bc}"
}

// What a keyboard may do to one character of a name.
table Habit | apostrophe: Str | selector: Str {
  straight  | "'"             | ""
  opening   | "‘"             | ""
  closing   | "’"             | ""
  as_text   | "'"             | "\u{fe0e}"
  as_emoji  | "’"             | "\u{fe0f}"
  both      | "‘"             | "\u{fe0f}\u{fe0e}"
}

fn typed(letters: [Letter], habits: [Habit]) -> Text {
  var name = ""
  for at, char in "A{letters.map(letter => letter.written).join("")}".char_list() {
    habit = habits.get(at) else :straight
    name.add("{char}{habit.selector}".replace("'", habit.apostrophe))
  }

  name
}

test "apostrophes and selectors never give a name two faces, or let a hidden one show" (
  letters: List<Letter>,
  habits: List<Habit>,
  other_habits: List<Habit>,
) {
  one = typed(letters, habits)
  other = typed(letters, other_habits)
  log = log_text.parse("1970-01-02 {other}\n1970-01-01 {one}")
  expect log.subjects == [Subject { name: one, days: [0, 1] }]

  cast = parse("name {other}")
  expect cast.respell(log).subjects == [Subject { name: other, days: [0, 1] }]
  expect cast.unmentioned(log) == []
  for naming in ["name {other}", "name Bo\nalso {other}"] {
    expect lineup.Lineup(log, parse("{naming}\nhidden")) fails lineup.NoFaces {}
  }

  for word in ["name", "also"] {
    expect parse("name {one}\n{word} {other}") fails BadLine { number: 2, mistake: :used_spelling }
  }
}

test "names that differ in anything else stay apart" (
  letters: List<Letter>,
  habits: List<Habit>,
  extra: Letter,
  other_extra: Letter,
) {
  names = [letters, letters + [extra], letters + [other_extra]].map(each => typed(each, habits))
  log = log_text.parse(names.map(name => "1970-01-01 {name}\n").join(""))
  expect log.subjects.size == if extra == other_extra { 2 } else { 3 }
}

test "a selector that stands alone adds no space to a name" {
  name = each("Aunt \u{fe0f} Jo", "\u{fe0e} Aunt Jo", "Aunt Jo \u{fe0f}")
  expect parse("name {name}").spelling_of("aunt jo") == name
}
