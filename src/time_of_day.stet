// Finds where a time such as `9:30 PM +0100` ends. Only its shape matters, since it's thrown away.
//
// Each `skip` function returns the text that follows, or none if the text begins with something
// else.
import unicode

const clock_bytes = ascii_set("0123456789:.+-Z")
const meridiems: List<Text> = ["am", "pm", "a.m.", "p.m."]
const zone_names: List<Text> = ["Z", "UTC", "GMT"]

// Skips a time that a T joins to its date, the date's closing quotes, and the separators after
// them.
pub fn skip_joined(text: Str) -> Str? {
  skip_separators((try skip_parts(text)).trim_start_chars("\""))
}

// Skips a time that stands apart, and the separators after it. If it opens with a quote, it has to
// fill the quotes, or else they hold a name, such as "7pm club" or "10:15"" single".
pub fn skip_cell(text: Str) -> Str? {
  cell = trim_spaces(text)
  inside = cell.strip_prefix("\"") else return skip_word_end(try skip_parts(cell))
  rest = trim_spaces(try skip_parts(trim_spaces(inside)))
  skip_separators(try rest.strip_prefix("\""))
}

// Skips a clock time or a bare hour, then am or pm, which a bare hour needs, and then any zone.
fn skip_parts(text: Str) -> Str? {
  end = text.bytes.skip(0, clock_bytes)
  rest = if is_clock_time(text[..end]) {
    skip_meridiem(text[end..]) else text[end..]
  } else if is_bare_hour(text[..end]) {
    try skip_meridiem(text[end..])
  } else {
    return none
  }

  skip_zone(rest) else rest
}

fn is_clock_time(clock: Str) -> Bool {
  (hour, some(rest)) = clock.cut(':') else return false
  hour.bytes is ['0'..='9'] | ['0'..='2', '0'..='9'] and rest.bytes is ['0'..='5', '0'..='9', ..]
}

fn is_bare_hour(clock: Str) -> Bool {
  clock.bytes is ['1'..='9'] | ['0', '1'..='9'] | ['1', '0'..='2']
}

fn skip_meridiem(text: Str) -> Str? {
  (word, rest) = try split_word(trim_spaces(text))
  if meridiems.any(meridiem => word.equals_no_case_ascii(meridiem)) { rest } else { none }
}

fn skip_zone(text: Str) -> Str? {
  (spaces, zone_onward) = unicode.split_prefix_where(text, is_space)
  (word, rest) = try split_word(zone_onward)
  if not spaces.is_empty() and is_zone(word) { rest } else { none }
}

fn is_zone(word: Str) -> Bool {
  match word.bytes {
    ['+' | '-', a, b, c, d] | ['+' | '-', a, b, ':', c, d] => [a, b, c, d].all(n => n.is_digit())
    else => zone_names.any(name => name == word)
  }
}

// Splits off the first word, without its closing quote. A word with a quote inside it gives none.
fn split_word(text: Str) -> (Str, Str)? {
  (word, rest) = unicode.split_prefix_where(text, char => char != '"' and not is_separator(char))
  if skip_word_end(rest) is none { none } else { (word, rest) }
}

// The quote closes a cell that holds a time, alone or with its date.
fn skip_word_end(text: Str) -> Str? { skip_separators(text.trim_prefix("\"")) }

// The end of the line counts as a separator.
fn skip_separators(text: Str) -> Str? {
  (gap, rest) = unicode.split_prefix_where(text, is_separator)
  if gap.is_empty() and not rest.is_empty() { none } else { rest }
}

fn trim_spaces(text: Str) -> Str { unicode.split_prefix_where(text, is_space).1 }

// A space may come inside a time, even a no-break one. The other separators end it.
fn is_space(char: Char) -> Bool { char.is_space() and char != '\t' }
fn is_separator(char: Char) -> Bool { char.is_space() or char is ',' | ';' }
