// Finds where a time such as `9:30 PM +0100` ends. Only its shape matters, since it's thrown away.
//
// Each `skip` function returns the text that follows, or none if the text begins with something
// else.
import ./cells

const clock_bytes = ascii_set("0123456789:.+-Z")
const meridiems: List<Text> = ["am", "pm", "a.m.", "p.m."]
const zone_names: List<Text> = ["Z", "UTC", "GMT"]

// Skips a time that has no quotes. It has to end its word.
pub fn skip_unquoted(text: Str) -> Str? {
  rest = try skip_parts(text)
  if cells.is_word_end(rest) { rest } else { none }
}

// Skips a time, with or without quotes. If it's quoted, it has to fill the quotes, or else they
// hold a name, such as "7pm club" or "10:15"" single".
pub fn skip(text: Str) -> Str? {
  (inside, after) = cells.split_quoted(text) else return skip_unquoted(text)
  if skip_parts(inside) == "" { after } else { none }
}

// Skips a clock time or a bare hour, then am or pm, which a bare hour needs, and then any zone.
fn skip_parts(text: Str) -> Str? {
  end = text.bytes.skip(0, clock_bytes)
  rest = if is_clock_time(text[..end]) {
    skip_meridiem(text[end..]) else text[end..]
  } else if is_bare_hour(text[..end]) {
    try skip_meridiem(text[end..])
  } else {
    return none
  }

  skip_zone(rest) else rest
}

fn is_clock_time(clock: Str) -> Bool {
  (hour, some(rest)) = clock.cut(':') else return false
  hour.bytes is ['0'..='9'] | ['0'..='2', '0'..='9'] and rest.bytes is ['0'..='5', '0'..='9', ..]
}

fn is_bare_hour(clock: Str) -> Bool {
  clock.bytes is ['1'..='9'] | ['0', '1'..='9'] | ['1', '0'..='2']
}

fn skip_meridiem(text: Str) -> Str? {
  (word, rest) = cells.split_word(cells.split_spaces(text).1)
  if meridiems.any(meridiem => word.equals_no_case_ascii(meridiem)) { rest } else { none }
}

fn skip_zone(text: Str) -> Str? {
  (spaces, zone_onward) = cells.split_spaces(text)
  (word, rest) = cells.split_word(zone_onward)
  if not spaces.is_empty() and is_zone(word) { rest } else { none }
}

fn is_zone(word: Str) -> Bool {
  match word.bytes {
    ['+' | '-', a, b, c, d] | ['+' | '-', a, b, ':', c, d] => [a, b, c, d].all(n => n.is_digit())
    else => zone_names.any(name => name == word)
  }
}
