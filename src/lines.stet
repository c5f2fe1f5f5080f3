// Splits a file that a person wrote into its lines.
import unicode

// Passes on each line that isn't blank or a comment, trimmed, with its number. A line that isn't
// UTF-8 is passed as none.
pub fn for_each<E>(source: [u8], handle: fn(Int, Str?) fails E) {
  var number = 0
  plain = with_plain_endings(without_invisibles(source))
  for bytes in plain.split('\n') {
    number += 1
    line = bytes.utf8().map(text => unicode.trim(text))
    if line is some(text) and (text.is_empty() or text.starts_with("#")) { continue }
    handle(number, line)
  }
}

// These come along with pasted text, and would split a name without showing why. The joiners,
// U+200C and U+200D, aren't among them, since spelling and emoji need those.
fn is_invisible(char: Char) -> Bool {
  char is '\u{ad}' | '\u{200b}' | '\u{200e}' | '\u{200f}' | '\u{202a}'..='\u{202e}' | '\u{2060}'
    | '\u{2066}'..='\u{2069}' | '\u{feff}'
}

// It stops at any bytes that aren't UTF-8, so that they can't close up into a character.
fn without_invisibles(source: [u8]) -> List<u8> {
  if source.is_ascii() { return copy source }
  end = source.find_invalid_utf8() else source.size
  text = source[..end].utf8() else panic("it's UTF-8 up to there")
  concat([unicode.split_where(text, is_invisible).join(""), source[end..]])
}

// CR LF comes first, so that it ends one line and not two.
const other_endings: List<Text> = ["\r\n", "\r", "\u{b}", "\u{c}", "\u{85}", "\u{2028}", "\u{2029}"]

// Ends every line with LF. Any other ending would pass for a space, and join two mentions.
fn with_plain_endings(take source: List<u8>) -> List<u8> {
  var plain = source
  for ending in other_endings { plain = plain.replace(ending, "\n") }
  plain
}
