// Decides which spellings are one name, and which get a face of the same shape.
import unicode

// Two spellings are one name if they have the same key. Case doesn't count, nor how an accent or
// an apostrophe was typed, nor whether a symbol asks to be drawn as an emoji.
pub fn match_key(name: Str) -> Text { unicode.name_key(straighten(name)) }

// Spellings that have the same key get faces of the same shape. Apostrophes and selectors do count
// here, since going by `match_key` would remodel the old posters that have them.
pub fn shape_key(name: Str) -> Text { unicode.name_key(name) }

// Straightens apostrophes and drops selectors, with any space that one leaves doubled.
pub fn straighten(name: Str) -> Text {
  if name.is_ascii() { return name }
  var straight = ""
  for char in name.chars {
    match char {
      '\u{2018}' | '\u{2019}' => straight.push('\'')
      '\u{fe0e}' | '\u{fe0f}' => {}
      ' ' if straight.ends_with(" ") => {}
      else => straight.push_char(char)
    }
  }

  straight
}
