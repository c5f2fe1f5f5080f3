// Fits a title or a name into its place on the poster.
import unicode

// One line of text, and the size of type that it's set in.
pub type Line { pub readonly text: Text, pub readonly size: F64 }

pub fn fit(text: Str, columns: Int, size: F64, room: F64) -> Line {
  set(cut(text, columns), size, room)
}

// Puts text on one line, and cuts it to a number of columns.
pub fn cut(text: Str, columns: Int) -> Text {
  unicode.truncate(unicode.words(text).join(" "), columns)
}

// Sets text in `size`, or smaller if it would then be wider than `room`.
pub fn set(text: Str, size: F64, room: F64) -> Line {
  ems = unicode.graphemes(text).map(letter => width_in_ems(letter)).sum()
  Line { text, size: if ems * size > room { room / ems } else { size } }
}

const narrow_letters = " ',./:;!()-’·Ifijlrt"
const broad_letters = "MWmw@%…—ÆŒæœЖМФШЩЫЮжмфшщыю"

// The viewer chooses the font, so this is a guess that errs on the wide side for a serif one.
fn width_in_ems(letter: Str) -> F64 {
  columns = unicode.display_width(letter)
  if columns != 1 { return 0.625 * F64(columns) }  // An emoji or an ideograph takes two.

  base = unicode.nfd(letter).char_list()[0]
  if narrow_letters.chars.has(base) { return 0.35 }
  if broad_letters.chars.has(base) { return 1.05 }
  if unicode.is_lower(base) or base.is_digit() { 0.58 } else { 0.8 }
}

expect fit("The voice\tin the fog", 12, 20, 200) == Line { text: "The voice i…", size: 20 }
expect fit("", 12, 20, 200) == Line { text: "", size: 20 }
expect fit("ANNA", 12, 20, 32) == Line { text: "ANNA", size: 10 }
