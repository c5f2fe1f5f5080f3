// Divides a row into words and cells, by the separators between them and the quotes around them.
import unicode

// Any of these ends a word.
type Separator =
  | space          // It may come inside a time, as in `9:30 PM`, even if it's a no-break one.
  | mark           // It ends a time, and makes a cell of the value that follows.
  | closing_quote  // It ends a time too, but makes no cell. See `open_first`.

// No line holds a line break, so one can stand for a closing quote. Only this module knows that.
const closing_quote = '\n'

// This alone says what divides a row.
fn separator(char: Char) -> Separator? {
  if char is ',' | ';' | '\t' { return :mark }
  if char == Char(closing_quote) { return :closing_quote }
  if char.is_space() { :space } else { none }
}

fn is_separator(char: Char) -> Bool { separator(char) is not none }

const ascii_separators = ascii_set_where(byte => is_separator(Char(byte)))

// Splits off a row's date or heading. Unlike a later word, only an ASCII separator ends that, so a
// date with a no-break space after it is refused.
pub fn split_first_word(row: Str) -> (Str, Str) {
  end = row.find_in(ascii_separators) else row.size
  (row[..end], row[end..])
}

pub fn split_word(text: Str) -> (Str, Str) {
  unicode.split_prefix_where(text, char => not is_separator(char))
}

pub fn split_spaces(text: Str) -> (Str, Str) {
  unicode.split_prefix_where(text, char => separator(char) is :space)
}

// Whether a word that comes just before this text ends there.
pub fn is_word_end(text: Str) -> Bool {
  if text.chars.first() is some(char) { is_separator(char) } else { true }
}

pub fn has_only_separators(text: Str) -> Bool { text.chars.all(is_separator) }

// If the text begins with a quoted cell, returns what that holds, and all that follows its quotes.
// A doubled quote stands for one, and the first one that isn't doubled has to end the cell.
pub fn split_quoted(text: Str) -> (Text, Str)? {
  inside = try text.strip_prefix("\"")
  var end = try inside.find('"')
  while inside[end..].starts_with("\"\"") { end += 2 + try inside[end + 2..].find('"') }

  rest = inside[end + 1..]
  if not is_word_end(rest) { return none }
  (unicode.trim(inside[..end]).replace("\"\"", "\""), rest)
}

// Takes the quotes off a line's first cell, more than once if it was exported twice. That cell may
// hold a time or the whole row, so it's read like the rest, with a separator where it closed.
pub fn open_first(line: Str) -> Text {
  var row: Text = line
  while split_quoted(row) is some((cell, rest)) { row = "{cell}{Char(closing_quote)}{rest}" }
  row
}

// The place in a row where a value, such as a time or a name, begins.
pub type Place {
  pub readonly rest: Str,
  mark: u8?,  // The last mark in the separators before the value, which is the one that ends it.
}

// Passes over any separators, and any quoted cells that hold nothing.
pub fn next_value(text: Str) -> Place {
  var place = skip_separators(text)
  while split_quoted(place.rest) is some((cell, after)) and cell.is_empty() {
    place = skip_separators(after)
  }

  place
}

fn skip_separators(text: Str) -> Place {
  (gap, rest) = unicode.split_prefix_where(text, is_separator)
  Place { rest, mark: gap.bytes.last_where(byte => separator(Char(byte)) is :mark) }
}

// Whether the value has a cell to itself, if `after` is the text that follows it.
pub fn Place.fills_cell(self, after: Str) -> Bool {
  @mark is some(mark) and is_cell_end(after, mark)
}

// Whether only spaces come before the cell's mark, the closing quote or the end of the row.
fn is_cell_end(text: Str, mark: u8) -> Bool {
  unicode.trim(text[..text.find_or_end(mark)].cut(closing_quote).0).is_empty()
}

// After a mark, a value is one cell. After spaces alone, it's all the rest of the row.
pub fn Place.read_value(self) -> Text {
  if @mark is some(mark) { return first_cell(@rest.cut(closing_quote).0, mark) }
  if not @rest.has(closing_quote) { return unquote(@rest) }

  // It began inside the first cell's quotes, and runs on past them.
  unquote(@rest.split(closing_quote).map(part => skip_separators(part).rest).join(" "))
}

// Reads up to the first `mark`, or the first one after the closing quote of a quoted cell. Quotes
// that make only part of the cell, as in `"Help" and "Yesterday"`, stay in it.
fn first_cell(text: Str, mark: u8) -> Text {
  if split_quoted(text) is some((cell, rest)) and is_cell_end(rest, mark) { return cell }
  text[..text.find_or_end(mark)]
}

// Returns what a quoted cell holds. Any other text stays as it's written, but for the space around
// it.
fn unquote(written: Str) -> Text {
  text = unicode.trim(written)
  if split_quoted(text) is some((cell, "")) { cell } else { text }
}

pub fn quote(text: Str) -> Text { "\"{text.replace("\"", "\"\"")}\"" }
