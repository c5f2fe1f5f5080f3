// The separators between a spreadsheet's cells, and the quotes around them.
import unicode

// The separators that divide a row into cells. The others are only spaces.
const marks = ascii_set(",;\t")

// Stands where `open_first` took off a closing quote. No line holds one of its own. It ends a time,
// as a mark does, but doesn't make a cell of the name that follows.
pub const quote_end = '\n'

pub fn is_separator(char: Char) -> Bool { char.is_space() or char is ',' | ';' }

pub fn trim_separators(text: Str) -> Str { unicode.split_prefix_where(text, is_separator).1 }

// Returns what follows a run of separators. The end of the line counts as one.
pub fn skip_separators(text: Str) -> Str? {
  (gap, rest) = unicode.split_prefix_where(text, is_separator)
  if gap.is_empty() and not rest.is_empty() { none } else { rest }
}

// If the text begins with a quoted cell, returns what that holds, and all that follows its quotes.
// A doubled quote stands for one, and the first one that isn't doubled has to end the cell.
pub fn split_quoted(text: Str) -> (Text, Str)? {
  inside = try text.strip_prefix("\"")
  var end = try inside.find('"')
  while inside[end..].starts_with("\"\"") { end += 2 + try inside[end + 2..].find('"') }

  rest = inside[end + 1..]
  if skip_separators(rest) is none { return none }
  (unicode.trim(inside[..end]).replace("\"\"", "\""), rest)
}

// Skips any separators, and any quoted cells that hold nothing.
pub fn skip_empty(text: Str) -> Str {
  var rest = trim_separators(text)
  while split_quoted(rest) is some((cell, after)) and cell.is_empty() {
    rest = trim_separators(after)
  }

  rest
}

// Takes the quotes off a line's first cell, more than once if it was exported twice.
pub fn open_first(line: Str) -> Text {
  var opened: Text = line
  while split_quoted(opened) is some((cell, rest)) { opened = "{cell}{Char(quote_end)}{rest}" }
  opened
}

// Reads the value that begins at `start` in an opened row. After a mark, that's one cell. After
// spaces alone, it's all the rest of the row.
pub fn read_at(row: Str, start: Size) -> Text {
  rest = row[start..]
  if mark_before(row, start) is some(mark) { return first_cell(rest.cut(quote_end).0, mark) }
  if not rest.has(quote_end) { return unquote(rest) }

  // It began inside the first cell's quotes, and runs on past them.
  unquote(rest.split(quote_end).map(trim_separators).join(" "))
}

// Whether this part of an opened row has a cell to itself, spaces apart.
pub fn is_whole(row: Str, start: Size, end: Size) -> Bool {
  mark = mark_before(row, start) else return false
  rest = row[end..]
  unicode.trim(rest[..rest.find_or_end(mark)].cut(quote_end).0).is_empty()
}

// Of several marks before a value, the last is the one that ends its cell.
fn mark_before(row: Str, start: Size) -> u8? {
  gap = unicode.split_suffix_where(row[..start], is_separator).1
  gap.bytes.last_where(byte => marks.has(byte))
}

// Reads up to the first `mark`, or the first one after the closing quote of a quoted cell. Quotes
// that make only part of the cell, as in `"Help" and "Yesterday"`, stay in it.
fn first_cell(text: Str, mark: u8) -> Text {
  if split_quoted(text) is some((cell, rest))
      and unicode.trim(rest[..rest.find_or_end(mark)]).is_empty() {
    return cell
  }

  text[..text.find_or_end(mark)]
}

// Returns what a quoted cell holds. Any other text stays as it's written, but for the space around
// it.
fn unquote(written: Str) -> Text {
  text = unicode.trim(written)
  if split_quoted(text) is some((cell, "")) { cell } else { text }
}

pub fn quote(text: Str) -> Text { "\"{text.replace("\"", "\"\"")}\"" }
