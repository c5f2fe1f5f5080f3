// The separators between a spreadsheet's cells, and the quotes around them.
import unicode

pub fn is_separator(char: Char) -> Bool { char.is_space() or char is ',' | ';' }

// Returns what follows a run of separators. The end of the line counts as one.
pub fn skip_separators(text: Str) -> Str? {
  (gap, rest) = unicode.split_prefix_where(text, is_separator)
  if gap.is_empty() and not rest.is_empty() { none } else { rest }
}

// If the text begins with a quoted cell, returns what that holds, and the cells that follow it.
// A doubled quote stands for one, and the first one that isn't doubled has to end the cell.
pub fn split_quoted(text: Str) -> (Text, Str)? {
  inside = try text.strip_prefix("\"")
  var end = try inside.find('"')
  while inside[end..].starts_with("\"\"") { end += 2 + try inside[end + 2..].find('"') }

  (unicode.trim(inside[..end]).replace("\"\"", "\""), try skip_separators(inside[end + 1..]))
}

// Skips any quoted cells that hold nothing, and the space before them.
pub fn skip_empty(text: Str) -> Str {
  var rest = text
  while split_quoted(unicode.trim(rest)) is some((cell, after)) and cell.is_empty() { rest = after }
  rest
}

// Takes the quotes off a line's first cell, more than once if it was exported twice. A tab then
// ends that cell, so that a time in it can't run on into the next.
pub fn open_first(line: Str) -> Text {
  var opened: Text = line
  while split_quoted(opened) is some((cell, rest)) { opened = "{cell}\t{rest}" }
  opened
}

// Returns what a quoted cell holds. Any other text stays as it's written, but for the space around
// it.
pub fn unquote(written: Str) -> Text {
  text = unicode.trim(written)
  if text.ends_with("\"") and split_quoted(text) is some((cell, "")) { cell } else { text }
}

pub fn quote(text: Str) -> Text { "\"{text.replace("\"", "\"\"")}\"" }
