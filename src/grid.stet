// Cells and their coordinates. A grid is a list of rows, which may differ in length.
import unicode

// Both count from 0.
pub data Position { row: Size, column: Size }

// Prints as a spreadsheet names it, so row 3 and column 2 is C4.
pub Position is Shown {
  fn text(self) -> Text { column_name(@column) + row_name(@row) }
}

pub fn row_name(row: Size) -> Text { "{row + 1}" }

pub fn column_name(column: Size) -> Text {
  var letters = "", left = column + 1
  while left > 0 {
    letters.insert(0, "{Char(u8('A' + (left - 1) % 26))}")
    left = (left - 1) / 26
  }

  letters
}

// A cell that isn't blank, with its text just as the grid has it.
pub data Cell { at: Position, text: Text }

pub fn width(grid: [List<Text>]) -> Size {
  claim every row in grid { row.size <= result }
  claim result == 0 or any row in grid { row.size == result }

  grid.map(row => Size(row.size)).max() else 0
}

// A cell past the end of a short row is blank.
pub fn text_at(grid: [List<Text>], row: Size, column: Size) -> Str {
  require row < grid.size

  if column < grid[row].size { grid[row][column] } else { "" }
}

// Exports leave byte-order marks, hints for wrapping and marks of direction anywhere, even in cells
// that look empty. Joiners and variation selectors are kept, since they change how letters look.
fn is_unseen(c: Char) -> Bool {
  c is '\u{feff}'
    or c is '\u{ad}' | '\u{200b}' | '\u{2060}'
    or c is '\u{61c}' | '\u{200e}' | '\u{200f}' | '\u{202a}'..='\u{202e}' | '\u{2066}'..='\u{2069}'
}

fn is_invisible(c: Char) -> Bool { c.is_space() or is_unseen(c) }

fn without_unseen(text: Str) -> Text { unicode.split_where(text, is_unseen).join("") }

pub fn trim(text: Str) -> Str { unicode.trim_where(text, is_invisible) }

pub fn is_blank(text: Str) -> Bool { text.chars.all(is_invisible) }

// Counts the whitespace characters before the first visible one.
pub fn indent(text: Str) -> Size {
  unicode.split_prefix_where(text, is_invisible).0.char_list().count(c => c.is_space())
}

// This and `is_filled` test a text's size for the same reason as `tidied`.
pub spec fn indent_at(grid: [List<Text>], at: Position) -> Size {
  is_in_grid = at.row < grid.size and at.column < grid[at.row].size
  text = if is_in_grid { grid[at.row][at.column] } else { "" }
  if text.size <= Size.max_items() { indent(text) } else { 0 }
}

pub spec fn is_filled(grid: [List<Text>], at: Position) -> Bool {
  at.row < grid.size
    and at.column < grid[at.row].size
    and grid[at.row][at.column].size <= Size.max_items()
    and not is_blank(grid[at.row][at.column])
}

pub spec fn Cell.is_from(self, grid: [List<Text>]) -> Bool {
  is_filled(grid, @at) and @text == grid[@at.row][@at.column]
}

// Returns a heading as a person reads it, without its indent and line breaks, and with one
// spelling for each accented letter.
pub fn tidy(text: Str) -> Text { unicode.nfc(unicode.words(without_unseen(text)).join(" ")) }

// Compares the two as headings are compared, but a space that ends the prefix has to be there.
pub fn starts_with(text: Str, prefix: Str) -> Bool {
  tidy_text = tidy(text)
  rest = tidy_text.strip_prefix(tidy(prefix)) else return false
  needs_space = without_unseen(prefix).char_list().last() is some(c) and c.is_space()
  not needs_space or rest.starts_with(" ")
}

// A proof's texts have no size limit. An importer's proofs only pass one to code after this test.
pub spec fn tidied(text: Text) -> Text {
  if text.size <= Size.max_items() { tidy(text) } else { "" }
}

pub spec fn tidied_at(grid: [List<Text>], at: Position) -> Text {
  is_in_grid = at.row < grid.size and at.column < grid[at.row].size
  tidied(if is_in_grid { grid[at.row][at.column] } else { "" })
}
