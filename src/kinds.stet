// Says what each line of a grid is for, and so what each cell is.
import ./grid { Cell, Position, is_blank, is_filled, starts_with, trim, width }
import ./layout { Direction, Layout, LayoutError, Tier, is_tier }

// A line that's set aside holds notes, or nothing at all.
pub type Kind = aside | tier | data | subtotal

pub data Kinds { rows: List<Kind>, columns: List<Kind> }

pub fn Kinds.of(self, direction: Direction) -> [Kind] {
  match direction {
    :row => @rows
    :column => @columns
  }
}

// Whether the layout lists a line as notes, or has it before a tier, as a title is.
pub spec fn is_set_aside(tiers: [Tier], notes: [Size], line: Size) -> Bool {
  notes.has(line) or (not is_tier(tiers, line) and any tier in tiers { line < tier.at })
}

pub spec fn is_note_column(plan: Layout, column: Size) -> Bool {
  is_set_aside(plan.heading_columns, plan.note_columns, column)
}

// Whether a row has a cell in a column, and that isn't a column of notes.
pub spec fn has_cell(texts: [Text], plan: Layout, column: Size) -> Bool {
  column < texts.size and not is_blank(texts[column]) and not is_note_column(plan, column)
}

// Whether a cell has a note prefix, with only notes before it and no data after it.
pub spec fn reads_as_footnote(texts: [Text], plan: Layout) -> Bool {
  any first in 0..texts.size {
    not is_blank(texts[first])
      and has_prefix(texts[first], plan.note_prefixes)
      and every column in 0..texts.size {
        if column != first and has_cell(texts, plan, column) {
          column > first and is_tier(plan.heading_columns, column)
        }
      }
  }
}

// Whether a row's first cell outside the columns of notes has a prefix that ends in a colon.
pub spec fn reads_as_source_line(texts: [Text], plan: Layout) -> Bool {
  any first in 0..texts.size {
    has_cell(texts, plan, first)
      and has_colon_prefix(texts[first], plan.note_prefixes)
      and every column in 0..first { not has_cell(texts, plan, column) }
  }
}

pub spec fn is_note_row(cells: [List<Text>], plan: Layout, row: Size) -> Bool {
  is_set_aside(plan.heading_rows, plan.note_rows, row)
    or (row < cells.size
      and not is_tier(plan.heading_rows, row)
      and (reads_as_footnote(cells[row], plan) or reads_as_source_line(cells[row], plan)))
}

pub spec fn is_note(cells: [List<Text>], plan: Layout, at: Position) -> Bool {
  is_note_row(cells, plan, at.row) or is_note_column(plan, at.column)
}

pub spec fn is_on_tier(plan: Layout, at: Position) -> Bool {
  is_tier(plan.heading_rows, at.row) or is_tier(plan.heading_columns, at.column)
}

// Whether a cell is neither blank nor a note.
pub spec fn is_in_table(cells: [List<Text>], plan: Layout, at: Position) -> Bool {
  is_filled(cells, at) and not is_note(cells, plan, at)
}

// A line that isn't a tier is data if it has anything but notes, and otherwise it's set aside.
pub spec fn kind_for(holds_tier: Bool, is_used: Bool) -> Kind {
  if holds_tier { :tier } else if is_used { :data } else { :aside }
}

// Fails unless the layout fits the grid. Subtotals count as data here, since their headings mark
// them.
pub fn of_lines(cells: [List<Text>], plan: Layout) -> Kinds fails LayoutError {
  claim succeeds == plan.fits(cells.size, width(cells))
  claim if succeeds {
    result.rows.size == cells.size and result.columns.size == width(cells)
  }

  claim if succeeds {
    every row, kind in result.rows {
      is_used = any column in 0..width(cells) { is_in_table(cells, plan, Position { row, column }) }
      kind == kind_for(is_tier(plan.heading_rows, row), is_used)
    }
  }

  claim if succeeds {
    every column, kind in result.columns {
      is_used = any row in 0..cells.size { is_in_table(cells, plan, Position { row, column }) }
      kind == kind_for(is_tier(plan.heading_columns, column), is_used)
    }
  }

  // So a cell is on a line that's set aside just when it's a note.
  claim if succeeds {
    every at: Position {
      if is_filled(cells, at) {
        (result.rows[at.row] is :aside or result.columns[at.column] is :aside)
          == is_note(cells, plan, at)
      }
    }
  }

  plan.check(cells.size, width(cells))
  var rows = as_described(cells.size, plan.heading_rows, plan.note_rows)
  var columns = as_described(width(cells), plan.heading_columns, plan.note_columns)
  for row, texts in cells {
    if rows[row] is not :data { continue }
    if is_footnote(texts, columns, plan) or is_source_line(texts, columns, plan) {
      rows[row] = :aside
    }
  }

  (filled_rows, filled_columns) = filled_lines(cells, rows, columns)
  prove every at: Position {
    counts(cells, rows, columns, at.row, at.column) == is_in_table(cells, plan, at)
  }

  set_spacers_aside(edit rows, filled_rows)
  set_spacers_aside(edit columns, filled_columns)
  Kinds { rows, columns }
}

spec fn described(tiers: [Tier], notes: [Size], line: Size) -> Kind {
  if is_set_aside(tiers, notes, line) {
    :aside
  } else if is_tier(tiers, line) {
    :tier
  } else {
    :data
  }
}

// The data starts after the last tier. Other lines before it, such as a title, are set aside.
fn as_described(line_count: Size, tiers: [Tier], notes: [Size]) -> List<Kind> {
  proved require every tier in tiers { tier.at < line_count }
  proved require every line in notes { line < line_count }

  claim result.size == line_count
  claim every line, kind in result { kind == described(tiers, notes, line) }

  first_data = tiers.map(tier => tier.at + 1).max() else 0
  var kinds = List.filled_by(line_count, line => if line < first_data { Kind.aside } else { :data })
  spec plain = kinds
  for index, tier in tiers {
    invariant every line, kind in kinds {
      kind == if is_tier(tiers[..index], line) { Kind.tier } else { plain[line] }
    }

    kinds[tier.at] = :tier
  }

  spec with_tiers = kinds
  for index, note in notes {
    invariant every line, kind in kinds {
      kind == if notes[..index].has(line) { Kind.aside } else { with_tiers[line] }
    }

    kinds[note] = :aside
  }

  kinds
}

// A table with the footnote "* Estimated" may well have the town "* Leeds" too, so a row with data
// after its first cell is kept.
fn is_footnote(texts: [Text], columns: [Kind], plan: Layout) -> Bool {
  proved require texts.size <= columns.size
  proved require every column, kind in columns {
    kind == described(plan.heading_columns, plan.note_columns, column)
  }

  claim result == reads_as_footnote(texts, plan)

  // The prefix may be on any cell up to the first that isn't in a column of notes.
  var prefixed: Size? = none, is_past_start = false
  for column, text in texts {
    invariant is_past_start == any done in 0..column { has_cell(texts, plan, done) }
    invariant if prefixed is some(at) {
      at < column and not is_blank(texts[at]) and has_prefix(texts[at], plan.note_prefixes)
    }

    invariant every done in 0..column {
      if has_cell(texts, plan, done) {
        prefixed is some(at) and (done == at or (done > at and is_tier(plan.heading_columns, done)))
      }
    }

    invariant prefixed is not none or every done in 0..column {
      is_blank(texts[done]) or not has_prefix(texts[done], plan.note_prefixes)
    }

    if is_blank(text) { continue }
    if not is_past_start and has_prefix(text, plan.note_prefixes) {
      prefixed = column
    } else if columns[column] is :data or (columns[column] is :tier and prefixed is none) {
      return false
    }

    if columns[column] is not :aside { is_past_start = true }
  }

  prefixed is not none
}

// No heading starts with a prefix such as "Source:", so the rest of its row doesn't matter.
fn is_source_line(texts: [Text], columns: [Kind], plan: Layout) -> Bool {
  proved require texts.size <= columns.size
  proved require every column, kind in columns {
    kind == described(plan.heading_columns, plan.note_columns, column)
  }

  claim result == reads_as_source_line(texts, plan)

  for column, text in texts {
    if columns[column] is not :aside and not is_blank(text) {
      return has_colon_prefix(text, plan.note_prefixes)
    }
  }

  false
}

pub fn has_prefix(text: Str, prefixes: [Text]) -> Bool {
  prefixes.any(prefix => starts_with(text, prefix))
}

pub fn has_colon_prefix(text: Str, prefixes: [Text]) -> Bool {
  prefixes.any(prefix => trim(prefix).ends_with(":") and starts_with(text, prefix))
}

spec fn counts(
  cells: [List<Text>],
  rows: [Kind],
  columns: [Kind],
  row: Size,
  column: Size,
) -> Bool {
  is_filled(cells, Position { row, column })
    and rows.get(row) != Kind.aside
    and columns.get(column) != Kind.aside
}

// Returns whether each row and each column has a cell that isn't set aside. The others are spacers.
fn filled_lines(cells: [List<Text>], rows: [Kind], columns: [Kind]) -> (List<Bool>, List<Bool>) {
  proved require rows.size == cells.size and every texts in cells { texts.size <= columns.size }

  claim result.0.size == rows.size and result.1.size == columns.size
  claim every y, is_used in result.0 {
    is_used == any x in 0..columns.size { counts(cells, rows, columns, y, x) }
  }

  claim every x, is_used in result.1 {
    is_used == any y in 0..rows.size { counts(cells, rows, columns, y, x) }
  }

  var filled_rows = List.filled(rows.size, false), filled_columns = List.filled(columns.size, false)
  for row, texts in cells {
    invariant every y, is_used in filled_rows {
      is_used == (y < row and any x in 0..columns.size { counts(cells, rows, columns, y, x) })
    }

    invariant every x, is_used in filled_columns {
      is_used == any y in 0..row { counts(cells, rows, columns, y, x) }
    }

    for column, text in texts {
      invariant filled_rows[row] == any x in 0..column { counts(cells, rows, columns, row, x) }

      if rows[row] is :aside or columns[column] is :aside or is_blank(text) { continue }
      filled_rows[row] = true
      filled_columns[column] = true
    }
  }

  (filled_rows, filled_columns)
}

fn set_spacers_aside(edit kinds: List<Kind>, filled: [Bool]) {
  proved require filled.size == kinds.size

  claim kinds.size == filled.size
  claim every line, kind in old kinds {
    kinds[line] == if kind is :data and not filled[line] { Kind.aside } else { kind }
  }

  for line, is_filled in filled {
    if kinds[line] is :data and not is_filled { kinds[line] = :aside }
  }
}

pub type Role = heading | data | subtotal | note

pub table role(row: Kind, column: Kind) -> Role {
  :aside | _      => :note
  _      | :aside => :note
  :tier  | _      => :heading
  _      | :tier  => :heading
  :data  | :data  => :data
  _      | _      => :subtotal
}

// The nonblank cells by what they are, each list in reading order.
pub data Account {
  headings: List<Cell> = [],
  data: List<Cell> = [],
  subtotals: List<Cell> = [],
  notes: List<Cell> = [],
}

pub spec fn Account.times_listed(self, at: Position) -> Int {
  @headings.count(cell => cell.at == at)
    + @data.count(cell => cell.at == at)
    + @subtotals.count(cell => cell.at == at)
    + @notes.count(cell => cell.at == at)
}

// Whether these are nonblank cells, just as the grid has them, that all have one role.
pub spec fn are_all(listed: [Cell], wanted: Role, cells: [List<Text>], kinds: Kinds) -> Bool {
  every cell in listed {
    cell.is_from(cells)
      and cell.at.row < kinds.rows.size
      and cell.at.column < kinds.columns.size
      and role(kinds.rows[cell.at.row], kinds.columns[cell.at.column]) == wanted
  }
}

pub spec fn Account.is_sorted_by_role(self, cells: [List<Text>], kinds: Kinds) -> Bool {
  are_all(@headings, :heading, cells, kinds)
    and are_all(@data, :data, cells, kinds)
    and are_all(@subtotals, :subtotal, cells, kinds)
    and are_all(@notes, :note, cells, kinds)
}

// allow(slow-guard): it goes through the rows anyway.
pub fn account_for(cells: [List<Text>], kinds: Kinds) -> Account {
  require kinds.rows.size == cells.size and kinds.columns.size == width(cells)

  claim every at: Position { result.times_listed(at) == Int(is_filled(cells, at)) }
  claim result.is_sorted_by_role(cells, kinds)

  var account = Account {}
  for row, texts in cells {
    for column, text in texts {
      invariant every at: Position {
        account.times_listed(at)
          == Int((at.row < row or (at.row == row and at.column < column)) and is_filled(cells, at))
      }

      if is_blank(text) { continue }
      cell = Cell { at: Position { row, column }, text }
      match role(kinds.rows[row], kinds.columns[column]) {
        :heading => account.headings.push(cell)
        :data => account.data.push(cell)
        :subtotal => account.subtotals.push(cell)
        :note => account.notes.push(cell)
      }
    }
  }

  account
}
