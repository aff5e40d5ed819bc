// Says what each line of a grid is for, and so what each cell is.
import ./grid { Cell, Position, is_blank, is_filled, trim, width }
import ./layout { Layout, Tier }

// A line that's set aside holds notes, or nothing at all.
pub type Kind = aside | tier | data | subtotal

pub data Kinds { rows: List<Kind>, columns: List<Kind> }

// The layout has to fit the grid. Subtotals count as data here, since their headings mark them.
pub fn of_lines(cells: [List<Text>], plan: Layout) -> Kinds {
  var rows = as_described(cells.size, plan.heading_rows, plan.note_rows)
  var columns = as_described(width(cells), plan.heading_columns, plan.note_columns)
  for row, texts in cells {
    if rows[row] is :data and is_footnote(texts, columns, plan.note_prefixes) { rows[row] = :aside }
  }

  // A line is a spacer if it has nothing but what's set aside.
  var filled_rows = List.filled(rows.size, false), filled_columns = List.filled(columns.size, false)
  for row, texts in cells {
    for column, text in texts {
      if rows[row] is :aside or columns[column] is :aside or is_blank(text) { continue }
      filled_rows[row] = true
      filled_columns[column] = true
    }
  }

  set_spacers_aside(edit rows, filled_rows)
  set_spacers_aside(edit columns, filled_columns)
  Kinds { rows, columns }
}

// The data starts after the last tier. Other lines before it, such as a title, are set aside.
fn as_described(line_count: Size, tiers: [Tier], notes: [Size]) -> List<Kind> {
  first_data = tiers.map(tier => tier.at + 1).max() else 0
  var kinds = List.filled_by(line_count, line => if line < first_data { Kind.aside } else { :data })
  for tier in tiers { kinds[tier.at] = :tier }
  for line in notes { kinds[line] = :aside }
  kinds
}

// A table with the footnote "* Estimated" may well have the town "* Leeds" too, so a row with data
// after its first cell is kept.
fn is_footnote(texts: [Text], columns: [Kind], prefixes: [Text]) -> Bool {
  var has_prefix = false
  for column, text in texts {
    if columns[column] is :aside or is_blank(text) { continue }
    if not has_prefix {
      has_prefix = prefixes.any(prefix => trim(text).starts_with(prefix))
      if not has_prefix { return false }
    } else if columns[column] is :data {
      return false
    }
  }

  has_prefix
}

fn set_spacers_aside(edit kinds: List<Kind>, filled: [Bool]) {
  for line, is_filled in filled {
    if kinds[line] is :data and not is_filled { kinds[line] = :aside }
  }
}

type Role = heading | data | subtotal | note

table role(row: Kind, column: Kind) -> Role {
  :aside | _      => :note
  _      | :aside => :note
  :tier  | _      => :heading
  _      | :tier  => :heading
  :data  | :data  => :data
  _      | _      => :subtotal
}

// The nonblank cells by what they are, each list in reading order.
pub data Account {
  headings: List<Cell> = [],
  data: List<Cell> = [],
  subtotals: List<Cell> = [],
  notes: List<Cell> = [],
}

pub spec fn Account.times_listed(self, at: Position) -> Int {
  @headings.count(cell => cell.at == at)
    + @data.count(cell => cell.at == at)
    + @subtotals.count(cell => cell.at == at)
    + @notes.count(cell => cell.at == at)
}

pub fn account_for(cells: [List<Text>], kinds: Kinds) -> Account {
  claim every at: Position { result.times_listed(at) == Int(is_filled(cells, at)) }

  var account = Account {}
  for row, texts in cells {
    invariant every at: Position {
      account.times_listed(at) == Int(at.row < row and is_filled(cells, at))
    }

    for column, text in texts {
      invariant every at: Position {
        account.times_listed(at)
          == Int((at.row < row or (at.row == row and at.column < column)) and is_filled(cells, at))
      }

      if is_blank(text) { continue }
      cell = Cell { at: Position { row, column }, text }
      match role(kinds.rows[row], kinds.columns[column]) {
        :heading => account.headings.push(cell)
        :data => account.data.push(cell)
        :subtotal => account.subtotals.push(cell)
        :note => account.notes.push(cell)
      }
    }
  }

  account
}
