// Checks subtotals against the cells that they cover.
import ./figure { Figure }
import ./grid { Position, trim }
import ./layout { Figures }

// A sum is that of the covered cells, with a decimal point and no other marks.
pub type Verdict =
  | agrees
  // It differs from this sum, but by no more than rounding can explain.
  | within_rounding(Text)
  | differs(Text)
  // It can't be checked, since this cell is withheld.
  | withheld(Position)
  // It can't be checked, since this cell isn't a number.
  | not_a_number(Position)

pub type Value = blank | number(Figure) | withheld | other

// The value of each cell. A cell is part of several totals, so it's parsed once, beforehand.
pub type Auditor { pub readonly values: List<List<Value>>, pub readonly step: Figure }

pub fn Auditor.new(cells: [List<Text>], figures: Figures, step: Figure) -> Auditor {
  claim result.step == step and result.values.size == cells.size
  claim every row, texts in cells {
    result.values[row].size == texts.size and every column, text in texts {
      result.values[row][column] == value_of(trim(text), figures)
    }
  }

  var values = List<List<Value>>()
  for texts in cells { values.push(values_of(texts, figures)) }
  Auditor { values, step }
}

fn values_of(texts: [Text], figures: Figures) -> List<Value> {
  claim result.size == texts.size
  claim every column, text in texts { result[column] == value_of(trim(text), figures) }

  texts.map(text => value_of(trim(text), figures))
}

pub fn value_of(text: Str, figures: Figures) -> Value {
  if text.is_empty() { return :blank }
  if figures.withheld.any(mark => mark == text) { return :withheld }
  digits = if figures.zeros.any(mark => mark == text) { "0" } else { text }
  number = figure.parse(digits, figures.decimal_mark, figures.symbols) else return :other
  :number(number)
}

pub spec fn value_at(values: [[Value]], row: Size, column: Size) -> Value {
  if row < values.size and column < values[row].size { values[row][column] } else { :blank }
}

pub spec fn numbers_in_row(values: [[Value]], row: Size, columns: [Size]) -> [Figure] {
  columns.filter_map(column => if value_at(values, row, column) is :number(part) {
    part
  } else {
    none
  })
}

// The numbers where the rows and the columns cross.
pub spec fn numbers_in(values: [[Value]], rows: [Size], columns: [Size]) -> [Figure] {
  rows.flat_map(row => numbers_in_row(values, row, columns))
}

pub spec fn has_no(kind: Value, values: [[Value]], rows: [Size], columns: [Size]) -> Bool {
  every row in rows {
    every column in columns { value_at(values, row, column) != kind }
  }
}

// Whether it's the right verdict on the subtotal in a cell, which covers these rows and columns.
pub spec fn is_right(
  verdict: Verdict,
  values: [[Value]],
  step: Figure,
  at: Position,
  rows: [Size],
  columns: [Size],
) -> Bool {
  stated = value_at(values, at.row, at.column)
  match verdict {
    :not_a_number(cell) => (cell == at and stated is :blank | :other)
      or (rows.has(cell.row)
        and columns.has(cell.column)
        and value_at(values, cell.row, cell.column) is :other)
    :withheld(cell) => (cell == at or (rows.has(cell.row) and columns.has(cell.column)))
      and value_at(values, cell.row, cell.column) is :withheld
      and stated is :number(_) | :withheld
      and has_no(:other, values, rows, columns)
    :agrees | :within_rounding(_) | :differs(_) => stated is :number(total)
      and has_no(:other, values, rows, columns)
      and has_no(:withheld, values, rows, columns)
      and compares(verdict, total, numbers_in(values, rows, columns), step)
  }
}

// Whether it says how a total compares with the exact sum of its parts.
pub spec fn compares(verdict: Verdict, stated: Figure, parts: [Figure], step: Figure) -> Bool {
  finest = max(max(stated.places, figure.finest_of(parts)), step.places)
  error = stated.exact(finest) - parts.sum(part => part.exact(finest))
  is_near = parts.size >= 2 and 2 * max(error, -error) <= (parts.size + 1) * step.exact(finest)
  match verdict {
    :agrees => error == 0
    :within_rounding(_) => error != 0 and is_near
    :differs(_) => error != 0 and not is_near
    :withheld(_) | :not_a_number(_) => false
  }
}

// Checks the subtotal in a cell against the cells where the rows and the columns cross.
// allow(slow-guard): it goes through the rows anyway.
pub fn Auditor.check(self, at: Position, rows: [Size], columns: [Size]) -> Verdict {
  require at.row < @values.size and at.column < @values[at.row].size
  require rows.all(row => row < @values.size)

  claim is_right(result, @values, @step, at, rows, columns)

  var parts = List<read Figure>(), withheld: Position? = none
  for y, row in rows {
    invariant parts == numbers_in(@values, rows[..y], columns)
    invariant has_no(:other, @values, rows[..y], columns)

    for x, column in columns {
      invariant parts
        == numbers_in(@values, rows[..y], columns) + numbers_in_row(@values, row, columns[..x])
      invariant every done in columns[..x] { value_at(@values, row, done) is not :other }
      invariant if withheld is some(cell) {
        rows.has(cell.row)
          and columns.has(cell.column)
          and value_at(@values, cell.row, cell.column) is :withheld
      } else {
        has_no(:withheld, @values, rows[..y], columns)
          and every done in columns[..x] { value_at(@values, row, done) is not :withheld }
      }

      match @values[row].get(column) else continue {
        :blank => {}
        :number(part) => parts.push(part)
        :withheld => withheld = withheld else Position { row, column }
        :other => return :not_a_number(Position { row, column })
      }
    }
  }

  match @values[at.row][at.column] {
    :number(stated) => if withheld is some(part) {
      :withheld(part)
    } else {
      compare(stated, parts, @step)
    }
    :withheld => :withheld(at)
    :blank | :other => :not_a_number(at)
  }
}

fn compare(stated: Figure, parts: [read Figure], step: Figure) -> Verdict {
  claim compares(result, stated, parts, step)

  sum = figure.sum(parts)
  places = max(max(stated.places, sum.places), step.places)
  proof figure.sum_holds_when_finer(sum, parts, places)
  gap = stated.units_at(places).sub(sum.units_at(places)).abs()
  if gap.is_zero() { return :agrees }

  // The total and each part may be off by half a step. A lone part is the same number as its
  // total, so the two would have been rounded alike.
  half_steps = if parts.size < 2 { 0 } else { parts.size + 1 }
  allowed = step.units_at(places).mul_int(half_steps)
  if gap.mul_int(2).compare(allowed) <= 0 { :within_rounding("{sum}") } else { :differs("{sum}") }
}
