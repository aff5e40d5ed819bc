// Checks subtotals against the cells that they cover.
import ./figure { Figure }
import ./grid { Position, trim }
import ./layout { Figures }

// A sum is that of the covered cells, with a decimal point and no other marks.
pub type Verdict =
  | agrees
  // It differs from this sum, but by no more than rounding can explain.
  | within_rounding(Text)
  | differs(Text)
  // It can't be checked, since this cell is withheld.
  | withheld(Position)
  // It can't be checked, since this cell isn't a number.
  | not_a_number(Position)

pub type Value = blank | number(Figure) | withheld | other

// The value of each cell. A cell is part of several totals, so it's parsed once, beforehand.
pub type Auditor { pub readonly values: List<List<Value>>, pub readonly step: Figure }

pub fn Auditor.new(cells: [List<Text>], figures: Figures, step: Figure) -> Auditor {
  claim result.step == step and result.values.size == cells.size
  claim every row, texts in cells {
    result.values[row].size == texts.size and every column, text in texts {
      result.values[row][column] == value_of(trim(text), figures)
    }
  }

  var values = List<List<Value>>()
  for texts in cells { values.push(values_of(texts, figures)) }
  Auditor { values, step }
}

fn values_of(texts: [Text], figures: Figures) -> List<Value> {
  claim result.size == texts.size
  claim every column, text in texts { result[column] == value_of(trim(text), figures) }

  texts.map(text => value_of(trim(text), figures))
}

pub fn value_of(text: Str, figures: Figures) -> Value {
  if text.is_empty() { return :blank }
  if figures.withheld.any(mark => mark == text) { return :withheld }
  digits = if figures.zeros.any(mark => mark == text) { "0" } else { text }
  number = figure.parse(digits, figures.decimal_mark, figures.symbols) else return :other
  :number(number)
}

pub spec fn value_at(values: [[Value]], row: Size, column: Size) -> Value {
  if row < values.size and column < values[row].size { values[row][column] } else { :blank }
}

pub spec fn numbers_in_row(values: [[Value]], row: Size, columns: [Size]) -> [Figure] {
  columns.filter_map(column => if value_at(values, row, column) is :number(part) {
    part
  } else {
    none
  })
}

// The numbers where the rows and the columns cross.
pub spec fn numbers_in(values: [[Value]], rows: [Size], columns: [Size]) -> [Figure] {
  rows.flat_map(row => numbers_in_row(values, row, columns))
}

pub spec fn has_no(kind: Value, values: [[Value]], rows: [Size], columns: [Size]) -> Bool {
  every row in rows {
    every column in columns { value_at(values, row, column) != kind }
  }
}

// Whether it's the right verdict on the subtotal in a cell, which covers these rows and columns.
pub spec fn is_right(
  verdict: Verdict,
  values: [[Value]],
  step: Figure,
  at: Position,
  rows: [Size],
  columns: [Size],
) -> Bool {
  stated = value_at(values, at.row, at.column)
  match verdict {
    :not_a_number(cell) => (cell == at and stated is :blank | :other)
      or (rows.has(cell.row)
        and columns.has(cell.column)
        and value_at(values, cell.row, cell.column) is :other)
    :withheld(cell) => (cell == at or (rows.has(cell.row) and columns.has(cell.column)))
      and value_at(values, cell.row, cell.column) is :withheld
      and stated is :number(_) | :withheld
      and has_no(:other, values, rows, columns)
    :agrees | :within_rounding(_) | :differs(_) => stated is :number(total)
      and has_no(:other, values, rows, columns)
      and has_no(:withheld, values, rows, columns)
      and compares(verdict, total, numbers_in(values, rows, columns), step)
  }
}

// Whether it says how a total compares with the exact sum of its parts.
pub spec fn compares(verdict: Verdict, stated: Figure, parts: [Figure], step: Figure) -> Bool {
  finest = max(max(stated.places, figure.finest_of(parts)), step.places)
  error = stated.exact(finest) - parts.sum(part => part.exact(finest))
  is_near = parts.size >= 2 and 2 * max(error, -error) <= (parts.size + 1) * step.exact(finest)
  match verdict {
    :agrees => error == 0
    :within_rounding(_) => error != 0 and is_near
    :differs(_) => error != 0 and not is_near
    :withheld(_) | :not_a_number(_) => false
  }
}

// What the cells add up to, where some rows and columns cross.
pub data Tally { rows: Frozen<List<Size>>, columns: Frozen<List<Size>>, sum: Sum }

// A sum that's known has a count of the numbers in it.
pub type Sum = known(Figure, Size) | withheld(Position) | not_a_number(Position)

pub spec fn Tally.is_right(self, values: [[Value]]) -> Bool {
  (rows, columns) = (@rows.value, @columns.value)
  match @sum {
    :known(sum, count) => has_no(:other, values, rows, columns)
      and has_no(:withheld, values, rows, columns)
      and is_sum_of(sum, count, numbers_in(values, rows, columns))
    :withheld(cell) =>
      has_no(:other, values, rows, columns) and is_among(:withheld, cell, values, rows, columns)
    :not_a_number(cell) => is_among(:other, cell, values, rows, columns)
  }
}

spec fn is_among(
  kind: Value,
  cell: Position,
  values: [[Value]],
  rows: [Size],
  columns: [Size],
) -> Bool {
  rows.has(cell.row)
    and columns.has(cell.column)
    and value_at(values, cell.row, cell.column) == kind
}

spec fn is_sum_of(sum: Figure, count: Size, parts: [Figure]) -> Bool {
  count == parts.size
    and sum.places == figure.finest_of(parts)
    and sum.units.value() == parts.sum(part => part.exact(sum.places))
}

// allow(slow-guard): it goes through the rows anyway.
pub fn Auditor.add_up(
  self,
  take rows: Frozen<List<Size>>,
  take columns: Frozen<List<Size>>,
) -> Tally {
  require rows.value.all(row => row < @values.size)

  claim result.rows == rows and result.columns == columns and result.is_right(@values)

  var parts = List<read Figure>(), withheld: Position? = none
  for y, row in rows.value {
    invariant parts == numbers_in(@values, rows.value[..y], columns.value)
    invariant has_no(:other, @values, rows.value[..y], columns.value)

    for x, column in columns.value {
      invariant parts
        == numbers_in(@values, rows.value[..y], columns.value)
          + numbers_in_row(@values, row, columns.value[..x])
      invariant every done in columns.value[..x] { value_at(@values, row, done) is not :other }
      invariant if withheld is some(cell) {
        is_among(:withheld, cell, @values, rows.value, columns.value)
      } else {
        has_no(:withheld, @values, rows.value[..y], columns.value)
          and every done in columns.value[..x] { value_at(@values, row, done) is not :withheld }
      }

      match @values[row].get(column) else continue {
        :blank => {}
        :number(part) => parts.push(part)
        :withheld => withheld = withheld else Position { row, column }
        :other => return Tally { rows, columns, sum: :not_a_number(Position { row, column }) }
      }
    }
  }

  if withheld is some(cell) { return Tally { rows, columns, sum: :withheld(cell) } }
  Tally { rows, columns, sum: :known(figure.sum(parts), parts.size) }
}

// Checks the subtotal in a cell against the cells that it covers.
pub fn Auditor.check(self, at: Position, tally: Tally) -> Verdict {
  require at.row < @values.size and at.column < @values[at.row].size

  claim if tally.is_right(@values) {
    is_right(result, @values, @step, at, tally.rows.value, tally.columns.value)
  }

  match (tally.sum, @values[at.row][at.column]) {
    (:not_a_number(part), _) => :not_a_number(part)
    (_, :blank | :other) => :not_a_number(at)
    (_, :withheld) => :withheld(at)
    (:withheld(part), :number(_)) => :withheld(part)
    (:known(sum, count), :number(stated)) => {
      spec parts = numbers_in(@values, tally.rows.value, tally.columns.value)
      compare(stated, sum, count, @step, proof_only(parts))
    }
  }
}

fn compare(
  stated: Figure,
  sum: Figure,
  count: Size,
  step: Figure,
  parts: ProofOnly<List<Figure>>,
) -> Verdict {
  claim if is_sum_of(sum, count, parts) { compares(result, stated, parts, step) }

  places = max(max(stated.places, sum.places), step.places)
  prove if is_sum_of(sum, count, parts) {
    sum.exact(places) == parts.sum(part => part.exact(places))
  } by {
    figure.sum_holds_when_finer(sum, parts, places)
  }

  gap = stated.units_at(places).sub(sum.units_at(places)).abs()
  if gap.is_zero() { return :agrees }

  // The total and each part may be off by half a step. A lone part is the same number as its
  // total, so the two would have been rounded alike.
  half_steps = if count < 2 { 0 } else { count + 1 }
  allowed = step.units_at(places).mul_int(half_steps)
  if gap.mul_int(2).compare(allowed) <= 0 { :within_rounding("{sum}") } else { :differs("{sum}") }
}
