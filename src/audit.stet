// Checks subtotals against the cells that they cover.
import ./figure { Figure }
import ./grid { Position, trim }
import ./layout { Figures }

// A sum is that of the covered cells, with a decimal point and no other marks.
pub type Verdict =
  | agrees
  // It differs from this sum, but by no more than rounding can explain.
  | within_rounding(Text)
  | differs(Text)
  // It can't be checked, since this cell is withheld.
  | withheld(Position)
  // It can't be checked, since this cell isn't a number.
  | not_a_number(Position)

type Value = blank | number(Figure) | withheld | other

// The value of each cell. A cell is part of several totals, so it's parsed once, beforehand.
pub type Auditor { values: List<List<Value>>, step: Figure }

pub fn Auditor.new(cells: [List<Text>], figures: Figures, step: Figure) -> Auditor {
  Auditor { values: cells.map(texts => texts.map(text => value_of(trim(text), figures))), step }
}

fn value_of(text: Str, figures: Figures) -> Value {
  if text.is_empty() { return :blank }
  if figures.withheld.any(mark => mark == text) { return :withheld }
  digits = if figures.zeros.any(mark => mark == text) { "0" } else { text }
  number = figure.parse(digits, figures.decimal_mark, figures.symbols) else return :other
  :number(number)
}

// Checks the subtotal in a cell against the cells where the rows and the columns cross.
pub fn Auditor.check(self, at: Position, rows: [Size], columns: [Size]) -> Verdict {
  var parts = List<read Figure>(), withheld: Position? = none
  for row in rows {
    for column in columns {
      match @values[row].get(column) else continue {
        :blank => {}
        :number(part) => parts.push(part)
        :withheld => withheld = withheld else Position { row, column }
        :other => return :not_a_number(Position { row, column })
      }
    }
  }

  match @values[at.row][at.column] {
    :number(stated) => if withheld is some(part) {
      :withheld(part)
    } else {
      compare(stated, parts, @step)
    }
    :withheld => :withheld(at)
    :blank | :other => :not_a_number(at)
  }
}

fn compare(stated: Figure, parts: [read Figure], step: Figure) -> Verdict {
  spec finest = max(max(stated.places, parts.map(part => part.places).max() else 0), step.places)
  spec error = stated.exact(finest) - parts.sum(part => part.exact(finest))
  spec is_near = 2 * max(error, -error) <= (parts.size + 1) * step.exact(finest)

  claim (result is :agrees) == (error == 0)
  claim (result is :within_rounding(_)) == (error != 0 and parts.size >= 2 and is_near)
  claim result is :agrees | :within_rounding(_) | :differs(_)

  sum = figure.sum(parts)
  places = max(max(stated.places, sum.places), step.places)
  proof figure.sum_holds_when_finer(sum, parts, places)
  gap = stated.units_at(places).sub(sum.units_at(places)).abs()
  if gap.is_zero() { return :agrees }

  // The total and each part may be off by half a step. A lone part is the same number as its
  // total, so the two would have been rounded alike.
  half_steps = if parts.size < 2 { 0 } else { parts.size + 1 }
  allowed = step.units_at(places).mul_int(half_steps)
  if gap.mul_int(2).compare(allowed) <= 0 { :within_rounding("{sum}") } else { :differs("{sum}") }
}
