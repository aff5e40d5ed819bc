// Finds the row headings whose indents fit no tier.
import ./band { Band }
import ./grid { Position, indent_at, is_blank, is_filled, text_at }
import ./kinds { Kind }
import ./label { match_heading, matched_for, patterns_for, patterns_of }
import ./layout { Mark }
import ./sharing { fits_a_tier }
import ./span { is_increasing }

// Whether a cell is a heading whose indent fits none of those in its column. Accounts indent their
// totals further, so one that fits a subtotal's label, or carries on one that does, doesn't count.
pub spec fn is_stray(rows: Band, marks: [Mark], at: Position) -> Bool {
  is_filled(rows.side.cells, at)
    and rows.side.kinds().get(at.row) == Kind.data
    and (any tier in rows.side.tiers { tier.at == at.column and tier.indent is not none })
    and not is_among_panels(rows, at)
    and not fits_a_tier(rows.side.tiers, at.column, indent_at(rows.side.cells, at))
    and not fits_a_label(rows, at, patterns_for(marks))
}

// Whether a cell's text is in its column's tier of panels.
pub spec fn is_among_panels(rows: Band, at: Position) -> Bool {
  any depth in 0..rows.side.tiers.size {
    rows.side.tiers[depth].at == at.column
      and rows.side.tiers[depth].holds_panels
      and rows.texts[depth].get(at.row) is some(text)
      and text != ""
  }
}

// Whether a cell's text, in whichever of its column's tiers has it, marks a subtotal.
pub spec fn fits_a_label(rows: Band, at: Position, patterns: [(Text, Mark)]) -> Bool {
  any depth in 0..rows.side.tiers.size {
    rows.side.tiers[depth].at == at.column
      and rows.texts[depth].get(at.row) is some(text)
      and text != ""
      and matched_for(text, patterns).mark is not none
  }
}

pub fn stray_rows(rows: Band, marks: [Mark], column: Size) -> List<Size> {
  require rows.over.size == rows.side.cells.size

  claim is_increasing(result)
  claim every row: Size {
    result.has(row) == is_stray(rows, marks, Position { row, column })
  }

  tiers = rows.side.tiers
  if not tiers.any(tier => tier.at == column and tier.indent is not none) { return [] }
  patterns = patterns_of(marks)
  var strays = List<Size>()
  for row, kind in rows.side.kinds() {
    invariant every done: Size {
      strays.has(done) == (done < row and is_stray(rows, marks, Position { row: done, column }))
    }

    text = text_at(rows.side.cells, row, column)
    if kind is not :data or is_blank(text) { continue }
    if is_in_panels(rows, Position { row, column }) { continue }
    indent = grid.indent(text)
    if tiers.any(tier => tier.at == column and tier.indent is some(own) and own.has(indent)) {
      continue
    }

    if not heads_a_total(rows, Position { row, column }, patterns) { strays.push(row) }
  }

  strays
}

fn is_in_panels(rows: Band, at: Position) -> Bool {
  proved require at.row < rows.over.size

  claim result == is_among_panels(rows, at)

  for depth, tier in rows.side.tiers {
    if tier.at == at.column and tier.holds_panels and rows.texts[depth][at.row] != "" {
      return true
    }
  }

  false
}

fn heads_a_total(rows: Band, at: Position, patterns: [(Text, Mark)]) -> Bool {
  proved require at.row < rows.over.size

  claim result == fits_a_label(rows, at, patterns)

  for depth, tier in rows.side.tiers {
    text = rows.texts[depth][at.row]
    if tier.at != at.column or text.is_empty() { continue }
    if match_heading(text, patterns).mark is not none { return true }
  }

  false
}
