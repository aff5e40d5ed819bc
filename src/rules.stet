// The rules that a table keeps, in terms of what a caller passes in and gets back. Only claims use
// these, so they cost nothing at run time.
import ../unstack { Record, Table }
import ./grid { is_filled, trim }
import ./kinds { is_note, is_on_tier }
import ./layout { Layout }

// Notes are where the layout puts them, headings are on its tiers, and the rest is in the body.
pub spec fn sorts_cells(found: Table, cells: [List<Text>], plan: Layout) -> Bool {
  (every cell in found.notes { cell.is_from(cells) and is_note(cells, plan, cell.at) })
    and (every cell in found.heading_cells {
      cell.is_from(cells) and not is_note(cells, plan, cell.at) and is_on_tier(plan, cell.at)
    })
    and (every record in found.records { is_from_body(record, cells, plan) })
    and every total in found.subtotals { is_from_body(total.cell, cells, plan) }
}

pub spec fn is_from_body(record: Record, cells: [List<Text>], plan: Layout) -> Bool {
  is_filled(cells, record.at)
    and record.value == trim(cells[record.at.row][record.at.column])
    and not is_note(cells, plan, record.at)
    and not is_on_tier(plan, record.at)
}

pub spec fn attaches_headings(found: Table) -> Bool {
  (every record in found.records { has_its_headings(record, found) })
    and every total in found.subtotals { has_its_headings(total.cell, found) }
}

pub spec fn has_its_headings(record: Record, found: Table) -> Bool {
  record.headings
    == found.row_headings.filter(heading => heading.value.reaches(record.at.row))
      + found.column_headings.filter(heading => heading.value.reaches(record.at.column))
}
