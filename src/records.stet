// Turns cells into records, and those on marked lines into checked subtotals.

part of unstack

fn records_of(cells: [Cell], rows: Band, columns: Band) -> List<Record> {
  proved require every cell in cells {
    cell.at.row < rows.over.size and cell.at.column < columns.over.size
  }

  claim result.size == cells.size
  claim every index, record in result {
    record.at == cells[index].at
      and record.value == grid.trim(cells[index].text)
      and record.headings == rows.over[record.at.row] + columns.over[record.at.column]
  }

  claim every at: Position {
    result.count(record => record.at == at) == cells.count(cell => cell.at == at)
  }

  var records = List<Record>()
  for cell in cells {
    headings = rows.over[cell.at.row] + columns.over[cell.at.column]
    records.push(Record { at: cell.at, value: grid.trim(cell.text), headings })
  }

  records
}

fn audit_all(
  cells: [Record],
  row_covers: Covers,
  column_covers: Covers,
  auditor: Auditor,
) -> List<Subtotal> {
  proved require every cell in cells {
    cell.at.row < auditor.values.size and cell.at.column < auditor.values[cell.at.row].size
  }

  proved require every _, covered in row_covers.found.lines {
    every row in covered.value { row < auditor.values.size }
  }

  claim rules.have_right_verdicts(result, auditor.values, auditor.step)
  claim result.size == cells.size
  claim every index, total in result {
    total.cell == cells[index]
      and row_covers.gives(total.cell.at.row, total.rows.value)
      and column_covers.gives(total.cell.at.column, total.columns.value)
  }

  claim every at: Position {
    result.count(total => total.cell.at == at) == cells.count(record => record.at == at)
  }

  // Subtotals that cover the same cells share a sum, which is only kept once it has been repeated.
  var subtotals = List<Subtotal>(), tallies = Map<Position, Tally>()
  for cell in cells {
    invariant every at, tally in tallies {
      tally.is_right(auditor.values)
        and row_covers.gives(at.row, tally.rows.value)
        and column_covers.gives(at.column, tally.columns.value)
    }

    (rows, columns) = (row_covers.of(cell.at.row), column_covers.of(cell.at.column))
    first = Position {
      row: row_covers.original(cell.at.row),
      column: column_covers.original(cell.at.column),
    }

    tally = if first == cell.at {
      auditor.add_up(rows, columns)
    } else {
      tallies.get_or_insert_by(first, () => auditor.add_up(rows, columns))
    }

    subtotals.push(Subtotal { cell, rows, columns, verdict: auditor.check(cell.at, tally) })
  }

  subtotals
}
