import unstack { Cell, Layout, Mark, Record, Tier }

// A grid is drawn with a bar between cells.
pub fn drawn(picture: Str) -> List<List<Text>> {
  picture.lines().map(line => line.split('|').map(text => Text(text.trim())))
}

// Each · is a space of indent.
pub fn with_indents(picture: Str) -> List<List<Text>> {
  drawn(picture).map(row => row.map(text => text.replace("·", " ")))
}

// Tiers on the first lines, in order.
pub fn tiers(names: [Str]) -> List<Tier> {
  List.filled_by(names.size, at => Tier { name: names[at], at })
}

pub fn stacked(top: [Str], side: [Str]) -> Layout {
  Layout { heading_rows: tiers(top), heading_columns: tiers(side) }
}

// These share column A, as in a table of men and women, employed or not, and full-time or
// part-time.
pub const sex = Tier { name: "sex", at: 0, holds_panels: true }
pub const status = Tier { name: "status", at: 0, indent: :exactly(0) }
pub const hours = Tier { name: "hours", at: 0, indent: :exactly(2) }

pub fn shown(records: [Record]) -> List<Text> {
  records.map(record => {
    "{record.at} {record.headings.map(heading => heading.text).join("/")} = {record.value}"
  })
}

pub fn places(cells: [Cell]) -> Text { cells.map(cell => "{cell.at}").join(" ") }

pub fn problems(found: unstack.Table) -> List<Text> { found.problems.map(problem => "{problem}") }

// Each subtotal, with the rows and the columns that it covers.
pub fn covers(found: unstack.Table) -> List<Text> {
  found.subtotals.map(total => "{total.cell.at} {total.rows.value} x {total.columns.value}")
}

// Reads a grid with years across its top. Turned on its side, it has to give the same answer.
pub fn both_ways(side: [Str], marks: [Mark], cells: [List<Text>]) -> unstack.Table {
  down = unstack.inspect(cells, Layout { ..stacked(["year"], side), subtotal_rows: marks })
  turned = List.filled_by(cells[0].size, column => cells.map(row => row[column]))
  across = unstack.inspect(turned, Layout { ..stacked(side, ["year"]), subtotal_columns: marks })
  expect across.records.map(record => record.at.column) == down.records.map(record => record.at.row)
  expect across.subtotals.map(total => (total.columns.value, total.verdict))
    == down.subtotals.map(total => (total.rows.value, total.verdict))
  expect across.problems.size == down.problems.size
  down
}

pub fn record_places(found: unstack.Table) -> Text {
  found.records.map(record => "{record.at}").join(" ")
}
