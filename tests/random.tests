// Compares the package with the model on random grids.
import random
import unstack { Fixed, Layout, Position, Problems, Table, Tier }
import ./helpers { covers, shown }
import ./model { carries_on, place, with_footnotes }
import ./samples {
  Sample, continued_sample, paged_sample, random_sample, sectioned_sample, shared_sample,
}

fn expect_as_modeled(sample: Sample, found: Table) {
  answer = model.answer_for(sample)
  expect found.row_headings.map(each => each.value) == answer.row_headings
  expect found.column_headings.map(each => each.value) == answer.column_headings

  tiers = sample.across.tiers + sample.down.tiers
  expect answer.records == found.records.map(record => {
    (record.at, record.value, tiers.map(tier => Text(record.heading(tier.name) else "")))
  })

  expect answer.subtotals == found.subtotals.map(total => {
    (total.cell.at, total.rows.value, total.columns.value, total.verdict)
  })

  expect found.problems == answer.problems
}

// These look only at the answer, and not at the model's lines.
fn expect_no_harm(sample: Sample, found: Table) {
  (grid, down, across) = (sample.grid, with_footnotes(sample), sample.across)
  listed = found.records.map(record => record.at)
    + found.subtotals.map(total => total.cell.at)
    + (found.heading_cells + found.notes).map(cell => cell.at)
  for row, texts in grid {
    for column, text in texts {
      at = Position { row, column }
      expect listed.count(other => other == at) == Int(text != "")
      is_note = down.is_note(row) or across.is_note(column)
      expect found.notes.any(cell => cell.at == at) == (text != "" and is_note)
    }
  }

  // Headings in different tiers are nested or apart, and those in one tier are apart.
  for headings in [found.row_headings, found.column_headings] {
    for at, child in headings {
      // A heading has its cell's text, unless that carries on the one before it in its tier.
      written = sample.text(child.at)
      before = headings[..at].last_where(other => other.tier == child.tier)?.text else ""
      expect child.text
        == if carries_on(written, before, sample.continuations) { before } else { written }
      for outer in headings[..at] {
        expect outer.at != child.at
        is_inside = outer.first <= child.first and child.last <= outer.last
        is_apart = outer.last < child.first or child.last < outer.first
        expect is_apart or (is_inside and outer.tier != child.tier)
      }
    }
  }
}

fn expect_read_rightly(sample: Sample, edit rng: random.Rng) {
  (cells, layout) = (sample.written(edit rng), sample.layout())
  found = unstack.inspect(cells, layout)
  expect_as_modeled(sample, found)
  expect_no_harm(sample, found)
  for cell in found.heading_cells + found.notes {
    expect cell.text == cells[cell.at.row][cell.at.column]
  }

  if found.problems.is_empty() {
    expect unstack.read(cells, layout) == found
  } else {
    expect unstack.read(cells, layout) fails Problems { all } and all == found.problems
  }
}

test "random grids are read as the model reads them" (seed: u64) {
  var rng = random.new(seed)
  for _ in 0..10 { expect_read_rightly(random_sample(edit rng), edit rng) }
}

test "random grids with indents and panels are read as the model reads them" (seed: u64) {
  var rng = random.new(seed)
  for _ in 0..5 { expect_read_rightly(shared_sample(edit rng), edit rng) }
}

test "random grids with continuations are read as the model reads them" (seed: u64) {
  var rng = random.new(seed)
  for _ in 0..5 { expect_read_rightly(continued_sample(edit rng), edit rng) }
}

test "random page breaks under panels are read as the model reads them" (seed: u64) {
  var rng = random.new(seed)
  for _ in 0..2 { expect_read_rightly(paged_sample(edit rng), edit rng) }
  expect_same_apart(paged_sample(edit rng), edit rng)
}

test "random sections under marks are read as the model reads them" (seed: u64) {
  var rng = random.new(seed)
  expect_read_rightly(sectioned_sample(edit rng), edit rng)
}

// Reads the grid with two blank columns after each of its own. If it's split, each tier of row
// headings gets one of those three to itself, so the other cells are in the same places either way.
fn Sample.read_widened(self, cells: [List<Text>], is_split: Bool) -> Table {
  var tiers = copy @across.tiers
  for depth, edit tier in tiers {
    plain = Tier { name: tier.name, at: 3 * tier.at + depth, may_start_late: tier.may_start_late }
    tier = if is_split { plain } else { Tier { ..tier, at: 3 * tier.at } }
  }

  var wide = List.filled(cells.size, List.filled(3 * @across.size, Text("")))
  for row, texts in cells {
    for column, text in texts {
      owner = if @across.has_tier(column) {
        place(self, Position { row, column }).0.name
      } else {
        ""
      }

      wide[row][tiers.first_where(tier => tier.name == owner)?.at else (3 * column)] = text
    }
  }

  unstack.inspect(wide, Layout {
    ..@layout(),
    heading_columns: tiers,
    note_columns: @across.notes.map(column => Size(3 * column)),
    subtotal_columns: @across.marks.map(mark => {
      :fixed(Fixed { at, first, last }) = mark else return mark
      :fixed(Fixed { at: 3 * at, first: 3 * first, last: 3 * last })
    }),
  })
}

test "a shared column reads as it would with each tier in its own" (seed: u64) {
  var rng = random.new(seed)
  for _ in 0..5 { expect_same_apart(shared_sample(edit rng), edit rng) }
  for _ in 0..2 { expect_same_apart(continued_sample(edit rng), edit rng) }
}

fn expect_same_apart(sample: Sample, edit rng: random.Rng) {
  cells = sample.written(edit rng)
  (together, apart) = (sample.read_widened(cells, false), sample.read_widened(cells, true))
  expect without_places(together) == without_places(apart)
  expect together.problems.filter(each => each is not :stray_indent(_, _) | :empty_panel(_, _))
    == apart.problems
}

// All that a table says, but for its problems and the columns where its text is written.
fn without_places(found: Table) -> List<Text> {
  shown(found.records)
    + shown(found.subtotals.map(total => total.cell))
    + covers(found)
    + found.subtotals.map(total => "{total.verdict}")
    + (found.row_headings + found.column_headings).map(heading => {
      "{heading.tier} {heading.text} {heading.first} {heading.last}"
    })
    + found.heading_cells.map(cell => "heading {cell.at.row} {cell.text}")
    + found.notes.map(cell => "note {cell.at.row} {cell.text}")
}

// Otherwise a change to the generator could leave the model with nothing to compare.
test "random grids have every kind of verdict and problem, and some have no problem" {
  var rng = random.new(1), seen = Set<Text>()
  for _ in 0..300 {
    sample = random_sample(edit rng)
    found = unstack.inspect(sample.written(edit rng), sample.layout())
    if found.problems.is_empty() and not found.records.is_empty() { seen.add("no problem") }
    for total in found.subtotals { seen.add("{total.verdict}".cut('(').0) }
    for problem in found.problems {
      if problem is :ambiguous(_) { seen.add("ambiguous") }
      if problem is :unused_mark(_, _) { seen.add("unused_mark") }
      if problem is :missing_heading(_, _, _) { seen.add("missing_heading") }
    }
  }

  expect seen.keys().sorted() == [
    "agrees", "ambiguous", "differs", "missing_heading", "no problem", "not_a_number",
    "unused_mark", "withheld", "within_rounding",
  ]
}

test "random shared columns have strays, empty panels and three tiers, and some have no problem" {
  var rng = random.new(1), seen = Set<Text>()
  for _ in 0..300 {
    sample = shared_sample(edit rng)
    found = unstack.inspect(sample.written(edit rng), sample.layout())
    if found.problems.is_empty() and not found.records.is_empty() { seen.add("no problem") }
    for problem in found.problems {
      if problem is :stray_indent(_, _) { seen.add("stray_indent") }
      if problem is :empty_panel(_, _) { seen.add("empty_panel") }
    }

    for record in found.records {
      columns = record.headings.map(heading => heading.at.column)
      if columns.count(column => column == sample.across.tiers[0].at) == 3 {
        seen.add("three tiers")
      }
    }
  }

  expect seen.keys().sorted() == ["empty_panel", "no problem", "stray_indent", "three tiers"]
}

test "random continuations are carried on, stand under new parents, and have no heading before them" {
  var rng = random.new(1), seen = Set<Text>()
  for _ in 0..100 {
    sample = continued_sample(edit rng)
    if not sample.continuations.has("Dó") { continue }
    found = unstack.inspect(sample.written(edit rng), sample.layout())
    for heading in found.row_headings {
      if heading.text == "dó" { seen.add("no heading before") }
      if heading.text != sample.text(heading.at) { seen.add("new parent") }
      for row in heading.first + 1..=heading.last {
        text = sample.text(Position { row, column: heading.at.column })
        if text == "{heading.text} dó" { seen.add("carried on") }
      }
    }
  }

  expect seen.keys().sorted() == ["carried on", "new parent", "no heading before"]
}
