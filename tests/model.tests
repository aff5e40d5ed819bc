// Compares the package with a slow, plain model on random grids. The model shares no code with it:
// it fills headings in line by line, and asks of each pair of lines whether one covers the other.
import random
import unstack { Fixed, Layout, Mark, Position, Table, Verdict }
import ./helpers { tiers }

// There are few labels, so that they often repeat. Those in capitals are subtotals.
const labels: List<Text> = ["", "", "", "", "a", "a", "b", "b", "c", "T", "S", "G", "a N", "b N"]
const values: List<Text> = ["", "", "0", "0", "1", "1", "2", "-1"]
const marks: List<Mark> = [:group("T"), :section("S"), :grand("G"), :named("* N")]

// The rows of a grid, or its columns.
data Side { depth: Size, size: Size, notes: List<Size>, marks: List<Mark> }

fn random_side(edit rng: random.Rng) -> Side {
  depth = rng.below(4)
  size = 4 + rng.below(9)
  var side = Side { depth, size, notes: [], marks: marks.filter(_ => rng.below(3) > 0) }
  if rng.below(3) == 0 { side.marks.push(:unlabeled) }
  special = depth + rng.below(size - depth)
  first = rng.below(size)
  match rng.below(4) {
    0 => side.notes.push(special)
    1 => side.marks.push(:fixed(Fixed {
      at: special,
      first,
      last: first + rng.below(size - first),
    }))
    else => {}
  }

  side
}

// A line that isn't a tier, a note or a spacer, with its heading in each tier.
data Line { at: Size, path: List<Text> }

// Copies the line before, until a tier says something new. From there on, nothing is copied.
fn lines_of(grid: [List<Text>], side: Side, across: Side) -> List<Line> {
  var lines = List<Line>(), path = List.filled(across.depth, Text(""))
  for at in side.depth..side.size {
    is_spacer = List
      .filled_by(across.size, other => other)
      .all(other => grid[at][other] == "" or across.notes.has(other))
    if is_spacer or side.notes.has(at) { continue }
    var is_new = false
    for tier in 0..across.depth {
      if grid[at][tier] != "" and grid[at][tier] != path[tier] { is_new = true }
      if is_new { path[tier] = grid[at][tier] }
    }

    lines.push(Line { at, path })
  }

  lines
}

// Whether every line from one to the other has the same outermost headings.
fn are_together(lines: [Line], a: Size, b: Size, tier_count: Size) -> Bool {
  lines[min(a, b)..=max(a, b)].all(line => line.path[..tier_count] == lines[a].path[..tier_count])
}

fn is_marked(text: Str, side: Side) -> Bool {
  side.marks.any(mark => match mark {
    :group(label) | :section(label) | :grand(label) => text == label
    :named(_) => text.ends_with(" N")
    :unlabeled | :fixed(_) => false
  })
}

fn is_in_section(lines: [Line], total: Size, other: Size, tier: Size, side: Side) -> Bool {
  var start = total
  while start > 0 and are_together(lines, start - 1, total, tier + 1) { start -= 1 }
  other < start
    and are_together(lines, other, total, tier)
    and not lines[other..start].any(line => is_marked(line.path[tier], side))
}

// Returns none if the line isn't a subtotal, and otherwise whether it takes in the other line.
fn takes_in(lines: [Line], total: Size, other: Size, side: Side) -> Bool? {
  for mark in side.marks {
    if mark is :fixed(fixed) and fixed.at == lines[total].at {
      return fixed.first <= lines[other].at <= fixed.last
    }
  }

  path = lines[total].path
  indexes = List.filled_by(lines.size, at => Size(at))
  outer = path.find_last_where(text => text == "G" and is_marked(text, side))
    else path.find_where(text => is_marked(text, side))
  if outer is some(top) {
    for tier in top..path.size {
      theirs = lines[other].path[tier]
      fits = if not is_marked(path[tier], side) {
        path[tier] == "" or theirs == path[tier]
      } else if path[tier] == "S" and tier == top {
        is_in_section(lines, total, other, tier, side)
      } else if path[tier] == "S" {
        indexes.any(
          at => is_in_section(lines, total, at, tier, side) and lines[at].path[tier] == theirs
        )
      } else {
        not path[tier].ends_with(" N") or path[tier] == "{theirs} N"
      }

      if not fits { return false }
    }

    return path[top] == "G" or are_together(lines, total, other, top)
  }

  count = 1 + try path.find_last_where(text => text != "")
  has_children = indexes.any(at => are_together(lines, total, at, count) and lines[at].path != path)
  if side.marks.has(:unlabeled) and has_children {
    are_together(lines, total, other, count)
  } else {
    none
  }
}

fn is_total(lines: [Line], at: Size, side: Side) -> Bool {
  takes_in(lines, at, at, side) is not none
}

fn covered(lines: [Line], total: Size, side: Side) -> List<Size> {
  if not is_total(lines, total, side) { return [lines[total].at] }
  List
    .filled_by(lines.size, at => Size(at))
    .filter(at => not is_total(lines, at, side) and takes_in(lines, total, at, side) == true)
    .map(at => lines[at].at)
}

fn number(text: Str) -> Int {
  if text == "" { 0 } else { text.to_int() else panic("it's a value") }
}

fn expect_as_modeled(grid: [List<Text>], down: Side, across: Side, found: Table) {
  turned = List.filled_by(across.size, column => grid.map(row => row[column]))
  rows = lines_of(grid, down, across)
  columns = lines_of(turned, across, down)
  var records = List<(Position, Text, List<Text>)>()
  var subtotals = List<(Position, List<Size>, List<Size>, Verdict)>()
  for r, row in rows {
    for c, column in columns {
      at = Position { row: row.at, column: column.at }
      text = grid[row.at][column.at]
      if text == "" { continue }
      if is_total(rows, r, down) or is_total(columns, c, across) {
        (in_rows, in_columns) = (covered(rows, r, down), covered(columns, c, across))
        sum = in_rows.sum(y => in_columns.sum(x => number(grid[y][x])))
        verdict: Verdict = if sum == number(text) { :agrees } else { :differs("{sum}") }
        subtotals.push((at, in_rows, in_columns, verdict))
      } else {
        records.push((at, text, row.path + column.path))
      }
    }
  }

  names = ["x", "y", "z"][..across.depth] + ["p", "q", "r"][..down.depth]
  expect records == found.records.map(record => {
    (record.at, record.value, names.map(name => Text(record.heading(name) else "")))
  })

  expect subtotals == found.subtotals.map(total => {
    (total.cell.at, total.rows.value, total.columns.value, total.verdict)
  })

  var twins = List<List<Position>>()
  for (at, _, path) in records {
    same = records.filter(record => record.2 == path).map(record => record.0)
    if same.size > 1 and same[0] == at { twins.push(same) }
  }

  expect twins == found.problems.filter_map(problem => {
    if problem is :ambiguous(cells) { copy cells } else { none }
  })
}

// These look only at the answer, and not at the model.
fn expect_no_harm(grid: [List<Text>], down: Side, across: Side, found: Table) {
  listed = found.records.map(record => record.at)
    + found.subtotals.map(total => total.cell.at)
    + (found.heading_cells + found.notes).map(cell => cell.at)
  for row, texts in grid {
    for column, text in texts {
      at = Position { row, column }
      expect listed.count(other => other == at) == Int(text != "")
      is_note = down.notes.has(row) or across.notes.has(column)
      expect found.notes.any(cell => cell.at == at) == (text != "" and is_note)
    }
  }

  // Headings in different tiers are nested or apart, and those in one tier are apart.
  for headings in [found.row_headings, found.column_headings] {
    for at, child in headings {
      expect grid[child.at.row][child.at.column] == child.text
      for outer in headings[..at] {
        is_inside = outer.first <= child.first and child.last <= outer.last
        is_apart = outer.last < child.first or child.last < outer.first
        expect is_apart or (is_inside and outer.tier != child.tier)
      }
    }
  }
}

test "random grids are read as the model reads them" (seed: u64) {
  var rng = random.new(seed)
  for _ in 0..10 {
    down = random_side(edit rng)
    across = random_side(edit rng)
    var grid = List.filled(down.size, List.filled(across.size, Text("")))
    for row, edit texts in grid {
      if rng.below(8) == 0 { continue }
      for column, edit text in texts {
        is_heading = row < down.depth or column < across.depth
        text = if is_heading {
          labels[rng.below(labels.size)]
        } else {
          values[rng.below(values.size)]
        }
      }
    }

    // Rows after the first leave off their trailing blanks.
    var ragged = copy grid
    for edit texts in ragged[1..] {
      texts.truncate((texts.find_last_where(text => text != "") else -1) + 1)
    }

    found = unstack.inspect(ragged, Layout {
      heading_rows: tiers(["p", "q", "r"][..down.depth]),
      heading_columns: tiers(["x", "y", "z"][..across.depth]),
      subtotal_rows: down.marks,
      subtotal_columns: across.marks,
      note_rows: down.notes,
      note_columns: across.notes,
    })

    expect_as_modeled(grid, down, across, found)
    expect_no_harm(grid, down, across, found)
  }
}
