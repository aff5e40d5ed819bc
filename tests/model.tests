// A slow, plain model of the package, which random.tests compares it with. It shares no code with
// the package: it fills headings in line by line, and asks of each pair of lines whether one covers
// the other.
import decimal
import unstack { Direction, Heading, Mark, Position, Problem, Tier, Verdict }
import ./samples { Axis, Sample, hundredths, indexes, places_in, printed }

pub data Answer {
  row_headings: List<Heading>,
  column_headings: List<Heading>,
  // Each has its value, and its heading in every tier, which may be blank.
  records: List<(Position, Text, List<Text>)> = [],
  // Each has the rows and the columns that it covers.
  subtotals: List<(Position, List<Size>, List<Size>, Verdict)> = [],
  problems: List<Problem> = [],
}

pub fn answer_for(sample: Sample) -> Answer {
  (grid, down, across) = (sample.grid, with_footnotes(sample), sample.across)
  turned = List.filled_by(across.size, column => grid.map(row => row[column]))
  rows = lines_of(
    grid,
    down,
    across,
    sample.continuations,
    (row, tier) => row_heading(sample, row, tier),
  )
  columns =
    lines_of(turned, across, down, sample.continuations, (column, tier) => grid[tier.at][column])
  var answer = Answer {
    row_headings: headings_of(rows, across.tiers, :row),
    column_headings: headings_of(columns, down.tiers, :column),
  }

  for r, row in rows {
    for c, column in columns {
      at = Position { row: row.at, column: column.at }
      text = grid[row.at][column.at]
      if text == "" { continue }
      if is_total(rows, r, down) or is_total(columns, c, across) {
        (in_rows, in_columns) = (covered(rows, r, down), covered(columns, c, across))
        answer.subtotals.push((at, in_rows, in_columns, verdict(sample, at, in_rows, in_columns)))
      } else {
        answer.records.push((at, printed(text, sample.figures), row.path + column.path))
      }
    }
  }

  answer.problems = problems_in(answer, sample, rows, columns)
  answer
}

fn problems_in(answer: Answer, sample: Sample, rows: [Line], columns: [Line]) -> List<Problem> {
  (records, down, across) = (answer.records, sample.down, sample.across)
  var problems = unused_marks(rows, down).map(mark => Problem.unused_mark(:row, mark))
    + unused_marks(columns, across).map(mark => Problem.unused_mark(:column, mark))
    + stray_indents(sample, rows)
    + empty_panels(sample, rows)
    + missing_headings(rows, records.map(record => record.0.row), across.tiers, :row)
    + missing_headings(columns, records.map(record => record.0.column), down.tiers, :column)
  for (at, _, path) in records {
    same = records.filter(record => record.2 == path).map(record => record.0)
    if same.size > 1 and same[0] == at { problems.push(:ambiguous(same)) }
  }

  for (at, _, _, given) in answer.subtotals {
    if given is :differs(sum) { problems.push(:wrong_subtotal(at, sum)) }
    if given is :not_a_number(cell) { problems.push(:unchecked_subtotal(at, cell)) }
  }

  problems
}

// Returns the rows, with the footnotes among their notes.
pub fn with_footnotes(sample: Sample) -> Axis {
  footnotes = indexes(sample.down.size).filter(row => {
    filled = indexes(sample.across.size).filter(at => sample.grid[row][at] != "")
    if sample.down.has_tier(row) { return false }
    if filled.first_where(column => not sample.across.is_note(column)) is some(first) {
      if sample.prefixes.has("Source:") and sample.grid[row][first].starts_with("Source:") {
        return true
      }
    }

    indexes(filled.size).any(start => {
      sample.prefixes.any(prefix => sample.grid[row][filled[start]].starts_with(prefix))
        and filled[..start].all(column => sample.across.is_note(column))
        and filled[start + 1..].all(
          column => sample.across.is_note(column) or sample.across.has_tier(column)
        )
    })
  })

  Axis { ..sample.down, notes: sample.down.notes + footnotes }
}

fn has_figures(sample: Sample, row: Size) -> Bool {
  not with_footnotes(sample).is_note(row) and indexes(sample.across.size).any(column => {
    sample.grid[row][column] != ""
      and not sample.across.has_tier(column)
      and not sample.across.is_note(column)
  })
}

fn indents_of(tier: Tier) -> List<Size> {
  match tier.indent {
    some(:exactly(only)) => [only]
    some(:between(least, most)) => indexes(most + 1).filter(indent => indent >= least)
    none => []
  }
}

// Returns the tier of a cell in a column of row headings, and whether its indent is a stray.
pub fn place(sample: Sample, at: Position) -> (Tier, Bool) {
  outermost = sample.across.tiers.filter(tier => tier.at == at.column)[0]
  if outermost.holds_panels
      and not has_figures(sample, at.row)
      and not resumes(sample, at, outermost) {
    return (outermost, false)
  }

  place_with_figures(sample, at)
}

// Whether a cell with no figures repeats a heading under the panels, with a continuation after it.
fn resumes(sample: Sample, at: Position, panels: Tier) -> Bool {
  if sample.continuations.is_empty() { return false }
  down = with_footnotes(sample)
  var last = Map.of(sample.across.tiers, tier => (tier.name, Text("")))
  for row in 0..=at.row {
    cell = Position { row, column: at.column }
    text = sample.text(cell)
    if text == "" or down.is_note(row) or down.has_tier(row) { continue }
    inner = place_with_figures(sample, cell).0.name
    rest = text.strip_prefix(last[inner]) else ""
    is_resumed = last[inner] != ""
      and sample.continuations.any(listed => listed != "" and is_alike(rest.trim(), listed))
      and not carries_on(text, last[panels.name], sample.continuations)
    if row == at.row { return is_resumed }
    own = if is_resumed or has_figures(sample, row) { inner } else { panels.name }
    if not carries_on(text, last[own], sample.continuations) { last[own] = text }
  }

  false
}

fn place_with_figures(sample: Sample, at: Position) -> (Tier, Bool) {
  others = sample.across.tiers.filter(tier => tier.at == at.column and not tier.holds_panels)
  indent = sample.indents.get(at) else return (others[0], false)
  if others.first_where(tier => indents_of(tier).has(indent)) is some(tier) { return (tier, false) }
  (others.last_where(tier => indents_of(tier).all(own => own < indent)) else others[0], true)
}

fn row_heading(sample: Sample, row: Size, tier: Tier) -> Text {
  if place(sample, Position { row, column: tier.at }).0 == tier {
    sample.grid[row][tier.at]
  } else {
    ""
  }
}

// A line that isn't a tier, a note or a spacer, with its heading in each tier.
data Line { at: Size, path: List<Text> }

// Tries every place to cut a cell into the heading, or nothing, and then a continuation.
pub fn carries_on(text: Str, heading: Str, continuations: [Text]) -> Bool {
  heading != "" and indexes(text.size).any(cut => {
    (before, after) = (text.bytes[..cut], text.bytes[cut..])
    (before.is_empty() or before.trim_end() == heading.bytes)
      and continuations.any(listed => after.equals_no_case_ascii(listed))
  })
}

// Copies the line before, until a tier says something new. From there on, nothing is copied.
fn lines_of(
  grid: [List<Text>],
  axis: Axis,
  across: Axis,
  continuations: [Text],
  heading_on: fn(Size, Tier) -> Text,
) -> List<Line> {
  var lines = List<Line>(), path = List.filled(across.tiers.size, Text(""))
  for at in 0..axis.size {
    is_spacer = indexes(across.size).all(other => grid[at][other] == "" or across.is_note(other))
    if is_spacer or axis.is_note(at) or axis.has_tier(at) { continue }
    var is_new = false
    for depth, tier in across.tiers {
      var text = heading_on(at, tier)
      if lines.last_where(line => line.path[depth] != "") is some(last) {
        if carries_on(text, last.path[depth], continuations) { text = last.path[depth] }
      }

      if text != "" and text != path[depth] { is_new = true }
      if is_new { path[depth] = text }
    }

    lines.push(Line { at, path })
  }

  lines
}

// Whether every line from one to the other has the same outermost headings.
fn are_together(lines: [Line], a: Size, b: Size, tier_count: Size) -> Bool {
  lines[min(a, b)..=max(a, b)].all(line => line.path[..tier_count] == lines[a].path[..tier_count])
}

fn headings_of(lines: [Line], tiers: [Tier], direction: Direction) -> List<Heading> {
  var headings = List<Heading>()
  for depth, tier in tiers {
    for at, line in lines {
      reached = indexes(lines.size).filter(other => are_together(lines, at, other, depth + 1))
      if line.path[depth] == "" or reached[0] != at { continue }
      (row, column) = if direction is :row { (line.at, tier.at) } else { (tier.at, line.at) }
      headings.push(Heading {
        tier: tier.name,
        text: line.path[depth],
        at: Position { row, column },
        first: line.at,
        last: lines[reached[reached.size - 1]].at,
      })
    }
  }

  headings
}

fn is_alike(a: Str, b: Str) -> Bool { a.equals_no_case_ascii(b) }

// None of the model's marks ends in a footnote, so it can always be left off.
fn bare(text: Str) -> Text {
  Text(text.trim_suffix("*").trim_suffix(" ¹²").trim_suffix("†").trim_suffix("‡"))
}

fn mark_of(heading: Str, axis: Axis) -> Mark? {
  text = bare(heading)
  axis.marks.first_where(mark => match mark {
    :group(label) | :section(label) | :grand(label) => is_alike(text, label.trim())
    :named(_) => text.lower_ascii().ends_with(" n")
    :unlabeled | :fixed(_) => false
  })
}

fn is_marked(text: Str, axis: Axis) -> Bool { mark_of(text, axis) is not none }

fn fixed_mark(line: Line, axis: Axis) -> Mark? {
  axis.marks.first_where(mark => mark is :fixed(fixed) and fixed.at == line.at)
}

// The tier whose mark says where a line's subtotal looks.
fn top_mark(line: Line, axis: Axis) -> Int? {
  line.path.find_last_where(text => mark_of(text, axis) is some(:grand(_)))
    else line.path.find_where(text => is_marked(text, axis))
}

fn is_in_section(lines: [Line], total: Size, other: Size, tier: Size, axis: Axis) -> Bool {
  var start = total
  while start > 0 and are_together(lines, start - 1, total, tier + 1) { start -= 1 }
  other < start
    and are_together(lines, other, total, tier)
    and not lines[other..start].any(line => is_marked(line.path[tier], axis))
}

// Whether a line's heading in a tier only says the marked one above it again.
fn is_repeat(lines: [Line], total: Size, tier: Size, axis: Axis) -> Bool {
  path = lines[total].path
  starts_later = indexes(total).any(at => {
    are_together(lines, at, total, tier) and not are_together(lines, at, total, tier + 1)
  })

  is_marked(path[tier - 1], axis)
    and is_alike(path[tier], path[tier - 1])
    and not (starts_later and mark_of(path[tier], axis) is some(:section(_)))
}

// Whether a total such as "a N" names the other line's heading.
fn is_named(lines: [Line], total: Size, other: Size, tier: Size) -> Bool {
  is_alike(bare(lines[total].path[tier]), "{lines[other].path[tier]} N")
}

// Whether the mark in the top tier takes in the other line, before any heading under it narrows it.
fn top_mark_takes(lines: [Line], total: Size, other: Size, top: Size, axis: Axis) -> Bool {
  path = lines[total].path
  match mark_of(path[top], axis) {
    some(:grand(_)) => true
    some(:group(_)) =>
      indexes(top).all(tier => path[tier] == "" or are_together(lines, total, other, tier + 1))
    some(:section(_)) => is_in_section(lines, total, other, top, axis)
    some(:named(_)) => are_together(lines, total, other, top) and is_named(lines, total, other, top)
    else => panic("the top tier's heading fits a label")
  }
}

// Whether a subtotal's heading in a tier under its top mark lets the other line through.
fn lets_through(
  lines: [Line],
  total: Size,
  other: Size,
  top: Size,
  tier: Size,
  axis: Axis,
) -> Bool {
  if is_repeat(lines, total, tier, axis) { return true }
  own = lines[total].path[tier]
  match mark_of(own, axis) {
    none => own == "" or is_alike(lines[other].path[tier], own)
    some(:named(_)) => is_named(lines, total, other, tier)
    some(:section(_)) => inner_section_takes(lines, total, other, top, tier, axis)
    some(_) => true
  }
}

// The other line needs one of the section's headings, and mustn't be listed only outside it.
fn inner_section_takes(
  lines: [Line],
  total: Size,
  other: Size,
  top: Size,
  tier: Size,
  axis: Axis,
) -> Bool {
  theirs = lines[other].path[tier..]
  inside = indexes(lines.size).filter(at => is_in_section(lines, total, at, tier, axis))
  listed = indexes(lines.size).filter(at => {
    are_together(lines, total, at, top + 1)
      and is_alike(lines[at].path[tier..].join("|"), theirs.join("|"))
  })

  theirs[0] != ""
    and inside.any(at => is_alike(lines[at].path[tier], theirs[0]))
    and (listed.is_empty() or listed.any(at => inside.has(at)))
}

// Counts the tiers down to a line's last heading.
fn headed_tiers(line: Line) -> Size { 1 + (line.path.find_last_where(text => text != "") else -1) }

fn is_declared(line: Line, axis: Axis) -> Bool {
  fixed_mark(line, axis) is not none or top_mark(line, axis) is not none
}

fn is_unlabeled_total(lines: [Line], total: Size, axis: Axis) -> Bool {
  count = headed_tiers(lines[total])
  axis.marks.has(:unlabeled) and count > 0 and indexes(lines.size).any(at => {
    are_together(lines, total, at, count)
      and headed_tiers(lines[at]) > count
      and not is_declared(lines[at], axis)
  })
}

fn is_total(lines: [Line], at: Size, axis: Axis) -> Bool {
  is_declared(lines[at], axis) or is_unlabeled_total(lines, at, axis)
}

// Whether the subtotal on one line takes in another, if that's a line of data.
fn takes_in(lines: [Line], total: Size, other: Size, axis: Axis) -> Bool {
  if fixed_mark(lines[total], axis) is some(:fixed(fixed)) {
    return fixed.first <= lines[other].at <= fixed.last
  }

  if top_mark(lines[total], axis) is some(top) {
    below = indexes(lines[total].path.size).filter(tier => tier > top)
    return top_mark_takes(lines, total, other, top, axis)
      and below.all(tier => lets_through(lines, total, other, top, tier, axis))
  }

  are_together(lines, total, other, headed_tiers(lines[total]))
}

fn covered(lines: [Line], total: Size, axis: Axis) -> List<Size> {
  if not is_total(lines, total, axis) { return [lines[total].at] }
  indexes(lines.size)
    .filter(at => not is_total(lines, at, axis) and takes_in(lines, total, at, axis))
    .map(at => lines[at].at)
}

// A mark that's overridden wherever it matches has found nothing.
fn unused_marks(lines: [Line], axis: Axis) -> List<Mark> {
  var used = List<Mark>()
  for at, line in lines {
    if fixed_mark(line, axis) is some(mark) {
      used.push(mark)
    } else if top_mark(line, axis) is some(top) {
      used.extend(line.path[top..].filter_map(text => mark_of(text, axis)))
    } else if is_total(lines, at, axis) {
      used.push(:unlabeled)
    }
  }

  axis.marks.filter(mark => not used.has(mark))
}

// Asks of each pair of lines with records whether the later has a heading that the other lacks.
fn missing_headings(
  lines: [Line],
  with_records: [Size],
  tiers: [Tier],
  direction: Direction,
) -> List<Problem> {
  var problems = List<Problem>()
  used = indexes(lines.size).filter(at => with_records.has(lines[at].at))
  for depth, tier in tiers {
    lacking = used.filter(at => {
      lines[at].path[depth] == ""
        and lines[at].path[depth + 1..].any(text => text != "")
        and used.any(later => {
          later > at and are_together(lines, at, later, depth) and lines[later].path[depth] != ""
        })
    })

    if tier.may_start_late or lacking.is_empty() { continue }
    problems.push(:missing_heading(tier.name, direction, lacking.map(at => lines[at].at)))
  }

  problems
}

fn stray_indents(sample: Sample, rows: [Line]) -> List<Problem> {
  indexes(sample.across.size)
    .filter(column => sample.across.has_tier(column))
    .filter_map(column => {
      strays = rows.filter_map(row => {
        at = Position { row: row.at, column }
        (tier, is_stray) = place(sample, at)
        heading = row.path[sample.across.tiers.find(tier) else panic("it's one of them")]
        if sample.text(at) != "" and is_stray and not is_marked(heading, sample.down) {
          row.at
        } else {
          none
        }
      })

      if strays.is_empty() { none } else { Problem.stray_indent(column, strays) }
    })
}

fn empty_panels(sample: Sample, rows: [Line]) -> List<Problem> {
  sample.across.tiers.filter(tier => tier.holds_panels).filter_map(tier => {
    empty = headings_of(rows, sample.across.tiers, :row).filter(panel => {
      panel.tier == tier.name
        and not rows.any(row => panel.first <= row.at <= panel.last and has_figures(sample, row.at))
    })

    if empty.is_empty() {
      none
    } else {
      Problem.empty_panel(tier.at, empty.map(panel => panel.first))
    }
  })
}

fn number(sample: Sample, at: Position) -> Int? {
  if sample.figures.zeros.has(sample.text(at)) { 0 } else { hundredths(sample.text(at)) }
}

fn verdict(sample: Sample, total: Position, rows: [Size], columns: [Size]) -> Verdict {
  parts = rows
    .flat_map(row => columns.map(column => Position { row, column }))
    .filter(at => sample.text(at) != "")
  unknown = (parts + [total]).filter(at => number(sample, at) is none)
  if unknown.first_where(at => not sample.figures.withheld.has(sample.text(at))) is some(at) {
    return :not_a_number(at)
  }

  if unknown.has(total) { return :withheld(total) }
  if unknown.first() is some(at) { return :withheld(at) }
  sum = parts.sum(at => number(sample, at) else panic("it's a number"))
  gap = (sum - (number(sample, total) else panic("it's a number"))).abs()
  if gap == 0 { return :agrees }
  places = parts.map(at => places_in(sample.text(at))).max() else 0
  shown = decimal.text(sum / 10.pow(2 - places), places)
  step = hundredths(sample.figures.rounded_to) else panic("it's a number")
  is_near = parts.size >= 2 and 2 * gap <= step * (parts.size + 1)
  if is_near { :within_rounding(shown) } else { :differs(shown) }
}
