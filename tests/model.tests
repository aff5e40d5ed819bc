// Compares the package with a slow, plain model on random grids. The model shares no code with it:
// it fills headings in line by line, and asks of each pair of lines whether one covers the other.
// The model reads what each cell means, and the package gets one of many ways to write that.
import decimal
import random
import unstack {
  Direction, Figures, Fixed, Heading, Indent, Layout, Mark, Position, Problem, Problems, Table,
  Tier, Verdict,
}
import ./helpers { covers, shown }

// There are few labels, so that they often repeat. T, S, G and N mark subtotals, in either case,
// and with or without a footnote.
const labels: List<Text> = [
  "", "", "", "", "", "", "", "", "", "", "a", "a", "a", "a", "A", "b é", "b é", "b é", "c",
  "T", "t", "S", "s", "G", "a N", "b é n",
  "T*", "S ¹²", "G†", "a N‡", "a*", "†",
]

// A layout may list "dó" and "(c c)" as continuations. The last of these only looks like one.
const dittos: List<Text> = ["dó", "dó", "dó", "Dó", "(c c)", "(C c)", "(c"]

const marks: List<Mark> = [:group("T"), :section(" s"), :grand("G"), :named("*  N")]
const values: List<Text> = ["", "", "", "0", "0", "1", "1", "2", "-1", "0.5", "1.0", "-0.25"]

// A layout may say that "-" is zero, and that "x" is withheld.
const rare_values: List<Text> = ["-", "-", "x", "x", "1000", "n/a"]

// The rows of a grid, or its columns. The tiers are written along some of these lines.
data Side { size: Size, tiers: List<Tier>, notes: List<Size>, marks: List<Mark> }

fn Side.has_tier(self, line: Size) -> Bool { @tiers.any(tier => tier.at == line) }

fn Side.is_note(self, line: Size) -> Bool {
  is_title = not @has_tier(line) and @tiers.any(tier => tier.at > line)
  is_title or @notes.has(line)
}

data Sample {
  grid: List<List<Text>>,
  down: Side,
  across: Side,
  prefixes: List<Text>,
  figures: Figures,
  // These are for the cells in columns whose tiers give an indent.
  indents: Map<Position, Size> = Map(),
  continuations: List<Text> = [],
}

fn pick(edit rng: random.Rng, choices: [Text]) -> Text { choices[rng.below(choices.size)] }

fn indexes(count: Size) -> List<Size> { List.filled_by(count, at => Size(at)) }

fn random_side(edit rng: random.Rng, names: [Str]) -> Side {
  // The tiers come in any order, with up to two lines of titles among them.
  depth = rng.below(4)
  var top = indexes(depth + max(rng.below(5) - 2, 0))
  rng.shuffle(edit top)
  tiers = List.filled_by(depth, tier => Tier {
    name: names[tier],
    at: top[tier],
    may_start_late: rng.below(4) == 0,
  })

  // Some sides are short and have no marks, or no grid would be free of problems.
  if rng.below(5) == 0 {
    return Side { size: top.size + 2, tiers, notes: [], marks: [] }
  }

  size = top.size + 1 + rng.below(10)
  var side = Side { size, tiers, notes: [], marks: marks.filter(_ => rng.below(3) > 0) }
  if rng.below(3) == 0 { side.marks.push(:unlabeled) }
  for at in 0..size {
    if side.has_tier(at) { continue }
    first = rng.below(size)
    match rng.below(20) {
      0 => side.notes.push(at)
      1 => side.marks.push(:fixed(Fixed { at, first, last: first + rng.below(size - first) }))
      else => {}
    }
  }

  side
}

fn random_sample(edit rng: random.Rng) -> Sample {
  down = random_side(edit rng, ["p", "q", "r"])
  across = random_side(edit rng, ["x", "y", "z"])
  var grid = List.filled(down.size, List.filled(across.size, Text("")))
  blank_columns = indexes(across.size).filter(_ => rng.below(12) == 0)
  for row, edit texts in grid {
    // Some rows are blank but for a footnote, and some of those have a cell or two as well.
    is_sparse = rng.below(5) == 0
    for column, edit text in texts {
      if blank_columns.has(column) or (is_sparse and rng.below(12) > 0) { continue }
      is_heading = down.has_tier(row) or across.has_tier(column)
      choices = if is_heading { labels } else if rng.below(12) == 0 { rare_values } else { values }
      text = pick(edit rng, choices)
    }

    if is_sparse and rng.below(2) == 0 { texts[rng.below(texts.size)] = "* f" }
    if rng.below(10) == 0 { texts[rng.below(min(texts.size, 3))] = "Source: s" }
  }

  prefixes: List<Text> = if rng.below(4) == 0 { [] } else { ["Source:", "*"] }
  figures = Figures {
    decimal_mark: if rng.below(2) == 0 { :point } else { :comma },
    symbols: if rng.below(2) == 0 { [] } else { ["£"] },
    zeros: if rng.below(4) == 0 { [] } else { ["-"] },
    withheld: if rng.below(4) == 0 { [] } else { ["x"] },
    rounded_to: pick(edit rng, ["0", "0", "0.1", "0.5", "1"]),
  }

  Sample { grid, down, across, prefixes, figures }
}

// Moves the tiers of row headings into each other's columns, and indents what's written there.
fn shared_sample(edit rng: random.Rng) -> Sample {
  var sample = random_sample(edit rng)
  while sample.across.tiers.is_empty() { sample = random_sample(edit rng) }
  before = sample.across.tiers.map(tier => tier.at)
  homes = before.first_items(1 + rng.below(2))
  for edit tier in sample.across.tiers { tier.at = homes[rng.below(homes.size)] }

  // A column that lost its tier may now be data, so it's given values in place of its labels.
  for column in before.filter(at => not sample.across.has_tier(at)) {
    for row, edit texts in sample.grid {
      if not sample.down.has_tier(row) { texts[column] = pick(edit rng, values) }
    }
  }

  for column in homes.filter(at => sample.across.has_tier(at)) {
    count = sample.across.tiers.count(tier => tier.at == column)
    has_panels = count > 1 and rng.below(2) == 0
    gives_indents = count - Int(has_panels) > 1 or rng.below(2) == 0
    var is_first = true, least = rng.below(2)
    for edit tier in sample.across.tiers {
      if tier.at != column { continue }
      tier.holds_panels = has_panels and is_first
      is_first = false
      if tier.holds_panels or not gives_indents { continue }
      most = least + rng.below(2)
      tier.indent = if most == least { Indent.exactly(least) } else { :between(least, most) }
      least = most + 1 + rng.below(2)
    }

    for row, edit texts in sample.grid {
      if gives_indents {
        sample.indents[Position { row, column }] = rng.below(least + 1)
      }

      if sample.down.has_tier(row) or rng.below(4) > 0 { continue }

      // A row with just a heading, or with that and notes.
      for at, edit text in texts {
        if not sample.across.has_tier(at) and not sample.across.is_note(at) { text = "" }
      }

      texts[column] = pick(edit rng, labels)
    }
  }

  sample
}

// Lists some continuations, and writes them over half of the headings, often after an earlier one.
fn continued_sample(edit rng: random.Rng) -> Sample {
  var sample = if rng.below(2) == 0 { random_sample(edit rng) } else { shared_sample(edit rng) }
  choices: List<Text> = ["Dó", "(c c)", "", "*"]
  sample.continuations = choices.filter(_ => rng.below(4) > 0)
  for row in 0..sample.down.size {
    for column in 0..sample.across.size {
      heads_column = sample.down.has_tier(row)
      if not heads_column and not sample.across.has_tier(column) { continue }
      if sample.grid[row][column] == "" or rng.below(2) == 0 { continue }
      earlier = if heads_column {
        copy sample.grid[row][..column]
      } else {
        sample.grid[..row].map(texts => texts[column])
      }

      last = Text(earlier.last_where(text => text != "" and not dittos.has(text)) else "")
      start = pick(edit rng, ["", "", last, "{last} ", "{last} ", "a "])
      sample.grid[row][column] = (start + pick(edit rng, dittos)).trim()
    }
  }

  sample
}

// Has a column of panels in which many rows repeat an earlier cell, with a continuation after it.
fn paged_sample(edit rng: random.Rng) -> Sample {
  var sample = shared_sample(edit rng)
  while not sample.across.tiers.any(tier => tier.holds_panels) { sample = shared_sample(edit rng) }
  sample.continuations = ["Dó", "(c c)"]
  for column in sample.across.tiers.filter(tier => tier.holds_panels).map(tier => tier.at) {
    for row in 1..sample.down.size {
      if sample.down.has_tier(row) or rng.below(2) == 0 { continue }
      earlier = Position { row: max(row - 1 - rng.below(3), 0), column }
      sample.grid[row][column] = "{sample.text(earlier)} {pick(edit rng, dittos)}".trim()
      if sample.indents.get(earlier) is some(indent) and rng.below(4) > 0 {
        sample.indents[Position { row, column }] = indent
      }

      for at, edit text in sample.grid[row] {
        if not sample.across.has_tier(at) { text = "" }
      }
    }
  }

  sample
}

// Has three or four tiers of row headings with few labels, so that sections often stand under
// marks, and share some of their headings.
fn sectioned_sample(edit rng: random.Rng) -> Sample {
  depth = 3 + rng.below(2)
  grid = List.filled_by(10 + rng.below(15), _ => {
    List.filled_by(depth + 1, at => {
      if at == depth { return pick(edit rng, values) }
      if at < depth - 2 and rng.below(4 - at) > 0 { return Text("") }
      if at == 0 {
        return pick(edit rng, ["a", "a", "c", "T", "t", "T", "S", "a N"])
      }

      if rng.below(20) == 0 { return pick(edit rng, labels) }
      pick(edit rng, ["", "a", "a", "A", "c", if at == depth - 1 { "b é" } else { "S" }])
    })
  })

  tiers = List.filled_by(depth, at => Tier { name: "tier {at}", at })
  Sample {
    grid,
    down: Side { size: grid.size, tiers: [], notes: [], marks },
    across: Side { size: depth + 1, tiers, notes: [], marks: [] },
    prefixes: [],
    figures: Figures {},
  }
}

fn Sample.layout(self) -> Layout {
  Layout {
    heading_rows: @down.tiers,
    heading_columns: @across.tiers,
    subtotal_rows: @down.marks,
    subtotal_columns: @across.marks,
    note_rows: @down.notes,
    note_columns: @across.notes,
    note_prefixes: @prefixes,
    continuations: @continuations,
    figures: @figures,
  }
}

// Writes a number in the layout's notation, and leaves other text alone.
fn printed(text: Str, figures: Figures) -> Text {
  if hundredths(text) is none { return text }
  digits = if figures.decimal_mark is :point {
    text.replace("1000", "1,000")
  } else {
    text.replace(".", ",").replace("1000", "1.000")
  }

  symbol = figures.symbols.first() else return digits
  if digits.strip_prefix("-") is some(rest) { "({symbol}{rest})" } else { "{symbol}{digits}" }
}

// Returns the grid as a person might have typed it.
fn Sample.written(self, edit rng: random.Rng) -> List<List<Text>> {
  var rows = copy @grid
  for row, edit texts in rows {
    // Rows after the first leave off their trailing blanks.
    if row > 0 {
      texts.truncate((texts.find_last_where(text => text != "") else -1) + 1)
    }

    for column, edit text in texts {
      spelled = if labels.has(text) or dittos.any(ditto => text.ends_with(ditto)) {
        gap = pick(edit rng, [" ", "  ", "\r\n", "\u{a0}"])
        text
          .replace(" ", gap)
          .replace("é", pick(edit rng, ["é", "e\u{301}"]))
          .replace("ó", pick(edit rng, ["ó", "o\u{301}"]))
      } else {
        printed(text, @figures)
      }

      margins: List<Text> = ["", "", "", " ", "\t", "\u{a0}", "\u{feff}", "\u{200b} "]
      before = if @indents.get(Position { row, column }) is some(indent) {
        spaces: List<Text> = [" ", " ", "\t", "\u{a0}", "\u{feff} ", " \u{200b}"]
        List.filled_by(indent, _ => pick(edit rng, spaces)).join("")
      } else {
        pick(edit rng, margins)
      }

      text = before + spelled + pick(edit rng, margins)
    }
  }

  rows
}

// Returns the rows, with the footnotes among their notes.
fn Sample.with_footnotes(self) -> Side {
  footnotes = indexes(@down.size).filter(row => {
    filled = indexes(@across.size).filter(at => @grid[row][at] != "")
    if @down.has_tier(row) { return false }
    if filled.first_where(column => not @across.is_note(column)) is some(first) {
      if @prefixes.has("Source:") and @grid[row][first].starts_with("Source:") { return true }
    }

    indexes(filled.size).any(start => {
      @prefixes.any(prefix => @grid[row][filled[start]].starts_with(prefix))
        and filled[..start].all(column => @across.is_note(column))
        and filled[start + 1..].all(column => @across.is_note(column) or @across.has_tier(column))
    })
  })

  Side { ..@down, notes: @down.notes + footnotes }
}

fn Sample.has_figures(self, row: Size) -> Bool {
  not @with_footnotes().is_note(row) and indexes(@across.size).any(column => {
    @grid[row][column] != "" and not @across.has_tier(column) and not @across.is_note(column)
  })
}

fn indents_of(tier: Tier) -> List<Size> {
  match tier.indent {
    some(:exactly(only)) => [only]
    some(:between(least, most)) => indexes(most + 1).filter(indent => indent >= least)
    none => []
  }
}

// Returns the tier of a cell in a column of row headings, and whether its indent is a stray.
fn Sample.place(self, at: Position) -> (Tier, Bool) {
  outermost = @across.tiers.filter(tier => tier.at == at.column)[0]
  if outermost.holds_panels and not @has_figures(at.row) and not @resumes(at, outermost) {
    return (outermost, false)
  }

  @place_with_figures(at)
}

// Whether a cell with no figures repeats a heading under the panels, with a continuation after it.
fn Sample.resumes(self, at: Position, panels: Tier) -> Bool {
  if @continuations.is_empty() { return false }
  down = @with_footnotes()
  var last = Map.of(@across.tiers, tier => (tier.name, Text("")))
  for row in 0..=at.row {
    cell = Position { row, column: at.column }
    text = @text(cell)
    if text == "" or down.is_note(row) or down.has_tier(row) { continue }
    inner = @place_with_figures(cell).0.name
    rest = text.strip_prefix(last[inner]) else ""
    resumes = last[inner] != ""
      and @continuations.any(listed => listed != "" and is_alike(rest.trim(), listed))
      and not carries_on(text, last[panels.name], @continuations)
    if row == at.row { return resumes }
    own = if resumes or @has_figures(row) { inner } else { panels.name }
    if not carries_on(text, last[own], @continuations) { last[own] = text }
  }

  false
}

fn Sample.place_with_figures(self, at: Position) -> (Tier, Bool) {
  others = @across.tiers.filter(tier => tier.at == at.column and not tier.holds_panels)
  indent = @indents.get(at) else return (others[0], false)
  if others.first_where(tier => indents_of(tier).has(indent)) is some(tier) { return (tier, false) }
  (others.last_where(tier => indents_of(tier).all(own => own < indent)) else others[0], true)
}

fn Sample.row_label(self, row: Size, tier: Tier) -> Text {
  if @place(Position { row, column: tier.at }).0 == tier { @grid[row][tier.at] } else { "" }
}

// A line that isn't a tier, a note or a spacer, with its heading in each tier.
data Line { at: Size, path: List<Text> }

// Tries every place to cut a cell into the heading, or nothing, and then a continuation.
fn carries_on(text: Str, heading: Str, continuations: [Text]) -> Bool {
  heading != "" and indexes(text.size).any(cut => {
    (before, after) = (text.bytes[..cut], text.bytes[cut..])
    (before.is_empty() or before.trim_end() == heading.bytes)
      and continuations.any(listed => after.equals_no_case_ascii(listed))
  })
}

// Copies the line before, until a tier says something new. From there on, nothing is copied.
fn lines_of(
  grid: [List<Text>],
  side: Side,
  across: Side,
  continuations: [Text],
  label: fn(Size, Tier) -> Text,
) -> List<Line> {
  var lines = List<Line>(), path = List.filled(across.tiers.size, Text(""))
  for at in 0..side.size {
    is_spacer = indexes(across.size).all(other => grid[at][other] == "" or across.is_note(other))
    if is_spacer or side.is_note(at) or side.has_tier(at) { continue }
    var is_new = false
    for depth, tier in across.tiers {
      var text = label(at, tier)
      if lines.last_where(line => line.path[depth] != "") is some(last) {
        if carries_on(text, last.path[depth], continuations) { text = last.path[depth] }
      }

      if text != "" and text != path[depth] { is_new = true }
      if is_new { path[depth] = text }
    }

    lines.push(Line { at, path })
  }

  lines
}

// Whether every line from one to the other has the same outermost headings.
fn are_together(lines: [Line], a: Size, b: Size, tier_count: Size) -> Bool {
  lines[min(a, b)..=max(a, b)].all(line => line.path[..tier_count] == lines[a].path[..tier_count])
}

fn headings_of(lines: [Line], tiers: [Tier], direction: Direction) -> List<Heading> {
  var headings = List<Heading>()
  for depth, tier in tiers {
    for at, line in lines {
      reached = indexes(lines.size).filter(other => are_together(lines, at, other, depth + 1))
      if line.path[depth] == "" or reached[0] != at { continue }
      (row, column) = if direction is :row { (line.at, tier.at) } else { (tier.at, line.at) }
      headings.push(Heading {
        tier: tier.name,
        text: line.path[depth],
        at: Position { row, column },
        first: line.at,
        last: lines[reached[reached.size - 1]].at,
      })
    }
  }

  headings
}

fn is_alike(a: Str, b: Str) -> Bool { a.equals_no_case_ascii(b) }

// None of the model's marks ends in a footnote, so it can always be left off.
fn bare(text: Str) -> Text {
  Text(text.trim_suffix("*").trim_suffix(" ¹²").trim_suffix("†").trim_suffix("‡"))
}

fn mark_of(heading: Str, side: Side) -> Mark? {
  text = bare(heading)
  side.marks.first_where(mark => match mark {
    :group(label) | :section(label) | :grand(label) => is_alike(text, label.trim())
    :named(_) => text.lower_ascii().ends_with(" n")
    :unlabeled | :fixed(_) => false
  })
}

fn is_marked(text: Str, side: Side) -> Bool { mark_of(text, side) is not none }

fn fixed_mark(line: Line, side: Side) -> Mark? {
  side.marks.first_where(mark => mark is :fixed(fixed) and fixed.at == line.at)
}

// The tier whose mark says where a line's subtotal looks.
fn top_mark(line: Line, side: Side) -> Int? {
  line.path.find_last_where(text => mark_of(text, side) is some(:grand(_)))
    else line.path.find_where(text => is_marked(text, side))
}

fn is_in_section(lines: [Line], total: Size, other: Size, tier: Size, side: Side) -> Bool {
  var start = total
  while start > 0 and are_together(lines, start - 1, total, tier + 1) { start -= 1 }
  other < start
    and are_together(lines, other, total, tier)
    and not lines[other..start].any(line => is_marked(line.path[tier], side))
}

// Returns none if the line isn't a subtotal, and otherwise whether it takes in the other line.
fn takes_in(lines: [Line], total: Size, other: Size, side: Side) -> Bool? {
  if fixed_mark(lines[total], side) is some(:fixed(fixed)) {
    return fixed.first <= lines[other].at <= fixed.last
  }

  path = lines[total].path
  if top_mark(lines[total], side) is some(top) {
    for tier in top..path.size {
      starts_later = indexes(total).any(at => {
        are_together(lines, at, total, tier) and not are_together(lines, at, total, tier + 1)
      })

      is_repeat = tier > top
        and is_alike(path[tier], path[tier - 1])
        and not (starts_later and mark_of(path[tier], side) is some(:section(_)))
      if is_repeat and is_marked(path[tier - 1], side) { continue }
      theirs = lines[other].path[tier]
      fits = match mark_of(path[tier], side) {
        none => path[tier] == "" or is_alike(theirs, path[tier])
        some(:section(_)) if tier == top => is_in_section(lines, total, other, tier, side)
        some(:section(_)) => {
          inside = indexes(lines.size).filter(at => is_in_section(lines, total, at, tier, side))
          listed = indexes(lines.size).filter(at => {
            are_together(lines, total, at, top + 1)
              and is_alike(lines[at].path[tier..].join("|"), lines[other].path[tier..].join("|"))
          })

          theirs != ""
            and inside.any(at => is_alike(lines[at].path[tier], theirs))
            and (listed.is_empty() or listed.any(at => inside.has(at)))
        }
        some(:named(_)) => is_alike(bare(path[tier]), "{theirs} N")
        some(_) => true
      }

      if not fits { return false }
    }

    if mark_of(path[top], side) is some(:group(_)) {
      return indexes(top)
        .all(tier => path[tier] == "" or are_together(lines, total, other, tier + 1))
    }

    return bare(path[top]) == "G" or are_together(lines, total, other, top)
  }

  count = 1 + try path.find_last_where(text => text != "")
  has_children = indexes(lines.size).any(at => {
    are_together(lines, total, at, count)
      and lines[at].path[count..].any(text => text != "")
      and fixed_mark(lines[at], side) is none
      and top_mark(lines[at], side) is none
  })

  if side.marks.has(:unlabeled) and has_children {
    are_together(lines, total, other, count)
  } else {
    none
  }
}

fn is_total(lines: [Line], at: Size, side: Side) -> Bool {
  takes_in(lines, at, at, side) is not none
}

fn covered(lines: [Line], total: Size, side: Side) -> List<Size> {
  if not is_total(lines, total, side) { return [lines[total].at] }
  indexes(lines.size)
    .filter(at => not is_total(lines, at, side) and takes_in(lines, total, at, side) == true)
    .map(at => lines[at].at)
}

// A mark that's overridden wherever it matches has found nothing.
fn unused_marks(lines: [Line], side: Side) -> List<Mark> {
  var used = List<Mark>()
  for at, line in lines {
    if fixed_mark(line, side) is some(mark) {
      used.push(mark)
    } else if top_mark(line, side) is some(top) {
      used.extend(line.path[top..].filter_map(text => mark_of(text, side)))
    } else if is_total(lines, at, side) {
      used.push(:unlabeled)
    }
  }

  side.marks.filter(mark => not used.has(mark))
}

// Asks of each pair of lines with records whether the later has a heading that the other lacks.
fn missing_headings(
  lines: [Line],
  with_records: [Size],
  tiers: [Tier],
  direction: Direction,
) -> List<Problem> {
  var problems = List<Problem>()
  used = indexes(lines.size).filter(at => with_records.has(lines[at].at))
  for depth, tier in tiers {
    lacking = used.filter(at => {
      lines[at].path[depth] == ""
        and lines[at].path[depth + 1..].any(text => text != "")
        and used.any(later => {
          later > at and are_together(lines, at, later, depth) and lines[later].path[depth] != ""
        })
    })

    if tier.may_start_late or lacking.is_empty() { continue }
    problems.push(:missing_heading(tier.name, direction, lacking.map(at => lines[at].at)))
  }

  problems
}

fn Sample.stray_indents(self, rows: [Line]) -> List<Problem> {
  indexes(@across.size).filter(column => @across.has_tier(column)).filter_map(column => {
    strays = rows.filter_map(row => {
      at = Position { row: row.at, column }
      (tier, is_stray) = @place(at)
      heading = row.path[@across.tiers.find(tier) else panic("it's one of them")]
      if @text(at) != "" and is_stray and not is_marked(heading, @down) { row.at } else { none }
    })

    if strays.is_empty() { none } else { Problem.stray_indent(column, strays) }
  })
}

fn Sample.empty_panels(self, rows: [Line]) -> List<Problem> {
  @across.tiers.filter(tier => tier.holds_panels).filter_map(tier => {
    empty = headings_of(rows, @across.tiers, :row).filter(panel => {
      panel.tier == tier.name
        and not rows.any(row => panel.first <= row.at <= panel.last and @has_figures(row.at))
    })

    if empty.is_empty() {
      none
    } else {
      Problem.empty_panel(tier.at, empty.map(panel => panel.first))
    }
  })
}

fn places_in(text: Str) -> Int { text.cut('.').1?.size else 0 }

fn hundredths(text: Str) -> Int? {
  (try text.replace(".", "").to_int()) * 10.pow(2 - places_in(text))
}

fn Sample.text(self, at: Position) -> Str { @grid[at.row][at.column] }

fn Sample.number(self, at: Position) -> Int? {
  if @figures.zeros.has(@text(at)) { 0 } else { hundredths(@text(at)) }
}

fn Sample.verdict(self, total: Position, rows: [Size], columns: [Size]) -> Verdict {
  parts = rows
    .flat_map(row => columns.map(column => Position { row, column }))
    .filter(at => @text(at) != "")
  unknown = (parts + [total]).filter(at => @number(at) is none)
  if unknown.first_where(at => not @figures.withheld.has(@text(at))) is some(at) {
    return :not_a_number(at)
  }

  if unknown.has(total) { return :withheld(total) }
  if unknown.first() is some(at) { return :withheld(at) }
  sum = parts.sum(at => @number(at) else panic("it's a number"))
  gap = (sum - (@number(total) else panic("it's a number"))).abs()
  if gap == 0 { return :agrees }
  places = parts.map(at => places_in(@text(at))).max() else 0
  shown = decimal.text(sum / 10.pow(2 - places), places)
  step = hundredths(@figures.rounded_to) else panic("it's a number")
  is_near = parts.size >= 2 and 2 * gap <= step * (parts.size + 1)
  if is_near { :within_rounding(shown) } else { :differs(shown) }
}

fn expect_as_modeled(sample: Sample, found: Table) {
  (grid, down, across) = (sample.grid, sample.with_footnotes(), sample.across)
  turned = List.filled_by(across.size, column => grid.map(row => row[column]))
  rows =
    lines_of(grid, down, across, sample.continuations, (row, tier) => sample.row_label(row, tier))
  columns =
    lines_of(turned, across, down, sample.continuations, (column, tier) => grid[tier.at][column])
  expect found.row_headings.map(each => each.value) == headings_of(rows, across.tiers, :row)
  expect found.column_headings.map(each => each.value) == headings_of(columns, down.tiers, :column)

  var records = List<(Position, Text, List<Text>)>()
  var subtotals = List<(Position, List<Size>, List<Size>, Verdict)>()
  for r, row in rows {
    for c, column in columns {
      at = Position { row: row.at, column: column.at }
      text = grid[row.at][column.at]
      if text == "" { continue }
      if is_total(rows, r, down) or is_total(columns, c, across) {
        (in_rows, in_columns) = (covered(rows, r, down), covered(columns, c, across))
        subtotals.push((at, in_rows, in_columns, sample.verdict(at, in_rows, in_columns)))
      } else {
        records.push((at, printed(text, sample.figures), row.path + column.path))
      }
    }
  }

  tiers = across.tiers + down.tiers
  expect records == found.records.map(record => {
    (record.at, record.value, tiers.map(tier => Text(record.heading(tier.name) else "")))
  })

  expect subtotals == found.subtotals.map(total => {
    (total.cell.at, total.rows.value, total.columns.value, total.verdict)
  })

  var problems = unused_marks(rows, down).map(mark => Problem.unused_mark(:row, mark))
    + unused_marks(columns, across).map(mark => Problem.unused_mark(:column, mark))
    + sample.stray_indents(rows)
    + sample.empty_panels(rows)
    + missing_headings(rows, records.map(record => record.0.row), across.tiers, :row)
    + missing_headings(columns, records.map(record => record.0.column), down.tiers, :column)
  for (at, _, path) in records {
    same = records.filter(record => record.2 == path).map(record => record.0)
    if same.size > 1 and same[0] == at { problems.push(:ambiguous(same)) }
  }

  for (at, _, _, verdict) in subtotals {
    if verdict is :differs(sum) { problems.push(:wrong_subtotal(at, sum)) }
    if verdict is :not_a_number(cell) { problems.push(:unchecked_subtotal(at, cell)) }
  }

  expect found.problems == problems
}

// These look only at the answer, and not at the model's lines.
fn expect_no_harm(sample: Sample, found: Table) {
  (grid, down, across) = (sample.grid, sample.with_footnotes(), sample.across)
  listed = found.records.map(record => record.at)
    + found.subtotals.map(total => total.cell.at)
    + (found.heading_cells + found.notes).map(cell => cell.at)
  for row, texts in grid {
    for column, text in texts {
      at = Position { row, column }
      expect listed.count(other => other == at) == Int(text != "")
      is_note = down.is_note(row) or across.is_note(column)
      expect found.notes.any(cell => cell.at == at) == (text != "" and is_note)
    }
  }

  // Headings in different tiers are nested or apart, and those in one tier are apart.
  for headings in [found.row_headings, found.column_headings] {
    for at, child in headings {
      // A heading has its cell's text, unless that carries on the one before it in its tier.
      written = sample.text(child.at)
      before = headings[..at].last_where(other => other.tier == child.tier)?.text else ""
      expect child.text
        == if carries_on(written, before, sample.continuations) { before } else { written }
      for outer in headings[..at] {
        expect outer.at != child.at
        is_inside = outer.first <= child.first and child.last <= outer.last
        is_apart = outer.last < child.first or child.last < outer.first
        expect is_apart or (is_inside and outer.tier != child.tier)
      }
    }
  }
}

fn expect_read_rightly(sample: Sample, edit rng: random.Rng) {
  (cells, layout) = (sample.written(edit rng), sample.layout())
  found = unstack.inspect(cells, layout)
  expect_as_modeled(sample, found)
  expect_no_harm(sample, found)
  for cell in found.heading_cells + found.notes {
    expect cell.text == cells[cell.at.row][cell.at.column]
  }

  if found.problems.is_empty() {
    expect unstack.read(cells, layout) == found
  } else {
    expect unstack.read(cells, layout) fails Problems { all } and all == found.problems
  }
}

test "random grids are read as the model reads them" (seed: u64) {
  var rng = random.new(seed)
  for _ in 0..10 { expect_read_rightly(random_sample(edit rng), edit rng) }
}

test "random grids with indents and panels are read as the model reads them" (seed: u64) {
  var rng = random.new(seed)
  for _ in 0..5 { expect_read_rightly(shared_sample(edit rng), edit rng) }
}

test "random grids with continuations are read as the model reads them" (seed: u64) {
  var rng = random.new(seed)
  for _ in 0..5 { expect_read_rightly(continued_sample(edit rng), edit rng) }
}

test "random page breaks under panels are read as the model reads them" (seed: u64) {
  var rng = random.new(seed)
  for _ in 0..2 { expect_read_rightly(paged_sample(edit rng), edit rng) }
  expect_same_apart(paged_sample(edit rng), edit rng)
}

test "random sections under marks are read as the model reads them" (seed: u64) {
  var rng = random.new(seed)
  expect_read_rightly(sectioned_sample(edit rng), edit rng)
}

// Reads the grid with two blank columns after each of its own. If it's split, each tier of row
// headings gets one of those three to itself, so the other cells are in the same places either way.
fn Sample.read_widened(self, cells: [List<Text>], is_split: Bool) -> Table {
  var tiers = copy @across.tiers
  for depth, edit tier in tiers {
    plain = Tier { name: tier.name, at: 3 * tier.at + depth, may_start_late: tier.may_start_late }
    tier = if is_split { plain } else { Tier { ..tier, at: 3 * tier.at } }
  }

  var wide = List.filled(cells.size, List.filled(3 * @across.size, Text("")))
  for row, texts in cells {
    for column, text in texts {
      owner = if @across.has_tier(column) { @place(Position { row, column }).0.name } else { "" }
      wide[row][tiers.first_where(tier => tier.name == owner)?.at else (3 * column)] = text
    }
  }

  unstack.inspect(wide, Layout {
    ..@layout(),
    heading_columns: tiers,
    note_columns: @across.notes.map(column => Size(3 * column)),
    subtotal_columns: @across.marks.map(mark => {
      :fixed(Fixed { at, first, last }) = mark else return mark
      :fixed(Fixed { at: 3 * at, first: 3 * first, last: 3 * last })
    }),
  })
}

test "a shared column reads as it would with each tier in its own" (seed: u64) {
  var rng = random.new(seed)
  for _ in 0..5 { expect_same_apart(shared_sample(edit rng), edit rng) }
  for _ in 0..2 { expect_same_apart(continued_sample(edit rng), edit rng) }
}

fn expect_same_apart(sample: Sample, edit rng: random.Rng) {
  cells = sample.written(edit rng)
  (together, apart) = (sample.read_widened(cells, false), sample.read_widened(cells, true))
  expect without_places(together) == without_places(apart)
  expect together.problems.filter(each => each is not :stray_indent(_, _) | :empty_panel(_, _))
    == apart.problems
}

// All that a table says, but for its problems and the columns where its text is written.
fn without_places(found: Table) -> List<Text> {
  shown(found.records)
    + shown(found.subtotals.map(total => total.cell))
    + covers(found)
    + found.subtotals.map(total => "{total.verdict}")
    + (found.row_headings + found.column_headings).map(heading => {
      "{heading.tier} {heading.text} {heading.first} {heading.last}"
    })
    + found.heading_cells.map(cell => "heading {cell.at.row} {cell.text}")
    + found.notes.map(cell => "note {cell.at.row} {cell.text}")
}

// Otherwise a change to the generator could leave the model with nothing to compare.
test "random grids have every kind of verdict and problem, and some have no problem" {
  var rng = random.new(1), seen = Set<Text>()
  for _ in 0..300 {
    sample = random_sample(edit rng)
    found = unstack.inspect(sample.written(edit rng), sample.layout())
    if found.problems.is_empty() and not found.records.is_empty() { seen.add("no problem") }
    for total in found.subtotals { seen.add("{total.verdict}".cut('(').0) }
    for problem in found.problems {
      if problem is :ambiguous(_) { seen.add("ambiguous") }
      if problem is :unused_mark(_, _) { seen.add("unused_mark") }
      if problem is :missing_heading(_, _, _) { seen.add("missing_heading") }
    }
  }

  expect seen.keys().sorted() == [
    "agrees", "ambiguous", "differs", "missing_heading", "no problem", "not_a_number",
    "unused_mark", "withheld", "within_rounding",
  ]
}

test "random shared columns have strays, empty panels and three tiers, and some have no problem" {
  var rng = random.new(1), seen = Set<Text>()
  for _ in 0..300 {
    sample = shared_sample(edit rng)
    found = unstack.inspect(sample.written(edit rng), sample.layout())
    if found.problems.is_empty() and not found.records.is_empty() { seen.add("no problem") }
    for problem in found.problems {
      if problem is :stray_indent(_, _) { seen.add("stray_indent") }
      if problem is :empty_panel(_, _) { seen.add("empty_panel") }
    }

    for record in found.records {
      columns = record.headings.map(heading => heading.at.column)
      if columns.count(column => column == sample.across.tiers[0].at) == 3 {
        seen.add("three tiers")
      }
    }
  }

  expect seen.keys().sorted() == ["empty_panel", "no problem", "stray_indent", "three tiers"]
}

test "random continuations are carried on, stand under new parents, and have no heading before them" {
  var rng = random.new(1), seen = Set<Text>()
  for _ in 0..100 {
    sample = continued_sample(edit rng)
    if not sample.continuations.has("Dó") { continue }
    found = unstack.inspect(sample.written(edit rng), sample.layout())
    for heading in found.row_headings {
      if heading.text == "dó" { seen.add("no heading before") }
      if heading.text != sample.text(heading.at) { seen.add("new parent") }
      for row in heading.first + 1..=heading.last {
        text = sample.text(Position { row, column: heading.at.column })
        if text == "{heading.text} dó" { seen.add("carried on") }
      }
    }
  }

  expect seen.keys().sorted() == ["carried on", "new parent", "no heading before"]
}
