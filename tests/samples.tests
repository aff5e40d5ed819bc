// Makes random grids and their layouts. A sample says what each cell means, which is what the model
// reads, and the package gets one of many ways to write that.
import random
import unstack { Figures, Fixed, Indent, Layout, Mark, Position, Tier }

// There are few headings, so that they often repeat. T, S, G and N mark subtotals, in either case,
// and with or without a footnote.
const heading_texts: List<Text> = [
  "", "", "", "", "", "", "", "", "", "", "a", "a", "a", "a", "A", "b é", "b é", "b é", "c",
  "T", "t", "S", "s", "G", "a N", "b é n",
  "T*", "S ¹²", "G†", "a N‡", "a*", "†",
]

// A layout may list "dó" and "(c c)" as continuations. The last of these only looks like one.
const dittos: List<Text> = ["dó", "dó", "dó", "Dó", "(c c)", "(C c)", "(c"]

const marks: List<Mark> = [:group("T"), :section(" s"), :grand("G"), :named("*  N")]
const values: List<Text> = ["", "", "", "0", "0", "1", "1", "2", "-1", "0.5", "1.0", "-0.25"]

// A layout may say that "-" is zero, and that "x" is withheld.
const rare_values: List<Text> = ["-", "-", "x", "x", "1000", "n/a"]

// The rows of a grid, or its columns. The tiers are written along some of these lines.
pub data Axis { size: Size, tiers: List<Tier>, notes: List<Size>, marks: List<Mark> }

pub fn Axis.has_tier(self, line: Size) -> Bool { @tiers.any(tier => tier.at == line) }

pub fn Axis.is_note(self, line: Size) -> Bool {
  is_title = not @has_tier(line) and @tiers.any(tier => tier.at > line)
  is_title or @notes.has(line)
}

pub data Sample {
  grid: List<List<Text>>,
  down: Axis,
  across: Axis,
  prefixes: List<Text>,
  figures: Figures,
  // These are for the cells in columns whose tiers give an indent.
  indents: Map<Position, Size> = Map(),
  continuations: List<Text> = [],
}

fn pick(edit rng: random.Rng, choices: [Text]) -> Text { choices[rng.below(choices.size)] }

pub fn indexes(count: Size) -> List<Size> { List.filled_by(count, at => Size(at)) }

fn random_axis(edit rng: random.Rng, names: [Str]) -> Axis {
  // The tiers come in any order, with up to two lines of titles among them.
  depth = rng.below(4)
  var top = indexes(depth + max(rng.below(5) - 2, 0))
  rng.shuffle(edit top)
  tiers = List.filled_by(depth, tier => Tier {
    name: names[tier],
    at: top[tier],
    may_start_late: rng.below(4) == 0,
  })

  // Some axes are short and have no marks, or no grid would be free of problems.
  if rng.below(5) == 0 {
    return Axis { size: top.size + 2, tiers, notes: [], marks: [] }
  }

  size = top.size + 1 + rng.below(10)
  var axis = Axis { size, tiers, notes: [], marks: marks.filter(_ => rng.below(3) > 0) }
  if rng.below(3) == 0 { axis.marks.push(:unlabeled) }
  for at in 0..size {
    if axis.has_tier(at) { continue }
    first = rng.below(size)
    match rng.below(20) {
      0 => axis.notes.push(at)
      1 => axis.marks.push(:fixed(Fixed { at, first, last: first + rng.below(size - first) }))
      else => {}
    }
  }

  axis
}

pub fn random_sample(edit rng: random.Rng) -> Sample {
  down = random_axis(edit rng, ["p", "q", "r"])
  across = random_axis(edit rng, ["x", "y", "z"])
  var grid = List.filled(down.size, List.filled(across.size, Text("")))
  blank_columns = indexes(across.size).filter(_ => rng.below(12) == 0)
  for row, edit texts in grid {
    // Some rows are blank but for a footnote, and some of those have a cell or two as well.
    is_sparse = rng.below(5) == 0
    for column, edit text in texts {
      if blank_columns.has(column) or (is_sparse and rng.below(12) > 0) { continue }
      is_heading = down.has_tier(row) or across.has_tier(column)
      choices = if is_heading {
        heading_texts
      } else if rng.below(12) == 0 {
        rare_values
      } else {
        values
      }

      text = pick(edit rng, choices)
    }

    if is_sparse and rng.below(2) == 0 { texts[rng.below(texts.size)] = "* f" }
    if rng.below(10) == 0 { texts[rng.below(min(texts.size, 3))] = "Source: s" }
  }

  prefixes: List<Text> = if rng.below(4) == 0 { [] } else { ["Source:", "*"] }
  figures = Figures {
    decimal_mark: if rng.below(2) == 0 { :point } else { :comma },
    symbols: if rng.below(2) == 0 { [] } else { ["£"] },
    zeros: if rng.below(4) == 0 { [] } else { ["-"] },
    withheld: if rng.below(4) == 0 { [] } else { ["x"] },
    rounded_to: pick(edit rng, ["0", "0", "0.1", "0.5", "1"]),
  }

  Sample { grid, down, across, prefixes, figures }
}

// Moves the tiers of row headings into each other's columns, and indents what's written there.
pub fn shared_sample(edit rng: random.Rng) -> Sample {
  var sample = random_sample(edit rng)
  while sample.across.tiers.is_empty() { sample = random_sample(edit rng) }
  before = sample.across.tiers.map(tier => tier.at)
  homes = before.first_items(1 + rng.below(2))
  for edit tier in sample.across.tiers { tier.at = homes[rng.below(homes.size)] }

  // A column that lost its tier may now be data, so it's given values in place of its headings.
  for column in before.filter(at => not sample.across.has_tier(at)) {
    for row, edit texts in sample.grid {
      if not sample.down.has_tier(row) { texts[column] = pick(edit rng, values) }
    }
  }

  for column in homes.filter(at => sample.across.has_tier(at)) {
    count = sample.across.tiers.count(tier => tier.at == column)
    has_panels = count > 1 and rng.below(2) == 0
    gives_indents = count - Int(has_panels) > 1 or rng.below(2) == 0
    var is_first = true, least = rng.below(2)
    for edit tier in sample.across.tiers {
      if tier.at != column { continue }
      tier.holds_panels = has_panels and is_first
      is_first = false
      if tier.holds_panels or not gives_indents { continue }
      most = least + rng.below(2)
      tier.indent = if most == least { Indent.exactly(least) } else { :between(least, most) }
      least = most + 1 + rng.below(2)
    }

    for row, edit texts in sample.grid {
      if gives_indents {
        sample.indents[Position { row, column }] = rng.below(least + 1)
      }

      if sample.down.has_tier(row) or rng.below(4) > 0 { continue }

      // A row with just a heading, or with that and notes.
      for at, edit text in texts {
        if not sample.across.has_tier(at) and not sample.across.is_note(at) { text = "" }
      }

      texts[column] = pick(edit rng, heading_texts)
    }
  }

  sample
}

// Lists some continuations, and writes them over half of the headings, often after an earlier one.
pub fn continued_sample(edit rng: random.Rng) -> Sample {
  var sample = if rng.below(2) == 0 { random_sample(edit rng) } else { shared_sample(edit rng) }
  choices: List<Text> = ["Dó", "(c c)", "", "*"]
  sample.continuations = choices.filter(_ => rng.below(4) > 0)
  for row in 0..sample.down.size {
    for column in 0..sample.across.size {
      heads_column = sample.down.has_tier(row)
      if not heads_column and not sample.across.has_tier(column) { continue }
      if sample.grid[row][column] == "" or rng.below(2) == 0 { continue }
      earlier = if heads_column {
        copy sample.grid[row][..column]
      } else {
        sample.grid[..row].map(texts => texts[column])
      }

      last = Text(earlier.last_where(text => text != "" and not dittos.has(text)) else "")
      start = pick(edit rng, ["", "", last, "{last} ", "{last} ", "a "])
      sample.grid[row][column] = (start + pick(edit rng, dittos)).trim()
    }
  }

  sample
}

// Has a column of panels in which many rows repeat an earlier cell, with a continuation after it.
pub fn paged_sample(edit rng: random.Rng) -> Sample {
  var sample = shared_sample(edit rng)
  while not sample.across.tiers.any(tier => tier.holds_panels) { sample = shared_sample(edit rng) }
  sample.continuations = ["Dó", "(c c)"]
  for column in sample.across.tiers.filter(tier => tier.holds_panels).map(tier => tier.at) {
    for row in 1..sample.down.size {
      if sample.down.has_tier(row) or rng.below(2) == 0 { continue }
      earlier = Position { row: max(row - 1 - rng.below(3), 0), column }
      sample.grid[row][column] = "{sample.text(earlier)} {pick(edit rng, dittos)}".trim()
      if sample.indents.get(earlier) is some(indent) and rng.below(4) > 0 {
        sample.indents[Position { row, column }] = indent
      }

      for at, edit text in sample.grid[row] {
        if not sample.across.has_tier(at) { text = "" }
      }
    }
  }

  sample
}

// Has three or four tiers of row headings with few headings, so that sections often stand under
// marks, and share some of their headings.
pub fn sectioned_sample(edit rng: random.Rng) -> Sample {
  depth = 3 + rng.below(2)
  grid = List.filled_by(10 + rng.below(15), _ => {
    List.filled_by(depth + 1, at => {
      if at == depth { return pick(edit rng, values) }
      if at < depth - 2 and rng.below(4 - at) > 0 { return Text("") }
      if at == 0 {
        return pick(edit rng, ["a", "a", "c", "T", "t", "T", "S", "a N"])
      }

      if rng.below(20) == 0 { return pick(edit rng, heading_texts) }
      pick(edit rng, ["", "a", "a", "A", "c", if at == depth - 1 { "b é" } else { "S" }])
    })
  })

  tiers = List.filled_by(depth, at => Tier { name: "tier {at}", at })
  Sample {
    grid,
    down: Axis { size: grid.size, tiers: [], notes: [], marks },
    across: Axis { size: depth + 1, tiers, notes: [], marks: [] },
    prefixes: [],
    figures: Figures {},
  }
}

pub fn Sample.layout(self) -> Layout {
  Layout {
    heading_rows: @down.tiers,
    heading_columns: @across.tiers,
    subtotal_rows: @down.marks,
    subtotal_columns: @across.marks,
    note_rows: @down.notes,
    note_columns: @across.notes,
    note_prefixes: @prefixes,
    continuations: @continuations,
    figures: @figures,
  }
}

pub fn places_in(text: Str) -> Int { text.cut('.').1?.size else 0 }

pub fn hundredths(text: Str) -> Int? {
  (try text.replace(".", "").to_int()) * 10.pow(2 - places_in(text))
}

pub fn Sample.text(self, at: Position) -> Str { @grid[at.row][at.column] }

// Writes a number in the layout's notation, and leaves other text alone.
pub fn printed(text: Str, figures: Figures) -> Text {
  if hundredths(text) is none { return text }
  digits = if figures.decimal_mark is :point {
    text.replace("1000", "1,000")
  } else {
    text.replace(".", ",").replace("1000", "1.000")
  }

  symbol = figures.symbols.first() else return digits
  if digits.strip_prefix("-") is some(rest) { "({symbol}{rest})" } else { "{symbol}{digits}" }
}

// Returns the grid as a person might have typed it.
pub fn Sample.written(self, edit rng: random.Rng) -> List<List<Text>> {
  var rows = copy @grid
  for row, edit texts in rows {
    // Rows after the first leave off their trailing blanks.
    if row > 0 {
      texts.truncate((texts.find_last_where(text => text != "") else -1) + 1)
    }

    for column, edit text in texts {
      spelled = if heading_texts.has(text) or dittos.any(ditto => text.ends_with(ditto)) {
        gap = pick(edit rng, [" ", "  ", "\r\n", "\u{a0}"])
        text
          .replace(" ", gap)
          .replace("é", pick(edit rng, ["é", "e\u{301}"]))
          .replace("ó", pick(edit rng, ["ó", "o\u{301}"]))
      } else {
        printed(text, @figures)
      }

      margins: List<Text> = ["", "", "", " ", "\t", "\u{a0}", "\u{feff}", "\u{200b} "]
      before = if @indents.get(Position { row, column }) is some(indent) {
        spaces: List<Text> = [" ", " ", "\t", "\u{a0}", "\u{feff} ", " \u{200b}"]
        List.filled_by(indent, _ => pick(edit rng, spaces)).join("")
      } else {
        pick(edit rng, margins)
      }

      text = before + spelled + pick(edit rng, margins)
    }
  }

  rows
}
