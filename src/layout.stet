// How the user describes a grid. A line is a row or a column, and lines count from 0.
import ./figure { DecimalMark, Figure }
import ./grid { Position }

// One tier of headings, and the line that it's written along. Records find a heading by this name.
pub data Tier {
  name: Text,
  at: Size,
  // Whether lines may come before its first heading, as an "Area" column does before the years.
  // Otherwise they're reported, since that's also how a centered heading looks.
  may_start_late: Bool = false,
  // The indent of its headings, which tells it from other tiers of row headings in its column.
  indent: Indent? = none,
  // Whether it takes the headings in its column that have no figures on their rows, apart from
  // those that repeat a heading under it with a continuation.
  holds_panels: Bool = false,
}

// A count of the whitespace characters before a heading. A range includes both of its ends.
pub type Indent = exactly(Size) | between(Size, Size)

pub fn Indent.least(self) -> Size {
  match self {
    :exactly(count) | :between(count, _) => count
  }
}

pub fn Indent.most(self) -> Size {
  match self {
    :exactly(count) | :between(_, count) => count
  }
}

pub fn Indent.has(self, count: Size) -> Bool { @least() <= count <= @most() }

// Marks lines as subtotals, and says what they cover. A label is matched against headings in every
// tier, ignoring case, and each * stands for any text, or for none. The first mark that matches is
// used. A heading that fits none is tried again without the footnote marks at its end.
pub type Mark =
  // Covers everything under the nearest heading above it, or the whole table if there's none.
  | group(Text)
  // Covers what's before it under its parent, back to the last marked heading in its tier.
  | section(Text)
  // Covers the whole table, whichever tier it's written in.
  | grand(Text)
  // Covers the heading beside it that its first * stands for, as "* total" does in "North total".
  // That * takes the longest text that fits.
  | named(Text)
  // A line that has a heading but none of that heading's children, such as a region's own row
  // above its towns. It covers the rest of the heading's reach. A line that's a subtotal by a label
  // or a fixed mark doesn't count as a child.
  | unlabeled
  // For any other subtotal. It comes before the marks that go by headings.
  | fixed(Fixed)

// The line at `at` covers those from `first` to `last`, including both.
pub data Fixed { at: Size, first: Size, last: Size }

pub fn Mark.label(self) -> Str? {
  match self {
    :group(label) | :section(label) | :grand(label) | :named(label) => label
    :unlabeled | :fixed(_) => none
  }
}

// How the table prints its numbers. This only matters for checking subtotals.
pub data Figures {
  decimal_mark: DecimalMark = :point,
  // Text to ignore before or after a number, such as "£", "%" or a footnote's "*".
  symbols: List<Text> = [],
  // Cells that stand for zero, such as "-".
  zeros: List<Text> = [],
  // Cells that stand for a number that isn't given, such as "x" or "..".
  withheld: List<Text> = [],
  // The step that each number was rounded to, such as "0.1" or "5", with a decimal point.
  rounded_to: Text = "0",
}

pub fn rounding_step(figures: Figures) -> Figure fails LayoutError {
  claim succeeds
    == (figure.parse(figures.rounded_to, :point, []) is some(step) and not step.units.negative)
  claim if succeeds { figure.parse(figures.rounded_to, :point, []) == result }

  if figure.parse(figures.rounded_to, :point, []) is some(step) and not step.units.negative {
    return step
  }

  fail :bad_rounding(figures.rounded_to)
}

pub data Layout {
  // The rows that head the columns, such as years and then quarters. Parents come first.
  heading_rows: List<Tier> = [],
  // The columns that head the rows, such as regions and then towns. Parents come first.
  heading_columns: List<Tier> = [],
  subtotal_rows: List<Mark> = [],
  subtotal_columns: List<Mark> = [],
  // Lines of notes among or after the data. Those before the last tier needn't be listed.
  note_rows: List<Size> = [],
  note_columns: List<Size> = [],
  // A row is a note if it starts with one of these, such as "*", and has no data after it. One that
  // ends in a colon, such as "Source:", takes the row whatever else it holds.
  note_prefixes: List<Text> = [],
  // A heading's cell carries on the last heading in its tier if it's one of these, such as "do." or
  // "(continued)", or that heading's text and then one of these. Their case is ignored.
  continuations: List<Text> = [],
  figures: Figures = Figures {},
}

pub type Direction = row | column

// Returns a cell's row, or its column.
pub fn Direction.line_of(self, at: Position) -> Size {
  match self {
    :row => at.row
    :column => at.column
  }
}

// A layout that contradicts itself, or doesn't fit the grid.
pub type LayoutError =
  | name_used_twice(Text)
  | line_used_twice(Direction, Size)
  | outside_grid(Direction, Size)
  | backward_range(Direction, Size)
  | no_star(Text)
  | bad_rounding(Text)
  // The rest name a tier.
  | no_indent(Text)
  | backward_indent(Text)
  // The second tier is above it in its column.
  | indent_too_small(Text, Text)
  | panels_with_indent(Text)
  | panels_alone(Text)
  | panels_not_outermost(Text)
  | only_for_row_headings(Text)

pub LayoutError is Shown {
  fn text(self) -> Text {
    match self {
      :name_used_twice(name) => "two tiers are named \"{name}\""
      :line_used_twice(direction, at) => "the layout gives the {line_name(direction, at)} two jobs"
      :outside_grid(direction, at) => "the grid has no {line_name(direction, at)}"
      :backward_range(direction, at) => "the {line_name(direction, at)} covers a backward range"
      :no_star(label) => "the label \"{label}\" needs a * to stand for the heading that it names"
      :bad_rounding(text) => "rounded_to has to be a number such as 0.1, and not \"{text}\""
      :no_indent(tier) => "the tier \"{tier}\" shares its column, so it needs an indent"
      :backward_indent(tier) => "the tier \"{tier}\" has a backward range of indents"
      :indent_too_small(tier, above) =>
        "the tier \"{tier}\" has to be indented more than \"{above}\""
      :panels_with_indent(tier) => "the tier \"{tier}\" holds panels, so it can't give an indent"
      :panels_alone(tier) => "the panels of \"{tier}\" need another tier in their column"
      :panels_not_outermost(tier) => "the panels of \"{tier}\" have to be outermost in their column"
      :only_for_row_headings(tier) =>
        "the tier \"{tier}\" heads columns, so it can't give an indent or panels"
    }
  }
}

fn line_name(direction: Direction, at: Size) -> Text { "{direction.name} at index {at}" }

pub spec fn have_own_names(tiers: [Tier]) -> Bool {
  every a in 0..tiers.size {
    every b in 0..a { tiers[a].name != tiers[b].name }
  }
}

// Whether a mark makes sense in a grid that has this many lines.
pub spec fn Mark.fits(self, count: Int) -> Bool {
  match self {
    :named(label) => label.has('*')
    :fixed(fixed) => fixed.first <= fixed.last < count
    else => true
  }
}

// Whether all the lines that are named are in the grid, and none of them has two jobs. Whether
// tiers may share one is up to `can_share`.
pub spec fn lines_fit(count: Int, tiers: [Tier], notes: [Size], marks: [Mark]) -> Bool {
  (every mark in marks { mark.fits(count) })
    and (every line in notes { line < count })
    and (every tier in tiers { tier.at < count and not notes.has(tier.at) })
    and every index, mark in marks {
      if mark is :fixed(fixed) {
        fixed.at < count
          and not notes.has(fixed.at)
          and not is_tier(tiers, fixed.at)
          and not is_fixed(marks[..index], fixed.at)
      }
    }
}

// Whether the tiers on each line can be told apart.
pub spec fn can_share(tiers: [Tier]) -> Bool {
  every depth in 0..tiers.size { has_its_place(tiers, depth) }
}

pub spec fn has_its_place(tiers: [Tier], depth: Int) -> Bool {
  if depth < 0 or depth >= tiers.size { return false }
  tier = tiers[depth]
  (if tier.indent is some(indent) { indent.least() <= indent.most() })
    and (if tier.holds_panels {
      tier.indent is none and any below in depth + 1..tiers.size { tiers[below].at == tier.at }
    })
    and every above in 0..depth {
      if tiers[above].at == tier.at { can_go_above(tiers[above], tier) }
    }
}

// Any two tiers in a column need indents, unless the outer one holds its panels.
pub spec fn can_go_above(outer: Tier, inner: Tier) -> Bool {
  if inner.holds_panels { return false }
  if outer.holds_panels { return true }
  outer.indent is some(less) and inner.indent is some(more) and less.most() < more.least()
}

pub spec fn is_tier(tiers: [Tier], line: Int) -> Bool {
  any tier in tiers { tier.at == line }
}

pub spec fn is_fixed(marks: [Mark], line: Int) -> Bool {
  any mark in marks { mark is :fixed(fixed) and fixed.at == line }
}

pub spec fn Layout.fits(self, height: Int, width: Int) -> Bool {
  have_own_names(@heading_rows + @heading_columns)
    and lines_fit(height, @heading_rows, @note_rows, @subtotal_rows)
    and lines_fit(width, @heading_columns, @note_columns, @subtotal_columns)
    and (every tier in @heading_rows { tier.indent is none and not tier.holds_panels })
    and can_share(@heading_rows)
    and can_share(@heading_columns)
}

pub fn Layout.check(self, height: Size, width: Size) fails LayoutError {
  claim succeeds == @fits(height, width)

  check_names(@heading_rows + @heading_columns)
  check_lines(:row, height, @heading_rows, @note_rows, @subtotal_rows)
  check_lines(:column, width, @heading_columns, @note_columns, @subtotal_columns)
  if @heading_rows.first_where(tier => tier.indent is not none or tier.holds_panels) is some(tier) {
    fail :only_for_row_headings(tier.name)
  }

  for depth in 0..@heading_rows.size { check_place(:row, @heading_rows, depth) }
  for depth in 0..@heading_columns.size { check_place(:column, @heading_columns, depth) }
}

fn check_place(direction: Direction, tiers: [Tier], depth: Size) fails LayoutError {
  proved require depth < tiers.size

  claim succeeds == has_its_place(tiers, depth)

  tier = tiers[depth]
  if tier.indent is some(indent) and indent.least() > indent.most() {
    fail :backward_indent(tier.name)
  }

  for outer in tiers[..depth] {
    if outer.at == tier.at { check_pair(direction, outer, tier) }
  }

  if not tier.holds_panels { return }
  if tier.indent is not none { fail :panels_with_indent(tier.name) }
  if not tiers[depth + 1..].any(inner => inner.at == tier.at) { fail :panels_alone(tier.name) }
}

fn check_pair(direction: Direction, outer: Tier, inner: Tier) fails LayoutError {
  claim succeeds == can_go_above(outer, inner)

  if inner.holds_panels { fail :panels_not_outermost(inner.name) }
  if outer.holds_panels { return }
  if outer.indent is none and inner.indent is none { fail :line_used_twice(direction, inner.at) }
  less = outer.indent else fail :no_indent(outer.name)
  more = inner.indent else fail :no_indent(inner.name)
  if less.most() >= more.least() { fail :indent_too_small(inner.name, outer.name) }
}

fn check_names(tiers: [Tier]) fails LayoutError {
  claim succeeds == have_own_names(tiers)

  var names = Set<Text>()
  for index, tier in tiers {
    invariant every name in names {
      any done in 0..index { tiers[done].name == name }
    }

    if not names.add(tier.name) { fail :name_used_twice(tier.name) }
  }
}

fn check_lines(direction: Direction, count: Size, tiers: [Tier], notes: [Size], marks: [Mark])
    fails LayoutError {
  claim succeeds == lines_fit(count, tiers, notes, marks)

  for mark in marks {
    if mark is :named(label) and not label.has('*') { fail :no_star(label) }
    if mark is :fixed(fixed) {
      if fixed.first > fixed.last { fail :backward_range(direction, fixed.at) }
      if fixed.last >= count { fail :outside_grid(direction, fixed.last) }
    }
  }

  if notes.first_where(line => line >= count) is some(line) { fail :outside_grid(direction, line) }
  var used = Set.of(notes)
  for index, tier in tiers {
    invariant every line: Size {
      used.has(line) == (notes.has(line) or is_tier(tiers[..index], line))
    }

    // Tiers that share a line are one job for it.
    if tiers[..index].any(other => other.at == tier.at) { continue }
    use_line(direction, count, tier.at, edit used)
  }

  for index, mark in marks {
    invariant every line: Size {
      used.has(line) == (notes.has(line) or is_tier(tiers, line) or is_fixed(marks[..index], line))
    }

    if mark is :fixed(fixed) { use_line(direction, count, fixed.at, edit used) }
  }
}

fn use_line(direction: Direction, count: Size, line: Size, edit used: Set<Size>) fails LayoutError {
  if line >= count { fail :outside_grid(direction, line) }
  if not used.add(line) { fail :line_used_twice(direction, line) }
}
