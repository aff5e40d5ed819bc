// Says which tier each heading belongs to, where several tiers share a column.
import ./grid { Position, indent_at, is_blank, is_filled, text_at }
import ./kinds { Kind, Kinds }
import ./label { is_increasing, label_for, label_of, patterns_for, patterns_of }
import ./layout { Layout, Mark, Tier, can_share }

// Whether the heading in a tier's own line at this position belongs to that tier.
pub spec fn belongs(
  cells: [List<Text>],
  at: Position,
  tiers: [Tier],
  depth: Int,
  lines: Kinds,
) -> Bool {
  takes(tiers, depth, indent_at(cells, at), reads_as_panel(cells, at, tiers, lines))
}

// Whether a cell is in a column that has panels, and its row has nothing in a column of data. The
// kinds are those from before any line was marked, so subtotals count too.
pub spec fn reads_as_panel(cells: [List<Text>], at: Position, tiers: [Tier], lines: Kinds) -> Bool {
  (any tier in tiers { tier.at == at.column and tier.holds_panels })
    and every column, kind in lines.columns {
      not (kind is :data and is_filled(cells, Position { row: at.row, column }))
    }
}

pub spec fn takes(tiers: [Tier], depth: Int, indent: Int, is_a_panel: Bool) -> Bool {
  if depth < 0 or depth >= tiers.size { return false }
  tier = tiers[depth]
  if is_a_panel or tier.holds_panels { return is_a_panel and tier.holds_panels }
  if tier.indent is none { return true }
  if fits_a_tier(tiers, tier.at, indent) { return fits(tier, indent) }

  // A stray goes in the innermost tier whose indent it exceeds, or else in the outermost.
  (every inner in depth + 1..tiers.size {
    not (tiers[inner].at == tier.at and exceeds(tiers[inner], indent))
  })
    and (exceeds(tier, indent)
      or every outer in 0..depth { tiers[outer].at != tier.at or tiers[outer].indent is none })
}

pub spec fn fits(tier: Tier, indent: Int) -> Bool {
  tier.indent is some(own) and own.least() <= indent <= own.most()
}

pub spec fn fits_a_tier(tiers: [Tier], column: Int, indent: Int) -> Bool {
  any tier in tiers { tier.at == column and fits(tier, indent) }
}

pub spec fn exceeds(tier: Tier, indent: Int) -> Bool {
  tier.indent is some(own) and own.most() < indent
}

pub fn is_panel(cells: [List<Text>], at: Position, tiers: [Tier], lines: Kinds) -> Bool {
  require at.row < cells.size

  claim result == reads_as_panel(cells, at, tiers, lines)

  if not tiers.any(tier => tier.at == at.column and tier.holds_panels) { return false }
  for column, text in cells[at.row] {
    if lines.columns.get(column) == Kind.data and not is_blank(text) { return false }
  }

  true
}

// Returns the depth of the one tier in a column that takes a heading.
pub fn tier_for(tiers: [Tier], column: Size, indent: Size, is_a_panel: Bool) -> Int? {
  claim if can_share(tiers) {
    every depth, tier in tiers {
      if tier.at == column { takes(tiers, depth, indent, is_a_panel) == (result == depth) }
    }
  }

  if is_a_panel {
    return tiers.find_where(tier => tier.at == column and tier.holds_panels)
  }

  tiers.find_last_where(tier => {
    tier.at == column and tier.indent is some(own) and own.least() <= indent
  }) else tiers.find_where(tier => tier.at == column and not tier.holds_panels)
}

// Whether a cell is a heading whose indent fits none of those in its column. Accounts indent their
// totals further, so one that fits a subtotal's label, or carries on one that does, doesn't count.
// The labels are those of each tier of row headings.
pub spec fn is_stray(
  cells: [List<Text>],
  plan: Layout,
  lines: Kinds,
  labels: [List<Text>],
  at: Position,
) -> Bool {
  is_filled(cells, at)
    and lines.rows.get(at.row) == Kind.data
    and (any tier in plan.heading_columns { tier.at == at.column and tier.indent is not none })
    and not reads_as_panel(cells, at, plan.heading_columns, lines)
    and not fits_a_tier(plan.heading_columns, at.column, indent_at(cells, at))
    and not fits_a_label(labels, plan.heading_columns, at, patterns_for(plan.subtotal_rows))
}

// Whether a cell's label, in whichever of its column's tiers has it, marks a subtotal.
pub spec fn fits_a_label(
  labels: [List<Text>],
  tiers: [Tier],
  at: Position,
  patterns: [(Text, Mark)],
) -> Bool {
  any depth in 0..tiers.size {
    tiers[depth].at == at.column
      and labels.get(depth) is some(texts)
      and texts.get(at.row) is some(text)
      and text != ""
      and label_for(text, patterns).mark is not none
  }
}

fn is_marked(labels: [List<Text>], tiers: [Tier], at: Position, patterns: [(Text, Mark)]) -> Bool {
  proved require labels.size == tiers.size and every texts in labels { at.row < texts.size }

  claim result == fits_a_label(labels, tiers, at, patterns)

  for depth, tier in tiers {
    text = labels[depth][at.row]
    if tier.at != at.column or text.is_empty() { continue }
    if label_of(text, patterns).mark is not none { return true }
  }

  false
}

// allow(slow-guard): there are only a few tiers.
pub fn stray_rows(
  cells: [List<Text>],
  plan: Layout,
  lines: Kinds,
  labels: [List<Text>],
  column: Size,
) -> List<Size> {
  require lines.rows.size == cells.size and labels.size == plan.heading_columns.size
  require labels.all(texts => texts.size == cells.size)

  claim is_increasing(result)
  claim every row: Size {
    result.has(row) == is_stray(cells, plan, lines, labels, Position { row, column })
  }

  tiers = plan.heading_columns
  if not tiers.any(tier => tier.at == column and tier.indent is not none) { return [] }
  patterns = patterns_of(plan.subtotal_rows)
  var rows = List<Size>()
  for row, kind in lines.rows {
    invariant every done: Size {
      rows.has(done)
        == (done < row and is_stray(cells, plan, lines, labels, Position { row: done, column }))
    }

    text = text_at(cells, row, column)
    if kind is not :data or is_blank(text) { continue }
    if is_panel(cells, Position { row, column }, tiers, lines) { continue }
    indent = grid.indent(text)
    if tiers.any(tier => tier.at == column and tier.indent is some(own) and own.has(indent)) {
      continue
    }

    if not is_marked(labels, tiers, Position { row, column }, patterns) { rows.push(row) }
  }

  rows
}
