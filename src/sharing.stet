// Says which tier each heading belongs to, where several tiers share a column.
import ./continuation { Continuations, carries_on, repeats }
import ./grid { Position, indent_at, is_blank, is_filled, text_at, tidied_at, tidy }
import ./kinds { Kind, Kinds }
import ./label { matched_for, match_heading, patterns_for, patterns_of }
import ./layout { Layout, Mark, Tier, can_share }
import ./span { is_increasing }

// Whether a cell is a panel. `last` has the text of each tier's last heading before its row.
pub spec fn reads_as_panel(
  cells: [List<Text>],
  at: Position,
  tiers: [Tier],
  lines: Kinds,
  last: [Text],
  continuations: [Text],
) -> Bool {
  opaque
  (any tier in tiers { tier.at == at.column and tier.holds_panels })
    and not has_body_cell(cells, lines, at.row)
    and not resumes(cells, at, tiers, last, continuations)
}

// Whether a row has anything in a column of data. The kinds are those from before any line was
// marked, so subtotals count too.
pub spec fn has_body_cell(cells: [List<Text>], lines: Kinds, row: Size) -> Bool {
  any column in 0..lines.columns.size {
    lines.columns[column] is :data and is_filled(cells, Position { row, column })
  }
}

// Whether a cell repeats the last heading of the tier that it would have with figures, and doesn't
// carry on the last panel.
pub spec fn resumes(
  cells: [List<Text>],
  at: Position,
  tiers: [Tier],
  last: [Text],
  continuations: [Text],
) -> Bool {
  opaque
  text = tidied_at(cells, at)
  last.size == tiers.size
    and (any depth in 0..tiers.size {
      tiers[depth].at == at.column
        and takes(tiers, depth, indent_at(cells, at), false)
        and repeats(text, last[depth], continuations)
    })
    and every depth, tier in tiers {
      if tier.at == at.column and tier.holds_panels {
        not carries_on(text, last[depth], continuations)
      }
    }
}

pub spec fn takes(tiers: [Tier], depth: Int, indent: Int, is_a_panel: Bool) -> Bool {
  if depth < 0 or depth >= tiers.size { return false }
  tier = tiers[depth]
  if is_a_panel or tier.holds_panels { return is_a_panel and tier.holds_panels }
  if tier.indent is none { return true }
  if fits_a_tier(tiers, tier.at, indent) { return fits(tier, indent) }

  // A stray goes in the innermost tier whose indent it exceeds, or else in the outermost.
  (every inner in depth + 1..tiers.size {
    not (tiers[inner].at == tier.at and exceeds(tiers[inner], indent))
  })
    and (exceeds(tier, indent)
      or every outer in 0..depth { tiers[outer].at != tier.at or tiers[outer].indent is none })
}

pub spec fn fits(tier: Tier, indent: Int) -> Bool {
  tier.indent is some(own) and own.least() <= indent <= own.most()
}

pub spec fn fits_a_tier(tiers: [Tier], column: Int, indent: Int) -> Bool {
  any tier in tiers { tier.at == column and fits(tier, indent) }
}

pub spec fn exceeds(tier: Tier, indent: Int) -> Bool {
  tier.indent is some(own) and own.most() < indent
}

pub fn is_panel(
  cells: [List<Text>],
  at: Position,
  tiers: [Tier],
  lines: Kinds,
  last: [Text],
  continuations: Continuations,
) -> Bool {
  require at.row < cells.size and last.size == tiers.size

  claim if can_share(tiers) {
    result == reads_as_panel(cells, at, tiers, lines, last, continuations.listed)
  }

  panels = tiers.find_where(tier => tier.at == at.column and tier.holds_panels) else return false
  for column, text in cells[at.row] {
    if lines.columns.get(column) == Kind.data and not is_blank(text) { return false }
  }

  // After a page break, each parent is repeated on a row with no figures.
  not is_resumed(cells, at, tiers, panels, last, continuations)
}

fn is_resumed(
  cells: [List<Text>],
  at: Position,
  tiers: [Tier],
  panels: Size,
  last: [Text],
  continuations: Continuations,
) -> Bool {
  proved require at.row < cells.size and panels < last.size == tiers.size
  proved require tiers[panels].at == at.column and tiers[panels].holds_panels

  claim if can_share(tiers) {
    result == resumes(cells, at, tiers, last, continuations.listed)
  }

  written = text_at(cells, at.row, at.column)
  (text, indent) = (tidy(written), grid.indent(written))
  tier_for(tiers, at.column, indent, false) is some(inner)
    and continuations.is_repeated(text, last[inner])
    and not continuations.is_carried(text, last[panels])
}

// Returns the depth of the one tier in a column that takes a heading.
pub fn tier_for(tiers: [Tier], column: Size, indent: Size, is_a_panel: Bool) -> Int? {
  claim if result is some(depth) { 0 <= depth < tiers.size and tiers[depth].at == column }
  claim if can_share(tiers) {
    every depth, tier in tiers {
      if tier.at == column { takes(tiers, depth, indent, is_a_panel) == (result == depth) }
    }
  }

  if is_a_panel {
    return tiers.find_where(tier => tier.at == column and tier.holds_panels)
  }

  tiers.find_last_where(tier => {
    tier.at == column and tier.indent is some(own) and own.least() <= indent
  }) else tiers.find_where(tier => tier.at == column and not tier.holds_panels)
}

// Whether a cell is a heading whose indent fits none of those in its column. Accounts indent their
// totals further, so one that fits a subtotal's label, or carries on one that does, doesn't count.
// The texts are those of each tier of row headings.
pub spec fn is_stray(
  cells: [List<Text>],
  plan: Layout,
  lines: Kinds,
  texts: [List<Text>],
  at: Position,
) -> Bool {
  is_filled(cells, at)
    and lines.rows.get(at.row) == Kind.data
    and (any tier in plan.heading_columns { tier.at == at.column and tier.indent is not none })
    and not is_among_panels(texts, plan.heading_columns, at)
    and not fits_a_tier(plan.heading_columns, at.column, indent_at(cells, at))
    and not fits_a_label(texts, plan.heading_columns, at, patterns_for(plan.subtotal_rows))
}

// Whether a cell's text is in its column's tier of panels.
pub spec fn is_among_panels(texts: [List<Text>], tiers: [Tier], at: Position) -> Bool {
  any depth in 0..tiers.size {
    tiers[depth].at == at.column
      and tiers[depth].holds_panels
      and texts.get(depth) is some(in_tier)
      and in_tier.get(at.row) is some(text)
      and text != ""
  }
}

// Whether a cell's text, in whichever of its column's tiers has it, marks a subtotal.
pub spec fn fits_a_label(
  texts: [List<Text>],
  tiers: [Tier],
  at: Position,
  patterns: [(Text, Mark)],
) -> Bool {
  any depth in 0..tiers.size {
    tiers[depth].at == at.column
      and texts.get(depth) is some(in_tier)
      and in_tier.get(at.row) is some(text)
      and text != ""
      and matched_for(text, patterns).mark is not none
  }
}

fn is_in_panels(texts: [List<Text>], tiers: [Tier], at: Position) -> Bool {
  proved require texts.size == tiers.size and every in_tier in texts { at.row < in_tier.size }

  claim result == is_among_panels(texts, tiers, at)

  for depth, tier in tiers {
    if tier.at == at.column and tier.holds_panels and texts[depth][at.row] != "" { return true }
  }

  false
}

fn heads_a_total(
  texts: [List<Text>],
  tiers: [Tier],
  at: Position,
  patterns: [(Text, Mark)],
) -> Bool {
  proved require texts.size == tiers.size and every in_tier in texts { at.row < in_tier.size }

  claim result == fits_a_label(texts, tiers, at, patterns)

  for depth, tier in tiers {
    text = texts[depth][at.row]
    if tier.at != at.column or text.is_empty() { continue }
    if match_heading(text, patterns).mark is not none { return true }
  }

  false
}

// allow(slow-guard): there are only a few tiers.
pub fn stray_rows(
  cells: [List<Text>],
  plan: Layout,
  lines: Kinds,
  texts: [List<Text>],
  column: Size,
) -> List<Size> {
  require lines.rows.size == cells.size and texts.size == plan.heading_columns.size
  require texts.all(in_tier => in_tier.size == cells.size)

  claim is_increasing(result)
  claim every row: Size {
    result.has(row) == is_stray(cells, plan, lines, texts, Position { row, column })
  }

  tiers = plan.heading_columns
  if not tiers.any(tier => tier.at == column and tier.indent is not none) { return [] }
  patterns = patterns_of(plan.subtotal_rows)
  var rows = List<Size>()
  for row, kind in lines.rows {
    invariant every done: Size {
      rows.has(done)
        == (done < row and is_stray(cells, plan, lines, texts, Position { row: done, column }))
    }

    text = text_at(cells, row, column)
    if kind is not :data or is_blank(text) { continue }
    if is_in_panels(texts, tiers, Position { row, column }) { continue }
    indent = grid.indent(text)
    if tiers.any(tier => tier.at == column and tier.indent is some(own) and own.has(indent)) {
      continue
    }

    if not heads_a_total(texts, tiers, Position { row, column }, patterns) { rows.push(row) }
  }

  rows
}
