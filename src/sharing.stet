// Says which tier each heading belongs to, where several tiers share a column.
import ./continuation { carries_on, repeats }
import ./grid { Position, indent_at, is_blank, is_filled, text_at, tidied_at, tidy }
import ./kinds { Kind }
import ./layout { Tier, can_share }
import ./side { Side }

// Whether a cell is a panel. `last` has the text of each tier's last heading before its row.
pub spec fn reads_as_panel(side: Side, at: Position, last: [Text]) -> Bool {
  opaque
  (any tier in side.tiers { tier.at == at.column and tier.holds_panels })
    and not has_body_cell(side, at.row)
    and not resumes(side, at, last)
}

// Whether a row has anything in a column of data. No line is marked yet, so subtotals count too.
pub spec fn has_body_cell(side: Side, row: Size) -> Bool {
  any column in 0..side.lines.columns.size {
    side.lines.columns[column] is :data and is_filled(side.cells, Position { row, column })
  }
}

// Whether a cell repeats the last heading of the tier that it would have with figures, and doesn't
// carry on the last panel.
pub spec fn resumes(side: Side, at: Position, last: [Text]) -> Bool {
  opaque
  text = tidied_at(side.cells, at)
  last.size == side.tiers.size
    and (any depth in 0..side.tiers.size {
      side.tiers[depth].at == at.column
        and takes(side.tiers, depth, indent_at(side.cells, at), false)
        and repeats(text, last[depth], side.continuations.listed)
    })
    and every depth, tier in side.tiers {
      if tier.at == at.column and tier.holds_panels {
        not carries_on(text, last[depth], side.continuations.listed)
      }
    }
}

pub spec fn takes(tiers: [Tier], depth: Int, indent: Int, is_a_panel: Bool) -> Bool {
  if depth < 0 or depth >= tiers.size { return false }
  tier = tiers[depth]
  if is_a_panel or tier.holds_panels { return is_a_panel and tier.holds_panels }
  if tier.indent is none { return true }
  if fits_a_tier(tiers, tier.at, indent) { return fits(tier, indent) }

  // A stray goes in the innermost tier whose indent it exceeds, or else in the outermost.
  (every inner in depth + 1..tiers.size {
    not (tiers[inner].at == tier.at and exceeds(tiers[inner], indent))
  })
    and (exceeds(tier, indent)
      or every outer in 0..depth { tiers[outer].at != tier.at or tiers[outer].indent is none })
}

pub spec fn fits(tier: Tier, indent: Int) -> Bool {
  tier.indent is some(own) and own.least() <= indent <= own.most()
}

pub spec fn fits_a_tier(tiers: [Tier], column: Int, indent: Int) -> Bool {
  any tier in tiers { tier.at == column and fits(tier, indent) }
}

pub spec fn exceeds(tier: Tier, indent: Int) -> Bool {
  tier.indent is some(own) and own.most() < indent
}

pub fn is_panel(side: Side, at: Position, last: [Text]) -> Bool {
  require at.row < side.cells.size and last.size == side.tiers.size

  claim if can_share(side.tiers) { result == reads_as_panel(side, at, last) }

  panels =
    side.tiers.find_where(tier => tier.at == at.column and tier.holds_panels) else return false
  for column, text in side.cells[at.row] {
    if side.lines.columns.get(column) == Kind.data and not is_blank(text) { return false }
  }

  // After a page break, each parent is repeated on a row with no figures.
  not is_resumed(side, at, panels, last)
}

fn is_resumed(side: Side, at: Position, panels: Size, last: [Text]) -> Bool {
  proved require at.row < side.cells.size and panels < last.size == side.tiers.size
  proved require side.tiers[panels].at == at.column and side.tiers[panels].holds_panels

  claim if can_share(side.tiers) { result == resumes(side, at, last) }

  written = text_at(side.cells, at.row, at.column)
  (text, indent) = (tidy(written), grid.indent(written))
  tier_for(side.tiers, at.column, indent, false) is some(inner)
    and side.continuations.is_repeated(text, last[inner])
    and not side.continuations.is_carried(text, last[panels])
}

// Returns the depth of the one tier in a column that takes a heading.
pub fn tier_for(tiers: [Tier], column: Size, indent: Size, is_a_panel: Bool) -> Int? {
  claim if result is some(depth) { 0 <= depth < tiers.size and tiers[depth].at == column }
  claim if can_share(tiers) {
    every depth, tier in tiers {
      if tier.at == column { takes(tiers, depth, indent, is_a_panel) == (result == depth) }
    }
  }

  if is_a_panel {
    return tiers.find_where(tier => tier.at == column and tier.holds_panels)
  }

  tiers.find_last_where(tier => {
    tier.at == column and tier.indent is some(own) and own.least() <= indent
  }) else tiers.find_where(tier => tier.at == column and not tier.holds_panels)
}
