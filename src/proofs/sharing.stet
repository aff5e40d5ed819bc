// Gets from the rule that gives each heading its tier to what a caller sees of a shared column.

part of unstack

import ../continuation
import ../sharing

// Whether each cell is in the list that its lines call for, before any of them was marked.
spec fn is_sorted_by(found: Table, cells: [List<Text>], lines: Kinds) -> Bool {
  is_unmarked(lines)
    and kinds.are_all(found.notes, :note, cells, lines)
    and kinds.are_all(found.heading_cells, :heading, cells, lines)
    and (every record in found.records { is_figure(record.at, cells, lines) })
    and every total in found.subtotals { is_figure(total.cell.at, cells, lines) }
}

spec fn is_figure(at: Position, cells: [List<Text>], lines: Kinds) -> Bool {
  grid.is_filled(cells, at) and has_role(at, :data, lines)
}

spec fn are_on_tiers(lines: [kinds.Kind], tiers: [Tier]) -> Bool {
  every line, kind in lines {
    if kind is :tier { layout.is_tier(tiers, line) }
  }
}

proof fn one_tier_takes_it(tiers: [Tier], column: Size, indent: Size, is_a_panel: Bool) {
  require layout.can_share(tiers), layout.is_tier(tiers, column)
  require if is_a_panel {
    any tier in tiers { tier.at == column and tier.holds_panels }
  }

  claim any depth in 0..tiers.size {
    tiers[depth].at == column and sharing.takes(tiers, depth, indent, is_a_panel)
  }

  inner = tiers.find_last_where(tier => {
    tier.at == column and tier.indent is some(own) and own.least() <= indent
  })

  outer = tiers.find_where(tier => tier.at == column and not tier.holds_panels)
  if not is_a_panel {
    prove outer is not none
    prove (inner else outer) is some(depth) and sharing.takes(tiers, depth, indent, false)
  }
}

proof fn headings_are_in_one_tier(found: Table, plan: Layout, side: Side) {
  require side.direction is :row, side.continuations.listed == plan.continuations
  require layout.can_share(side.tiers), layout.have_own_names(side.tiers)
  require is_sorted_by(found, side.cells, side.lines)
  require are_on_tiers(side.lines.rows, plan.heading_rows)
  require are_on_tiers(side.lines.columns, side.tiers)
  require heading.are_right(found.row_headings, side)
  claim rules.puts_each_in_one_tier(found, plan)

  prove every cell in found.heading_cells {
    if not layout.is_tier(plan.heading_rows, cell.at.row) {
      rules.is_in_a_tier(cell, found.row_headings, plan.continuations)
    }
  } by {
    cell_is_in_a_tier(cell, found.row_headings, side)
  }
}

proof fn cell_is_in_a_tier(cell: Cell, headings: [Frozen<Heading>], side: Side) {
  require side.direction is :row, layout.can_share(side.tiers), layout.have_own_names(side.tiers)
  require layout.is_tier(side.tiers, cell.at.column)
  require cell.is_from(side.cells), side.lines.rows.get(cell.at.row) == kinds.Kind.data
  require heading.are_written(headings, side), heading.miss_no_text(headings, side)
  claim rules.is_in_a_tier(cell, headings, side.continuations.listed)

  is_a_panel = sharing.reads_as_panel(side, cell.at, heading.last_headings(side, cell.at.row))
  one_tier_takes_it(side.tiers, cell.at.column, grid.indent_at(side.cells, cell.at), is_a_panel)
}

proof fn panels_have_no_figures(found: Table, plan: Layout, side: Side) {
  require side.direction is :row, side.tiers == plan.heading_columns
  require side.continuations.listed == plan.continuations
  require layout.can_share(side.tiers), layout.have_own_names(side.tiers)
  require is_sorted_by(found, side.cells, side.lines)
  require every at: Position {
    found.times_listed(at) == Int(grid.is_filled(side.cells, at))
  }

  require heading.are_written(found.row_headings, side)
  claim rules.finds_panels(found, side.cells, plan)

  prove every each in found.row_headings {
    rules.has_figures(found, each.at.row) == sharing.has_body_cell(side, each.at.row)
  }

  prove every each in found.row_headings {
    if sharing.resumes(side, each.at, heading.last_headings(side, each.first)) {
      continuation.repeats(grid.tidied_at(side.cells, each.at), each.text, plan.continuations)
    }
  } by {
    keeps_the_text_it_resumes(each.value, side)
  }
}

proof fn keeps_the_text_it_resumes(each: Heading, side: Side) {
  depth = each.depth(side.tiers)
  last = heading.last_headings(side, each.first)

  require side.direction is :row, layout.can_share(side.tiers), depth >= 0, each.text != ""
  require each.at == side.position(side.tiers[depth], each.first)
  require heading.is_text_for(each.text, side, depth, each.first)

  claim if sharing.resumes(side, each.at, last) {
    continuation.repeats(grid.tidied_at(side.cells, each.at), each.text, side.continuations.listed)
  }

  if not sharing.resumes(side, each.at, last) { return }
  written = grid.tidied_at(side.cells, each.at)
  prove continuation.repeats(written, last[depth], side.continuations.listed)
}
