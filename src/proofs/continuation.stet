// Gets from each line's text to the rule about a heading and the one before it.

part of unstack

proof fn headings_are_carried_on(
  headings: [Frozen<Heading>],
  cells: [List<Text>],
  direction: Direction,
  tiers: [Tier],
  lines: kinds.Kinds,
  continuations: [Text],
) {
  require layout.have_own_names(tiers)
  require heading.are_right(headings, cells, direction, tiers, lines, continuations)
  claim heading.are_carried_on(headings, cells, continuations)

  prove every index, each in headings {
    last = heading.last_headings(cells, direction, tiers, each.first, lines, continuations)
    last[each.value.depth(tiers)] == heading.text_before(headings, index)
  } by {
    finds_heading_before(
      index,
      headings[index].first,
      headings,
      cells,
      direction,
      tiers,
      lines,
      continuations,
    )
  }
}

// Going back from a heading over blanks, the first cell that's met is reached by the one before it.
proof fn finds_heading_before(
  index: Int,
  end: Int,
  headings: [Frozen<Heading>],
  cells: [List<Text>],
  direction: Direction,
  tiers: [Tier],
  lines: kinds.Kinds,
  continuations: [Text],
) {
  require layout.have_own_names(tiers), heading.are_in_order(headings, tiers)
  require heading.are_written(headings, cells, direction, tiers, lines, continuations)
  require heading.miss_no_text(headings, cells, direction, tiers, lines, continuations)
  require 0 <= index < headings.size, 0 <= end <= headings[index].first
  require if index > 0 and headings[index - 1].tier == headings[index].tier {
    headings[index - 1].first < end
  }

  decreases end

  depth = headings[index].value.depth(tiers)
  last = heading.last_headings(cells, direction, tiers, end, lines, continuations)
  claim last[depth] == heading.text_before(headings, index)

  if end == 0 { return }
  line = end - 1
  if heading.is_text_for("", cells, direction, tiers, depth, line, lines, continuations) {
    finds_heading_before(index, line, headings, cells, direction, tiers, lines, continuations)
  } else {
    // A heading reaches that line, and only the one just before can.
    prove index > 0 and headings[index - 1].text == last[depth]
  }
}
