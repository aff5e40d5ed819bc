// Gets from each line's text to the rule about a heading and the one before it.

part of unstack

proof fn headings_are_carried_on(headings: [Frozen<Heading>], side: Side) {
  require layout.have_own_names(side.tiers)
  require heading.are_right(headings, side)
  claim heading.are_carried_on(headings, side.cells, side.continuations.listed)

  prove every index, each in headings {
    last = heading.last_headings(side, each.first)
    last[each.value.depth(side.tiers)] == heading.text_before(headings, index)
  } by {
    finds_heading_before(index, headings[index].first, headings, side)
  }
}

// Going back from a heading over blanks, the first cell that's met is reached by the one before it.
proof fn finds_heading_before(index: Int, end: Int, headings: [Frozen<Heading>], side: Side) {
  require layout.have_own_names(side.tiers), heading.are_in_order(headings, side.tiers)
  require heading.are_written(headings, side)
  require heading.miss_no_text(headings, side)
  require 0 <= index < headings.size, 0 <= end <= headings[index].first
  require if index > 0 and headings[index - 1].tier == headings[index].tier {
    headings[index - 1].first < end
  }

  decreases end

  depth = headings[index].value.depth(side.tiers)
  last = heading.last_headings(side, end)
  claim last[depth] == heading.text_before(headings, index)

  if end == 0 { return }
  line = end - 1
  if heading.is_text_for("", side, depth, line) {
    finds_heading_before(index, line, headings, side)
  } else {
    // A heading reaches that line, and only the one just before can.
    prove index > 0 and headings[index - 1].text == last[depth]
  }
}
