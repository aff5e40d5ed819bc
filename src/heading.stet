// A heading, and the rules that the headings along one side of a grid keep.
import ./continuation { carries_on, heading_after }
import ./grid { Position, indent_at, tidied_at }
import ./kinds { Kind }
import ./layout { Tier }
import ./sharing { reads_as_panel, takes }
import ./side { Side }

pub data Heading {
  tier: Text,
  // Without its indent and line breaks.
  text: Text,
  // Where it's written.
  at: Position,
  // The first and last of the rows or columns that it reaches.
  first: Size,
  last: Size,
}

// What a heading says, wherever it's written.
pub data Name { tier: Text, text: Text }

pub fn names(headings: [Frozen<Heading>]) -> List<Name> {
  claim result == names_of(headings)

  headings.map(heading => Name { tier: heading.tier, text: heading.text })
}

pub spec fn names_of(headings: [Frozen<Heading>]) -> [Name] {
  headings.map(heading => Name { tier: heading.tier, text: heading.text })
}

pub spec fn Heading.reaches(self, line: Int) -> Bool { @first <= line <= @last }

// Its tier's place among the tiers, with 0 for the outermost.
pub spec fn Heading.depth(self, tiers: [Tier]) -> Int {
  tiers.find_where(tier => tier.name == @tier) else -1
}

pub spec fn is_reached(headings: [Frozen<Heading>], tiers: [Tier], depth: Int, line: Int) -> Bool {
  any heading in headings {
    heading.value.depth(tiers) == depth and heading.value.reaches(line)
  }
}

// Whether the very same headings reach two lines, in the tiers above this one.
pub spec fn share_parents(
  headings: [Frozen<Heading>],
  tiers: [Tier],
  depth: Int,
  a: Int,
  b: Int,
) -> Bool {
  every heading in headings {
    if heading.value.depth(tiers) < depth { heading.value.reaches(a) == heading.value.reaches(b) }
  }
}

// What's written for a line in a tier. That's nothing unless it's a line of data, or if the heading
// there belongs to another tier. `last` has the text of each tier's last heading before the line.
pub spec fn written_on(side: Side, depth: Int, line: Int, last: [Text]) -> Text {
  opaque
  kinds = side.kinds()
  if depth < 0 or depth >= side.tiers.size or line < 0 or line >= kinds.size { return "" }
  at = side.position(side.tiers[depth], line)
  is_a_panel = reads_as_panel(side, at, last)
  if kinds[line] is not :data
      or not takes(side.tiers, depth, indent_at(side.cells, at), is_a_panel) {
    return ""
  }

  tidied_at(side.cells, at)
}

// The text of each tier's last heading before a line, which is empty if it has had none.
pub spec fn last_headings(side: Side, line: Int) -> [Text] {
  decreases line

  claim result.size == side.tiers.size

  if line <= 0 { return side.tiers.map(_ => Text("")) }
  last = last_headings(side, line - 1)
  range_list(0, side.tiers.size).map(depth => {
    text = written_on(side, depth, line - 1, last)
    heading_after(last[depth], text, side.continuations.listed)
  })
}

// A line's text in a tier is what's written there, or the heading that this carries on.
pub spec fn is_text_for(text: Str, side: Side, depth: Int, line: Size) -> Bool {
  claim if result {
    last = last_headings(side, line)
    written = written_on(side, depth, line, last)
    (text == "") == (written == "")
      and (text == written or carries_on(written, text, side.continuations.listed))
  }

  if depth < 0 or depth >= side.tiers.size or line >= side.kinds().size { return false }
  last = last_headings(side, line)
  written = written_on(side, depth, line, last)
  if written == "" { return text == "" }
  text == heading_after(last[depth], written, side.continuations.listed)
}

pub spec fn are_right(headings: [Frozen<Heading>], side: Side) -> Bool {
  are_written(headings, side)
    and are_nested(headings, side.tiers)
    and miss_no_text(headings, side)
    and none_stops_short(headings, side.tiers, side.kinds())
}

// Each heading is a text in one of the tiers, and its reach runs from there to a line of data.
pub spec fn are_written(headings: [Frozen<Heading>], side: Side) -> Bool {
  kinds = side.kinds()
  every heading in headings {
    heading.value.depth(side.tiers) >= 0
      and heading.at == side.position(side.tiers[heading.value.depth(side.tiers)], heading.first)
      and heading.first <= heading.last < kinds.size
      and not heading.text.is_empty()
      and is_text_for(heading.text, side, heading.value.depth(side.tiers), heading.first)
      and kinds[heading.last] is :data
  }
}

// A heading that shares a line with one in a tier above is wholly inside it, and no two in a tier
// share a line.
pub spec fn are_nested(headings: [Frozen<Heading>], tiers: [Tier]) -> Bool {
  are_in_order(headings, tiers) and every outer in headings {
    every inner in headings {
      if outer.value.depth(tiers) < inner.value.depth(tiers)
          and inner.first <= outer.last
          and outer.first <= inner.last {
        outer.first <= inner.first and inner.last <= outer.last
      }
    }
  }
}

pub spec fn are_in_order(headings: [Frozen<Heading>], tiers: [Tier]) -> Bool {
  every index, later in headings {
    every earlier in headings[..index] {
      earlier.value.depth(tiers) < later.value.depth(tiers)
        or (earlier.tier == later.tier and earlier.last < later.first)
    }
  }
}

// A line of data with a text of its own is reached by a heading that says the same.
pub spec fn miss_no_text(headings: [Frozen<Heading>], side: Side) -> Bool {
  every depth, tier in side.tiers {
    every line in 0..side.kinds().size {
      is_text_for("", side, depth, line) or any heading in headings {
        heading.tier == tier.name
          and heading.value.reaches(line)
          and is_text_for(heading.text, side, depth, line)
      }
    }
  }
}

// A heading reaches every line of data until a new one in a tier above, or another text in its own.
pub spec fn none_stops_short(headings: [Frozen<Heading>], tiers: [Tier], kinds: [Kind]) -> Bool {
  every heading in headings {
    every line in heading.last + 1..kinds.size {
      if kinds[line] is :data {
        any next in headings {
          next.value.cuts_off(heading.value, tiers) and next.first <= line
        }
      }
    }
  }
}

pub spec fn Heading.cuts_off(self, earlier: Heading, tiers: [Tier]) -> Bool {
  earlier.last < @first
    and (@depth(tiers) < earlier.depth(tiers) or (@tier == earlier.tier and @text != earlier.text))
}

// Each heading has its own cell's text, unless that carries on the heading before it in its tier.
// Then it has that one's text, and never the continuation.
pub spec fn are_carried_on(
  headings: [Frozen<Heading>],
  cells: [List<Text>],
  continuations: [Text],
) -> Bool {
  every index, heading in headings {
    (written, before) = (tidied_at(cells, heading.at), text_before(headings, index))
    heading.text == if carries_on(written, before, continuations) { before } else { written }
  }
}

// The text of the heading before this one in its tier, which is empty if it's the first.
pub spec fn text_before(headings: [Frozen<Heading>], index: Int) -> Text {
  has_one = 0 < index < headings.size and headings[index - 1].tier == headings[index].tier
  if has_one { headings[index - 1].text } else { "" }
}
