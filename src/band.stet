// The headings along one side of a grid.

part proofs/band

import ./continuation { Continuations, heading_after }
import ./grid { indent, text_at, tidy }
import ./heading {
  Heading, are_in_order, are_nested, are_written, is_text_for, is_reached, last_headings,
  miss_no_text, none_stops_short, share_parents, written_on,
}
import ./kinds { Kind }
import ./layout { Tier, can_share, have_own_names }
import ./reach { Runs, are_levels }
import ./sharing { is_panel, tier_for }
import ./side { Side }

pub type Band {
  pub readonly side: Side,
  // For each tier, what's written on each line, or the heading that this carries on.
  pub readonly texts: List<List<Text>>,
  // The runs of the whole table and then of each tier, so a tier's index finds its parent's.
  pub readonly levels: List<Runs>,
  // Every heading, a tier at a time.
  pub readonly headings: List<Frozen<Heading>>,
  // For each line, the headings that reach it, from the outermost in.
  pub readonly over: List<List<Frozen<Heading>>>,
}
  claim are_levels(@levels, @over.size, @texts)
  claim @side.kinds().size == @over.size and @side.tiers.size == @texts.size

// Whether the runs and the headings agree about what each line's text is.
pub spec fn Band.has_texts_of_its_headings(self) -> Bool {
  every heading in @headings {
    depth = heading.value.depth(@side.tiers)
    0 <= depth < @texts.size
      and heading.last < @over.size
      and every line in heading.first..heading.last + 1 {
        @texts[depth][@levels[depth + 1].starts[line]] == heading.text
      }
  }
}

// Whether they agree about where one line has headings, and whether a later one has its parents.
pub spec fn Band.runs_match_headings(self, line: Size, other: Size) -> Bool {
  line < @over.size and other < @over.size and every depth in 0..@texts.size {
    is_reached(@headings, @side.tiers, depth, line) == @is_headed(depth, line)
      and if line < other {
        share_parents(@headings, @side.tiers, depth, line, other)
          == (@levels[depth].starts[line] == @levels[depth].starts[other])
      }
  }
}

// Reads the headings of a grid's rows, or those of its columns.
// allow(slow-guard): there are only a few tiers.
pub fn Band.read(take side: Side) -> Band {
  require every a in 0..side.tiers.size {
    every b in 0..a { side.tiers[a].name != side.tiers[b].name }
  }

  require if side.direction is :row {
    side.lines.rows.size == side.cells.size
  } else {
    side.tiers.all(tier => tier.at < side.cells.size)
  }

  claim identical(result.side, old side)
  claim every line, reaching in result.over {
    reaching == result.headings.filter(heading => heading.value.reaches(line))
  }

  claim if can_share(side.tiers) {
    every depth, in_tier in result.texts {
      every line, text in in_tier { is_text_for(text, side, depth, line) }
    }
  }

  claim result.has_texts_of_its_headings()
  claim every a in 0..side.kinds().size {
    every b in 0..side.kinds().size {
      if side.kinds()[a] is :data and side.kinds()[b] is :data { result.runs_match_headings(a, b) }
    }
  }

  claim if can_share(side.tiers) { are_written(result.headings, side) }
  claim are_nested(result.headings, side.tiers)
  claim if can_share(side.tiers) { miss_no_text(result.headings, side) }
  claim none_stops_short(result.headings, side.tiers, side.kinds())

  texts = texts_of(side)
  levels = reach.nest(side.kinds().size, texts)
  headings = headings_of(side, texts, levels)
  proof reaches_are_nested(headings, side, texts, levels)
  proof reaches_are_whole(headings, side, texts, levels)
  proof reaches_are_runs(headings, side, texts, levels)
  over = spread(headings, side.kinds().size)
  Band { side, texts, levels, headings, over }
}

pub fn Band.is_headed(self, depth: Size, line: Size) -> Bool {
  require depth < @texts.size and line < @over.size

  not @texts[depth][@levels[depth + 1].starts[line]].is_empty()
}

// Whether a line has no heading in a tier, though it has one in a tier below.
pub fn Band.skips(self, depth: Size, line: Size) -> Bool {
  require depth < @texts.size and line < @over.size

  claim result
    == (not @is_headed(depth, line)
      and any below in depth + 1..@texts.size { @is_headed(below, line) })

  if @is_headed(depth, line) { return false }
  for below in depth + 1..@texts.size {
    if @is_headed(below, line) { return true }
  }

  false
}

// Whether a line skips a tier in which a later line under the same parents has a heading. Lines
// that aren't counted play no part.
pub spec fn Band.is_early(self, depth: Size, line: Size, counted: [Bool]) -> Bool {
  depth < @texts.size
    and line < counted.size == @over.size
    and counted[line]
    and @skips(depth, line)
    and any later in line + 1..counted.size {
      counted[later]
        and @is_headed(depth, later)
        and @levels[depth].starts[later] == @levels[depth].starts[line]
    }
}

// Returns the early lines in order. A run has no gaps, so only the next headed line can matter.
pub fn Band.early_lines(self, depth: Size, counted: [Bool]) -> List<Size> {
  require depth < @texts.size and counted.size == @over.size

  claim every line: Size { result.has(line) == @is_early(depth, line, counted) }

  parents = @levels[depth].starts
  var lines = List<Size>(), next_headed: Size? = none
  for line in reverse 0..counted.size {
    invariant if next_headed is some(next) {
      line <= next < counted.size and counted[next] and @is_headed(depth, next)
    }

    invariant every later in line..(next_headed else counted.size) {
      not (counted[later] and @is_headed(depth, later))
    }

    invariant every done: Size {
      lines.has(done) == (line <= done and @is_early(depth, done, counted))
    }

    if not counted[line] { continue }
    if @is_headed(depth, line) {
      next_headed = line
    } else if next_headed is some(next) and parents[next] == parents[line] and @skips(depth, line) {
      lines.push(line)
    }
  }

  lines.reversed()
}

// Puts a heading's text in place of each cell that carries it on. That's then one heading written
// again, which reaches on as far as its parent lets it. The tiers are read together, since a cell's
// tier may depend on the last heading in another.
fn texts_of(side: Side) -> List<List<Text>> {
  proved require side.is_in_grid()

  spec kinds = side.kinds()
  claim result.size == side.tiers.size
  claim every in_tier in result { in_tier.size == kinds.size and are_on_data(in_tier, kinds) }
  claim if can_share(side.tiers) {
    every depth, in_tier in result {
      every line, text in in_tier { is_text_for(text, side, depth, line) }
    }
  }

  var texts = List.filled(side.tiers.size, List<Text>())
  var last = List.filled(side.tiers.size, Text(""))
  for line in 0..side.kinds().size {
    invariant every in_tier in texts { in_tier.size == line and are_on_data(in_tier, kinds) }
    invariant if can_share(side.tiers) {
      last == last_headings(side, line) and every depth, in_tier in texts {
        every done, text in in_tier { is_text_for(text, side, depth, done) }
      }
    }

    add_line(texts_on(side, line, last), edit texts, edit last, side.continuations)
  }

  texts
}

spec fn are_on_data(in_tier: [Text], kinds: [Kind]) -> Bool {
  in_tier.size <= kinds.size
    and every line, text in in_tier { text.is_empty() or kinds[line] is :data }
}

// Returns what's written for a line in each tier.
fn texts_on(side: Side, line: Size, last: [Text]) -> List<Text> {
  proved require side.is_in_grid()
  proved require line < side.kinds().size and last.size == side.tiers.size

  claim result.size == side.tiers.size
  claim every text in result { text.is_empty() or side.kinds()[line] is :data }
  claim if can_share(side.tiers) {
    every depth, text in result { text == written_on(side, depth, line, last) }
  }

  List.filled_by(side.tiers.size, depth => {
    if side.kinds()[line] is not :data { return Text("") }
    at = side.position(side.tiers[depth], line)
    text = text_at(side.cells, at.row, at.column)
    is_a_panel = is_panel(side, at, last)
    owner = tier_for(side.tiers, side.tiers[depth].at, indent(text), is_a_panel)
    if owner == depth { tidy(text) } else { Text("") }
  })
}

fn add_line(
  written: [Text],
  edit texts: List<List<Text>>,
  edit last: List<Text>,
  continuations: Continuations,
) {
  proved require written.size == texts.size == last.size

  claim written.size == texts.size == last.size
  claim every depth, text in written {
    last[depth] == heading_after((old last)[depth], text, continuations.listed)
      and texts[depth] == (old texts)[depth] + [if text == "" { text } else { last[depth] }]
  }

  for depth, text in written {
    if not text.is_empty() and not continuations.is_carried(text, last[depth]) {
      last[depth] = text
    }

    texts[depth].push(if text.is_empty() { text } else { last[depth] })
  }
}

fn headings_of(side: Side, texts: [List<Text>], levels: [Runs]) -> List<Frozen<Heading>> {
  proved require are_sound(side, texts, levels)

  claim are_runs(result, side, texts, levels)
  claim are_in_order(result, side.tiers)
  claim every depth, tier in side.tiers {
    every line in 0..side.kinds().size {
      has_heading(result, tier, texts[depth], levels[depth + 1], line)
    }
  }

  var headings = List<Frozen<Heading>>()
  for depth, tier in side.tiers {
    invariant every heading in headings { heading.value.depth(side.tiers) < depth }

    headings.append(headings_in(side, tier, texts[depth], levels[depth + 1]))
  }

  headings
}

fn headings_in(side: Side, tier: Tier, texts: [Text], runs: Runs) -> List<Frozen<Heading>> {
  proved require texts.size == runs.starts.size == side.kinds().size
  proved require every line, text in texts { text.is_empty() or side.kinds()[line] is :data }

  claim every heading in result {
    heading.tier == tier.name
      and heading.at == side.position(tier, heading.first)
      and is_run(heading.value, texts, runs, side.kinds())
  }

  claim every index, later in result {
    every earlier in result[..index] { earlier.last < later.first }
  }

  claim every line in 0..side.kinds().size { has_heading(result, tier, texts, runs, line) }

  var headings = List<Frozen<Heading>>()
  for first, text in texts {
    invariant every heading in headings {
      heading.first < first
        and heading.tier == tier.name
        and heading.at == side.position(tier, heading.first)
        and is_run(heading.value, texts, runs, side.kinds())
    }

    if text.is_empty() or runs.starts[first] != first { continue }

    // A run may end with spacers and notes, which aren't part of the heading's reach.
    var last = runs.last_of(first)
    while side.kinds()[last] is not :data {
      invariant every line in last + 1..side.kinds().size {
        runs.starts[line] != first or side.kinds()[line] is not :data
      }

      last -= 1
    }

    at = side.position(tier, first)
    headings.push(Frozen.of(Heading { tier: tier.name, text, at, first, last }))
  }

  headings
}

// Returns the headings that reach each line.
fn spread(headings: [Frozen<Heading>], line_count: Size) -> List<List<Frozen<Heading>>> {
  proved require every heading in headings { heading.last < line_count }

  claim result.size == line_count
  claim every line, reaching in result {
    reaching == headings.filter(heading => heading.value.reaches(line))
  }

  var over = List.filled(line_count, List<Frozen<Heading>>())
  for heading in headings {
    for reached in heading.first..heading.last + 1 { over[reached].push(heading) }
  }

  over
}
