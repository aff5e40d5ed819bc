// Gets from the runs of each tier to the rules about headings.

part of band

// Whether a heading is a run that starts at a text, up to its last line of data.
spec fn is_run(heading: Heading, texts: [Text], runs: Runs, kinds: [Kind]) -> Bool {
  texts.size == runs.starts.size == kinds.size
    and heading.first <= heading.last < kinds.size
    and not heading.text.is_empty()
    and heading.text == texts[heading.first]
    and runs.starts[heading.last] == heading.first
    and kinds[heading.last] is :data
    and every line in heading.last + 1..kinds.size {
      runs.starts[line] != heading.first or kinds[line] is not :data
    }
}

spec fn are_runs(
  headings: [Frozen<Heading>],
  side: Side,
  texts: [List<Text>],
  levels: [Runs],
) -> Bool {
  texts.size == side.tiers.size
    and levels.size == side.tiers.size + 1
    and every heading in headings {
      depth = heading.value.depth(side.tiers)
      depth >= 0
        and heading.at == side.position(side.tiers[depth], heading.first)
        and is_run(heading.value, texts[depth], levels[depth + 1], side.kinds())
    }
}

// Whether a text that starts a run on this line has its heading.
spec fn has_heading(
  headings: [Frozen<Heading>],
  tier: Tier,
  texts: [Text],
  runs: Runs,
  line: Size,
) -> Bool {
  if line < texts.size and not texts[line].is_empty() and runs.starts.get(line) == line {
    any heading in headings { heading.tier == tier.name and heading.first == line }
  }
}

spec fn are_sound(side: Side, texts: [List<Text>], levels: [Runs]) -> Bool {
  have_own_names(side.tiers)
    and texts.size == side.tiers.size
    and are_levels(levels, side.kinds().size, texts)
    and every in_tier in texts {
      every line, text in in_tier { text.is_empty() or side.kinds()[line] is :data }
    }
}

proof fn reaches_are_nested(
  headings: [Frozen<Heading>],
  side: Side,
  texts: [List<Text>],
  levels: [Runs],
) {
  require are_sound(side, texts, levels), are_in_order(headings, side.tiers)
  require are_runs(headings, side, texts, levels)
  claim are_nested(headings, side.tiers)
}

proof fn reaches_are_whole(
  headings: [Frozen<Heading>],
  side: Side,
  texts: [List<Text>],
  levels: [Runs],
) {
  require are_sound(side, texts, levels)
  require are_runs(headings, side, texts, levels)
  require every depth, tier in side.tiers {
    every line in 0..side.kinds().size {
      has_heading(headings, tier, texts[depth], levels[depth + 1], line)
    }
  }

  claim none_stops_short(headings, side.tiers, side.kinds())
  claim every depth, in_tier in texts {
    every line, text in in_tier {
      text.is_empty() or any heading in headings {
        heading.tier == side.tiers[depth].name
          and heading.value.reaches(line)
          and heading.text == text
      }
    }
  }

  prove every heading in headings {
    every line in heading.last + 1..side.kinds().size {
      if side.kinds()[line] is :data {
        any next in headings {
          next.value.cuts_off(heading.value, side.tiers) and next.first <= line
        }
      }
    }
  } by {
    is_cut_off(heading, line, headings, side, texts, levels)
  }
}

// The next run starts at a text, and that text's heading is the one that ends this one.
proof fn is_cut_off(
  heading: Frozen<Heading>,
  line: Int,
  headings: [Frozen<Heading>],
  side: Side,
  texts: [List<Text>],
  levels: [Runs],
) {
  require are_sound(side, texts, levels)
  require are_runs(headings, side, texts, levels)
  require every depth, tier in side.tiers {
    every at in 0..side.kinds().size {
      has_heading(headings, tier, texts[depth], levels[depth + 1], at)
    }
  }

  require headings.has(heading),
    heading.last < line < side.kinds().size,
    side.kinds()[line] is :data
  claim any next in headings {
    next.value.cuts_off(heading.value, side.tiers) and next.first <= line
  }

  own = heading.value.depth(side.tiers)
  runs = levels[own + 1]
  edge = runs.last_of(heading.last) + 1

  // A new run starts there, so one of these tiers has a text on that line.
  prove runs.starts[edge] == edge
  reach.starts_at_a_text(levels, side.kinds().size, texts, own, edge)
}

proof fn reaches_are_runs(
  headings: [Frozen<Heading>],
  side: Side,
  texts: [List<Text>],
  levels: [Runs],
) {
  require are_sound(side, texts, levels)
  require are_runs(headings, side, texts, levels)
  require every depth, tier in side.tiers {
    every line in 0..side.kinds().size {
      has_heading(headings, tier, texts[depth], levels[depth + 1], line)
    }
  }

  claim every depth, in_tier in texts {
    every line, kind in side.kinds() {
      if kind is :data {
        is_reached(headings, side.tiers, depth, line)
          == not in_tier[levels[depth + 1].starts[line]].is_empty()
      }
    }
  }

  claim every depth in 0..side.tiers.size {
    every b in 0..side.kinds().size {
      every a in 0..b {
        if side.kinds()[a] is :data and side.kinds()[b] is :data {
          share_parents(headings, side.tiers, depth, a, b)
            == (levels[depth].starts[a] == levels[depth].starts[b])
        }
      }
    }
  } by {
    parents_are_runs(depth, a, b, headings, side, texts, levels)
  }
}

// If the later line is in another run, that run starts at a text whose heading reaches only it.
proof fn parents_are_runs(
  depth: Int,
  a: Int,
  b: Int,
  headings: [Frozen<Heading>],
  side: Side,
  texts: [List<Text>],
  levels: [Runs],
) {
  require are_sound(side, texts, levels)
  require are_runs(headings, side, texts, levels)
  require every outer, tier in side.tiers {
    every line in 0..side.kinds().size {
      has_heading(headings, tier, texts[outer], levels[outer + 1], line)
    }
  }

  require 0 <= depth < side.tiers.size, 0 <= a < b < side.kinds().size
  claim if side.kinds()[a] is :data and side.kinds()[b] is :data {
    share_parents(headings, side.tiers, depth, a, b)
      == (levels[depth].starts[a] == levels[depth].starts[b])
  }

  start = levels[depth].starts[b]
  if a < start {
    reach.starts_at_a_text(levels, side.kinds().size, texts, depth - 1, start)
  }
}
