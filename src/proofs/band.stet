// Gets from the runs of each tier to the rules about headings.

part of band

// Whether a heading is a run that starts at a text, up to its last line of data.
spec fn is_run(heading: Heading, texts: [Text], runs: Runs, kinds: [Kind]) -> Bool {
  texts.size == runs.starts.size == kinds.size
    and heading.first <= heading.last < kinds.size
    and not heading.text.is_empty()
    and heading.text == texts[heading.first]
    and runs.starts[heading.last] == heading.first
    and kinds[heading.last] is :data
    and every line in heading.last + 1..kinds.size {
      runs.starts[line] != heading.first or kinds[line] is not :data
    }
}

spec fn are_runs(
  headings: [Frozen<Heading>],
  direction: Direction,
  tiers: [Tier],
  texts: [List<Text>],
  levels: [Runs],
  kinds: [Kind],
) -> Bool {
  texts.size == tiers.size and levels.size == tiers.size + 1 and every heading in headings {
    depth = heading.value.depth(tiers)
    depth >= 0
      and heading.at == position(direction, tiers[depth], heading.first)
      and is_run(heading.value, texts[depth], levels[depth + 1], kinds)
  }
}

// Whether a text that starts a run on this line has its heading.
spec fn has_heading(
  headings: [Frozen<Heading>],
  tier: Tier,
  texts: [Text],
  runs: Runs,
  line: Size,
) -> Bool {
  if line < texts.size and not texts[line].is_empty() and runs.starts.get(line) == line {
    any heading in headings { heading.tier == tier.name and heading.first == line }
  }
}

spec fn are_sound(tiers: [Tier], texts: [List<Text>], levels: [Runs], kinds: [Kind]) -> Bool {
  have_own_names(tiers)
    and texts.size == tiers.size
    and are_levels(levels, kinds.size, texts)
    and every in_tier in texts {
      every line, text in in_tier { text.is_empty() or kinds[line] is :data }
    }
}

proof fn reaches_are_nested(
  headings: [Frozen<Heading>],
  direction: Direction,
  tiers: [Tier],
  texts: [List<Text>],
  levels: [Runs],
  kinds: [Kind],
) {
  require are_sound(tiers, texts, levels, kinds), are_in_order(headings, tiers)
  require are_runs(headings, direction, tiers, texts, levels, kinds)
  claim are_nested(headings, tiers)
}

proof fn reaches_are_whole(
  headings: [Frozen<Heading>],
  direction: Direction,
  tiers: [Tier],
  texts: [List<Text>],
  levels: [Runs],
  kinds: [Kind],
) {
  require are_sound(tiers, texts, levels, kinds)
  require are_runs(headings, direction, tiers, texts, levels, kinds)
  require every depth, tier in tiers {
    every line in 0..kinds.size {
      has_heading(headings, tier, texts[depth], levels[depth + 1], line)
    }
  }

  claim none_stops_short(headings, tiers, kinds)
  claim every depth, in_tier in texts {
    every line, text in in_tier {
      text.is_empty() or any heading in headings {
        heading.tier == tiers[depth].name and heading.value.reaches(line) and heading.text == text
      }
    }
  }

  prove every heading in headings {
    every line in heading.last + 1..kinds.size {
      if kinds[line] is :data {
        any next in headings {
          next.value.cuts_off(heading.value, tiers) and next.first <= line
        }
      }
    }
  } by {
    is_cut_off(heading, line, headings, direction, tiers, texts, levels, kinds)
  }
}

// The next run starts at a text, and that text's heading is the one that ends this one.
proof fn is_cut_off(
  heading: Frozen<Heading>,
  line: Int,
  headings: [Frozen<Heading>],
  direction: Direction,
  tiers: [Tier],
  texts: [List<Text>],
  levels: [Runs],
  kinds: [Kind],
) {
  require are_sound(tiers, texts, levels, kinds)
  require are_runs(headings, direction, tiers, texts, levels, kinds)
  require every depth, tier in tiers {
    every at in 0..kinds.size {
      has_heading(headings, tier, texts[depth], levels[depth + 1], at)
    }
  }

  require headings.has(heading), heading.last < line < kinds.size, kinds[line] is :data
  claim any next in headings {
    next.value.cuts_off(heading.value, tiers) and next.first <= line
  }

  own = heading.value.depth(tiers)
  runs = levels[own + 1]
  edge = runs.last_of(heading.last) + 1

  // A new run starts there, so one of these tiers has a text on that line.
  prove runs.starts[edge] == edge
  reach.starts_at_a_text(levels, kinds.size, texts, own, edge)
}

proof fn reaches_are_runs(
  headings: [Frozen<Heading>],
  direction: Direction,
  tiers: [Tier],
  texts: [List<Text>],
  levels: [Runs],
  kinds: [Kind],
) {
  require are_sound(tiers, texts, levels, kinds)
  require are_runs(headings, direction, tiers, texts, levels, kinds)
  require every depth, tier in tiers {
    every line in 0..kinds.size {
      has_heading(headings, tier, texts[depth], levels[depth + 1], line)
    }
  }

  claim every depth, in_tier in texts {
    every line, kind in kinds {
      if kind is :data {
        is_reached(headings, tiers, depth, line)
          == not in_tier[levels[depth + 1].starts[line]].is_empty()
      }
    }
  }

  claim every depth in 0..tiers.size {
    every b in 0..kinds.size {
      every a in 0..b {
        if kinds[a] is :data and kinds[b] is :data {
          share_parents(headings, tiers, depth, a, b)
            == (levels[depth].starts[a] == levels[depth].starts[b])
        }
      }
    }
  } by {
    parents_are_runs(depth, a, b, headings, direction, tiers, texts, levels, kinds)
  }
}

// If the later line is in another run, that run starts at a text whose heading reaches only it.
proof fn parents_are_runs(
  depth: Int,
  a: Int,
  b: Int,
  headings: [Frozen<Heading>],
  direction: Direction,
  tiers: [Tier],
  texts: [List<Text>],
  levels: [Runs],
  kinds: [Kind],
) {
  require are_sound(tiers, texts, levels, kinds)
  require are_runs(headings, direction, tiers, texts, levels, kinds)
  require every outer, tier in tiers {
    every line in 0..kinds.size {
      has_heading(headings, tier, texts[outer], levels[outer + 1], line)
    }
  }

  require 0 <= depth < tiers.size, 0 <= a < b < kinds.size
  claim if kinds[a] is :data and kinds[b] is :data {
    share_parents(headings, tiers, depth, a, b)
      == (levels[depth].starts[a] == levels[depth].starts[b])
  }

  start = levels[depth].starts[b]
  if a < start {
    reach.starts_at_a_text(levels, kinds.size, texts, depth - 1, start)
  }
}
