// Works out how far headings reach.
//
// A tier is a list of texts, one for each line, which is empty where nothing is written. It
// divides the lines into runs. A run that starts at a text is the reach of that heading. One that
// starts at a blank has no heading in this tier, because its parent began without one.
import ./span { Span }

// For each line, the line where its run starts.
pub type Runs { pub readonly starts: List<Size> }
  claim every line, start in @starts { start <= line }
  claim every line in 1..@starts.size {
    @starts[line] == line or @starts[line] == @starts[line - 1]
  }
  claim every line, start in @starts {
    every between in start..line { @starts[between] == start }
  }

// Whether each line is in the same outer run as the line where its own run starts.
pub spec fn Runs.is_inside(self, outer: Runs) -> Bool {
  @starts.size == outer.starts.size
    and every line, start in @starts { outer.starts[start] == outer.starts[line] }
}

// The parent of the outermost tier: one run over all the lines.
pub fn Runs.whole(line_count: Size) -> Runs {
  claim result.starts.size == line_count and every start in result.starts { start == 0 }

  Runs { starts: List.filled(line_count, Size(0)) }
}

// Whether these are the runs that a tier's texts make under a parent.
pub spec fn Runs.divides(self, parent: Runs, texts: [Text]) -> Bool {
  @starts.size == texts.size
    // No heading reaches past the edge of its parent.
    and @is_inside(parent)
    // No text is passed over: a line with one of its own is in a run that starts with it.
    and (every line, start in @starts { texts[line].is_empty() or texts[line] == texts[start] })
    // No heading stops short: only its parent's edge or another text ends it.
    and every line in 1..texts.size {
      if @starts[line] == line {
        parent.starts[line] == line
          or (not texts[line].is_empty() and texts[line] != texts[@starts[line - 1]])
      }
    }
}

// Divides a parent tier's runs by the texts of the next tier. A blank continues a heading, and so
// does the same text written again.
pub fn Runs.divide(self, texts: [Text]) -> Runs {
  require texts.size == @starts.size

  claim result.divides(self, texts)

  var starts = List<Size>()
  for line, text in texts {
    continues = @starts[line] < line and (text.is_empty() or text == texts[starts[line - 1]])
    starts.push(if continues { starts[line - 1] } else { line })
  }

  Runs { starts }
}

// Returns the last line of the run that has the given line.
pub fn Runs.last_of(self, line: Size) -> Size {
  require line < @starts.size

  claim line <= result < @starts.size
  claim every other, start in @starts {
    (start == @starts[line]) == (@starts[line] <= other <= result)
  }

  @starts.partition_point(start => start <= line) - 1
}

// Returns all of the run that has the given line.
pub fn Runs.span_of(self, line: Size) -> Span {
  require line < @starts.size

  claim result.first == @starts[line] and line < result.end <= @starts.size
  claim every other, start in @starts { result.has(other) == (start == @starts[line]) }

  Span { first: @starts[line], end: @last_of(line) + 1 }
}

// Whether these are the runs of the whole table, and then those of each tier from the outermost in.
pub spec fn are_levels(levels: [Runs], line_count: Size, tiers: [List<Text>]) -> Bool {
  levels.size == tiers.size + 1
    and (every runs in levels { runs.starts.size == line_count })
    and (every start in levels[0].starts { start == 0 })
    and (every depth, texts in tiers { levels[depth + 1].divides(levels[depth], texts) })
    // No heading reaches past the edge of any heading above it.
    and every inner in 0..levels.size {
      every outer in 0..inner { levels[inner].is_inside(levels[outer]) }
    }
}

pub fn nest(line_count: Size, tiers: [List<Text>]) -> List<Runs> {
  require tiers.all(texts => texts.size == line_count)

  claim are_levels(result, line_count, tiers)

  var levels: List<Runs> = [Runs.whole(line_count)]
  for tier, texts in tiers {
    invariant are_levels(levels, line_count, tiers[..tier])

    levels.push(levels[tier].divide(texts))
  }

  levels
}

// Returns the tier whose text starts a run, which is the run's own or one above it.
pub spec fn starter(levels: [Runs], depth: Int, line: Int) -> Int {
  decreases depth

  if 0 < depth < levels.size and levels[depth].starts.get(line) == line {
    starter(levels, depth - 1, line)
  } else {
    depth
  }
}

// Every run but the first starts at a text, in its own tier or one above it.
pub proof fn starts_at_a_text(
  levels: [Runs],
  line_count: Size,
  tiers: [List<Text>],
  depth: Int,
  line: Int,
) {
  require are_levels(levels, line_count, tiers), 0 <= depth < tiers.size, 0 < line < line_count
  require levels[depth + 1].starts[line] == line
  claim 0 <= starter(levels, depth, line) <= depth
  claim levels[starter(levels, depth, line) + 1].starts[line] == line
  claim levels[starter(levels, depth, line)].starts[line] != line

  if levels[depth].starts[line] == line {
    starts_at_a_text(levels, line_count, tiers, depth - 1, line)
  }
}
