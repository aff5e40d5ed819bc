// Works out how far headings reach.
//
// A tier is a list of labels, one for each line, which is empty where nothing is written. It
// divides the lines into runs. A run that starts at a label is the reach of that heading. One that
// starts at a blank has no heading in this tier, because its parent began without one.

// For each line, the line where its run starts.
pub type Runs { pub readonly starts: List<Size> }
  claim every line, start in @starts { start <= line }
  claim every line in 1..@starts.size {
    @starts[line] == line or @starts[line] == @starts[line - 1]
  }

// Whether each line is in the same outer run as the line where its own run starts.
pub spec fn Runs.is_inside(self, outer: Runs) -> Bool {
  @starts.size == outer.starts.size
    and every line, start in @starts { outer.starts[start] == outer.starts[line] }
}

// The parent of the outermost tier: one run over all the lines.
pub fn Runs.whole(line_count: Size) -> Runs {
  claim result.starts.size == line_count and every start in result.starts { start == 0 }

  Runs { starts: List.filled(line_count, Size(0)) }
}

// Divides a parent tier's runs by the labels of the next tier. A blank continues a heading, and so
// does the same label written again.
pub fn Runs.divide(self, labels: [Text]) -> Runs {
  require labels.size == @starts.size

  claim result.starts.size == labels.size

  // No heading reaches past the edge of its parent.
  claim result.is_inside(self)

  // No label is passed over: a line with one of its own is in a run that starts with it.
  claim every line, start in result.starts {
    labels[line].is_empty() or labels[line] == labels[start]
  }

  // No heading stops short: only its parent's edge or another label ends it.
  claim every line in 1..labels.size {
    if result.starts[line] == line {
      @starts[line] == line
        or (not labels[line].is_empty() and labels[line] != labels[result.starts[line - 1]])
    }
  }

  var starts = List<Size>()
  for line, label in labels {
    continues = @starts[line] < line and (label.is_empty() or label == labels[starts[line - 1]])
    starts.push(if continues { starts[line - 1] } else { line })
  }

  Runs { starts }
}

// Returns the last line of the run that has the given line.
pub fn Runs.last_of(self, line: Size) -> Size {
  require line < @starts.size

  @starts.partition_point(start => start <= line) - 1
}

// Returns the runs of the whole table, and then those of each tier from the outermost in.
pub fn nest(line_count: Size, tiers: [List<Text>]) -> List<Runs> {
  require tiers.all(labels => labels.size == line_count)

  claim result.size == tiers.size + 1 and every runs in result { runs.starts.size == line_count }

  // No heading reaches past the edge of any heading above it.
  claim every inner in 0..result.size {
    every outer in 0..inner { result[inner].is_inside(result[outer]) }
  }

  var levels: List<Runs> = [Runs.whole(line_count)]
  for tier, labels in tiers {
    invariant levels.size == tier + 1 and every runs in levels { runs.starts.size == line_count }
    invariant every inner in 0..levels.size {
      every outer in 0..inner { levels[inner].is_inside(levels[outer]) }
    }

    levels.push(levels[tier].divide(labels))
  }

  levels
}
