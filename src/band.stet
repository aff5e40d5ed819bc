// The headings along one side of a grid.
import ./grid { Position, text_at, tidy }
import ./kinds { Kind }
import ./layout { Direction, Tier }
import ./reach { Runs }

pub data Heading {
  tier: Text,
  // Without its indent and line breaks.
  text: Text,
  // Where it's written.
  at: Position,
  // The first and last of the rows or columns that it reaches.
  first: Size,
  last: Size,
}

pub data Band {
  // For each tier, what's written on each line.
  labels: List<List<Text>>,
  // The runs of the whole table and then of each tier, so a tier's index finds its parent's.
  levels: List<Runs>,
  // Every heading, a tier at a time.
  headings: List<Frozen<Heading>>,
  // For each line, the headings that reach it, from the outermost in.
  over: List<List<Frozen<Heading>>>,
}

// Reads the headings of a grid's rows, or those of its columns.
pub fn Band.read(cells: [List<Text>], direction: Direction, tiers: [Tier], kinds: [Kind]) -> Band {
  labels = tiers.map(tier => List.filled_by(kinds.size, line => {
    at = position(direction, tier, line)
    if kinds[line] is :data { tidy(text_at(cells, at.row, at.column)) } else { Text("") }
  }))

  levels = reach.nest(kinds.size, labels)
  var headings = List<Frozen<Heading>>(), over = List.filled(kinds.size, List<Frozen<Heading>>())
  for depth, tier in tiers {
    runs = levels[depth + 1]
    for first, text in labels[depth] {
      if text.is_empty() or runs.starts[first] != first { continue }

      // A run may end with spacers and notes, which aren't part of the heading's reach.
      var last = runs.last_of(first)
      while kinds[last] is not :data { last -= 1 }

      at = position(direction, tier, first)
      heading = Frozen.of(Heading { tier: tier.name, text, at, first, last })
      for line in first..=last { over[line].push(heading) }
      headings.push(heading)
    }
  }

  Band { labels, levels, headings, over }
}

// Returns the text of a line's heading in one tier, which is empty if it has none there.
pub fn Band.text(self, depth: Size, line: Size) -> Str {
  @labels[depth][@levels[depth + 1].starts[line]]
}

// Returns each line's text in every tier.
pub fn Band.paths(self) -> List<List<Text>> {
  List.filled_by(
    @over.size,
    line => List.filled_by(@labels.size, depth => Text(@text(depth, line))),
  )
}

fn position(direction: Direction, tier: Tier, line: Size) -> Position {
  match direction {
    :row => Position { row: line, column: tier.at }
    :column => Position { row: tier.at, column: line }
  }
}
