// Finds the lines that are marked as subtotals, and the lines of data that each one covers.
import unicode
import ./band { Band }
import ./grid { tidy }
import ./kinds { Kind }
import ./layout { Mark }

pub data Covers {
  // For each line of subtotals, the lines that it covers, in order.
  lines: Map<Size, Frozen<List<Size>>>,
  // The marks that found no line.
  unused: List<Mark>,
}

// A line of data covers only itself.
pub fn Covers.of(self, line: Size) -> Frozen<List<Size>> {
  @lines.get(line) else Frozen.of([line].list())
}

// Changes the kind of each marked line to :subtotal.
pub fn mark_subtotals(band: Band, marks: [Mark], edit kinds: List<Kind>) -> Covers {
  if marks.is_empty() { return Covers { lines: Map(), unused: [] } }
  var finder = Finder.new(band, marks), scopes = Map<Size, Scope>()
  for line, edit kind in kinds {
    if kind is :data and finder.scope(line) is some(scope) {
      kind = :subtotal
      scopes[line] = scope
    }
  }

  var lines = Map<Size, Frozen<List<Size>>>()
  for line, scope in scopes { lines[line] = Frozen.of(finder.covered(scope, kinds)) }
  Covers { lines, unused: marks.filter(mark => not finder.used.has(mark)) }
}

// A subtotal covers the lines of data in a range that have the wanted headings.
data Scope { first: Size, end: Size, wanted: List<Wanted> = [] }
data Wanted { depth: Size, key: Text }

// A line's heading in one tier. The key is empty if it has none.
data Label { key: Text, mark: Mark? }

type Finder {
  band: read Band,
  // For each tier, each line's label.
  labels: List<List<Label>>,
  // The lines that have each key in each tier, in order.
  lines_with: Map<(Size, Text), List<Size>>,
  used: Set<Mark>,
}

fn Finder.new(band: Band, marks: [Mark]) -> Finder {
  patterns = marks.map(mark => key_of(mark.label()))
  var labels = List<List<Label>>(), lines_with = Map<(Size, Text), List<Size>>()
  for depth, texts in band.labels {
    var tier = List<Label>()
    for line, start in band.levels[depth + 1].starts {
      label = if start < line { tier[start] } else { label_of(texts[line], marks, patterns) }
      lines_with.get_or_insert((depth, label.key), []).push(line)
      tier.push(label)
    }

    labels.push(tier)
  }

  Finder { band, labels, lines_with, used: Set() }
}

// Marks ignore case, so that "Total" finds "TOTAL".
fn key_of(text: Str) -> Text { unicode.name_key(tidy(text)) }

fn label_of(text: Str, marks: [Mark], patterns: [Text]) -> Label {
  key = key_of(text)
  for at, pattern in patterns {
    if not key.is_empty() and matched(pattern, key) is not none {
      return Label { key, mark: marks[at] }
    }
  }

  Label { key, mark: none }
}

// If the key fits the pattern, returns the part of it that the * stands for.
fn matched(pattern: Str, key: Str) -> Str? {
  (before, after) = pattern.cut('*')
  rest = try key.strip_prefix(before)
  if after is some(ending) {
    rest.strip_suffix(ending)
  } else if rest.is_empty() {
    rest
  } else {
    none
  }
}

// Returns what a line covers, or none if it isn't a subtotal. Its outermost mark gives the range.
// The headings under that narrow it, so that "Total / Q1" covers just the first quarters.
fn Finder.scope(edit self, line: Size) -> Scope? {
  outer = try @labels.find_where(tier => tier[line].mark is not none)
  parent = @band.levels[outer]
  var scope = Scope { first: parent.starts[line], end: parent.last_of(line) + 1 }
  for depth in outer..@labels.size {
    label = @labels[depth][line]
    if label.mark is some(mark) {
      @used.add(mark)
    } else if not label.key.is_empty() {
      scope.wanted.push(Wanted { depth, key: label.key })
    }
  }

  scope
}

fn Finder.covered(self, scope: Scope, kinds: [Kind]) -> List<Size> {
  @candidates(scope).filter(line => {
    kinds[line] is :data
      and scope.wanted.all(wanted => @labels[wanted.depth][line].key == wanted.key)
  })
}

// Starts from the rarest wanted heading. Scanning the whole range for each line under "Total" would
// take quadratic time.
fn Finder.candidates(self, scope: Scope) -> List<Size> {
  rarest = scope.wanted.min_by(wanted => @having(wanted, scope).size)
    else return List.filled_by(scope.end - scope.first, at => Size(scope.first + at))
  copy @having(rarest, scope)
}

fn Finder.having(self, wanted: Wanted, scope: Scope) -> [Size] {
  lines = @lines_with.get((wanted.depth, wanted.key)) else return []
  lines[
    lines.partition_point(line => line < scope.first)..lines.partition_point(
      line => line < scope.end
    )
  ]
}
