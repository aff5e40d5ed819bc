// Finds the lines that are marked as subtotals, and the lines of data that each one covers.
import unicode
import ./band { Band }
import ./grid { tidy }
import ./kinds { Kind }
import ./layout { Fixed, Mark }

pub data Covers {
  // For each line of subtotals, the lines that it covers, in order.
  lines: Map<Size, Frozen<List<Size>>>,
  // The marks that found no line.
  unused: List<Mark>,
}

// A line of data covers only itself.
pub fn Covers.of(self, line: Size) -> Frozen<List<Size>> {
  @lines.get(line) else Frozen.of([line].list())
}

// Changes the kind of each marked line to :subtotal.
pub fn mark_subtotals(band: Band, marks: [Mark], edit kinds: List<Kind>) -> Covers {
  claim kinds.size == old kinds.size
  claim every line, kind in old kinds {
    kinds[line] == kind or (kind is :data and kinds[line] is :subtotal)
  }

  // Nothing is counted twice by way of another subtotal.
  claim every _, covered in result.lines { are_data(covered.value, kinds) }

  if marks.is_empty() { return Covers { lines: Map(), unused: [] } }
  var finder = Finder.new(band, marks), scopes = Map<Size, Scope>()
  for line, edit kind in kinds {
    if kind is :data and finder.scope(line) is some(scope) {
      kind = :subtotal
      scopes[line] = scope
    }
  }

  var lines = Map<Size, Frozen<List<Size>>>()
  for line, scope in scopes { lines[line] = Frozen.of(finder.covered(scope, kinds)) }

  Covers { lines, unused: marks.filter(mark => not finder.used.has(mark)) }
}

pub spec fn are_data(lines: [Size], kinds: [Kind]) -> Bool {
  every line in lines { line < kinds.size and kinds[line] is :data }
}

// A subtotal covers the lines of data in a range that have the wanted headings.
data Scope { first: Size, end: Size, wanted: List<Wanted> = [] }
data Wanted { depth: Size, keys: Set<Text> }

// A line's heading in one tier.
data Label {
  // This is empty if the line has no heading there.
  key: Text,
  mark: Mark? = none,
  // What the mark's * stands for.
  starred: Text = "",
  // The line after the last marked heading before this one, or else where its parent starts.
  section_start: Size,
}

type Finder {
  band: read Band,
  // For each tier, each line's label.
  labels: List<List<Label>>,
  // The lines that have each key in each tier, in order.
  lines_with: Map<(Size, Text), List<Size>>,
  fixed: Map<Size, Fixed>,
  finds_unlabeled: Bool,
  used: Set<Mark>,
}

fn Finder.new(band: Band, marks: [Mark]) -> Finder {
  patterns = marks.filter_map(mark => mark.label().map(label => (key_of(label), mark)))
  var labels = List<List<Label>>(), lines_with = Map<(Size, Text), List<Size>>()
  for depth, texts in band.labels {
    var tier = List<Label>()
    for line, start in band.levels[depth + 1].starts {
      label = if start < line {
        tier[start]
      } else {
        is_first = band.levels[depth].starts[line] == line or tier[line - 1].mark is not none
        section_start = if is_first { line } else { tier[line - 1].section_start }
        label_of(texts[line], section_start, patterns)
      }

      lines_with.get_or_insert((depth, label.key), []).push(line)
      tier.push(label)
    }

    labels.push(tier)
  }

  var fixed = Map<Size, Fixed>()
  for mark in marks {
    if mark is :fixed(given) { fixed[given.at] = given }
  }

  Finder { band, labels, lines_with, fixed, finds_unlabeled: marks.has(:unlabeled), used: Set() }
}

// Marks ignore case, so that "Total" finds "TOTAL".
fn key_of(text: Str) -> Text { unicode.name_key(tidy(text)) }

fn label_of(text: Str, section_start: Size, patterns: [(Text, Mark)]) -> Label {
  key = key_of(text)
  for (pattern, mark) in patterns {
    if not key.is_empty() and matched(pattern, key) is some(starred) {
      return Label { key, mark, starred: starred.trim(), section_start }
    }
  }

  Label { key, section_start }
}

// If the key fits the pattern, returns the part of it that the * stands for.
fn matched(pattern: Str, key: Str) -> Str? {
  (before, after) = pattern.cut('*')
  rest = try key.strip_prefix(before)
  if after is some(ending) {
    rest.strip_suffix(ending)
  } else if rest.is_empty() {
    rest
  } else {
    none
  }
}

// Returns what a line covers, or none if it isn't a subtotal.
fn Finder.scope(edit self, line: Size) -> Scope? {
  @fixed_scope(line) else @labeled_scope(line) else @unlabeled_scope(line)
}

fn Finder.fixed_scope(edit self, line: Size) -> Scope? {
  fixed = try @fixed.get(line)
  @used.add(:fixed(fixed))
  Scope { first: fixed.first, end: fixed.last + 1 }
}

fn Finder.unlabeled_scope(edit self, line: Size) -> Scope? {
  if not @finds_unlabeled { return none }
  depth = try @labels.find_last_where(tier => not tier[line].key.is_empty())
  own = @band.levels[depth + 1]

  // A heading that has no children at all, such as a region with no towns, heads plain data.
  if @band.levels[@labels.size].last_of(line) == own.last_of(line) { return none }
  @used.add(:unlabeled)
  Scope { first: own.starts[line], end: own.last_of(line) + 1 }
}

// The line's outermost mark gives the range. The headings under that narrow it, so that
// "Total / Q1" covers just the first quarters.
fn Finder.labeled_scope(edit self, line: Size) -> Scope? {
  // A grand total in an inner tier only happens to stand under the last group.
  outer = try (@labels.find_last_where(tier => tier[line].mark is some(:grand(_)))
    else @labels.find_where(tier => tier[line].mark is not none))
  var wanted = List<Wanted>()
  for depth in outer..@labels.size {
    if @labels[depth][line].mark is some(mark) { @used.add(mark) }
    if @wanted_keys(depth, line, depth > outer) is some(keys) {
      wanted.push(Wanted { depth, keys })
    }
  }

  (first, end) = @range(outer, line)
  Scope { first, end, wanted }
}

// Returns the lines that a marked heading looks over, as the first and the one after the last.
fn Finder.range(self, depth: Size, line: Size) -> (Size, Size) {
  label = @labels[depth][line]
  parent = @band.levels[depth]
  match label.mark {
    some(:grand(_)) => (0, parent.starts.size)
    some(:section(_)) => (label.section_start, @band.levels[depth + 1].starts[line])
    else => (parent.starts[line], parent.last_of(line) + 1)
  }
}

// Returns the keys that a covered line may have in a tier, or none if any will do.
fn Finder.wanted_keys(self, depth: Size, line: Size, is_under_mark: Bool) -> Set<Text>? {
  label = @labels[depth][line]
  match label.mark {
    none => if label.key.is_empty() { none } else { Set.of([label.key]) }
    some(:named(_)) => Set.of([label.starred])
    some(:section(_)) if is_under_mark => {
      // The section's own lines are subtotals too, so it stands for their headings.
      (first, end) = @range(depth, line)
      Set.of(@labels[depth][first..end].map(other => other.key))
    }
    some(_) => none
  }
}

fn Finder.covered(self, scope: Scope, kinds: [Kind]) -> List<Size> {
  claim are_data(result, kinds)

  var lines = List<Size>()
  for line in @candidates(scope) {
    is_wanted = scope.wanted.all(wanted => wanted.keys.has(@labels[wanted.depth][line].key))
    if is_wanted and kinds[line] is :data { lines.push(line) }
  }

  lines
}

// Starts from the rarest wanted headings. Scanning the whole range for each line under "Total"
// would take quadratic time.
fn Finder.candidates(self, scope: Scope) -> List<Size> {
  rarest = scope.wanted.min_by(
    wanted => wanted.keys.keys().sum(key => @having(wanted.depth, key, scope).size)
  ) else return List.filled_by(scope.end - scope.first, at => Size(scope.first + at))
  var lines = List<Size>()
  for key in rarest.keys { lines.extend(@having(rarest.depth, key, scope)) }
  lines.sort()
  lines
}

// Returns the lines in the scope's range that have a key.
fn Finder.having(self, depth: Size, key: Str, scope: Scope) -> [Size] {
  lines = @lines_with.get((depth, Text(key))) else return []
  start = lines.partition_point(line => line < scope.first)
  lines[start..lines.partition_point(line => line < scope.end)]
}
