// Matches the headings of one tier against the labels of the marks for subtotals.
import unicode
import ./grid { tidy }
import ./index { Index }
import ./layout { Mark }
import ./reach { Runs }
import ./span { Span, is_increasing }

// A line's heading in one tier, with the mark whose label it fits.
pub data Matched {
  // This is empty if the line has no heading there.
  key: Text,
  mark: Mark? = none,
  // What the mark's first * stands for.
  starred: Text = "",
}

// Marks ignore case, so that "Total" finds "TOTAL".
pub fn key_of(text: Str) -> Text { unicode.name_key(tidy(text)) }

// Returns the marks that have labels, each with its label's key.
pub fn patterns_of(marks: [Mark]) -> List<(Text, Mark)> {
  claim result == patterns_for(marks)

  var patterns = List<(Text, Mark)>()
  for mark in marks {
    if mark.label() is some(label) { patterns.push((key_of(label), mark)) }
  }

  patterns
}

pub fn match_heading(text: Text, patterns: [(Text, Mark)]) -> Matched {
  claim result == matched_for(text, patterns)

  key = key_of(text)
  as_written = match_key(key, patterns)
  if as_written.mark is not none { return as_written }
  bare = without_footnote(key)
  if bare == key { as_written } else { Matched { ..match_key(bare, patterns), key } }
}

fn match_key(key: Text, patterns: [(Text, Mark)]) -> Matched {
  claim result == first_match(key, patterns)

  for index, (pattern, mark) in patterns {
    invariant first_match(key, patterns[index..]) == first_match(key, patterns)

    if not key.is_empty() and starred_part(pattern, key) is not none {
      return Matched { key, mark, starred: starred_in(pattern, key) }
    }
  }

  Matched { key }
}

fn is_footnote_mark(c: Char) -> Bool { c is '*' | '†' | '‡' | '⁰' | '¹' | '²' | '³' | '⁴'..='⁹' }

fn without_footnote(key: Str) -> Text {
  unicode.split_suffix_where(key, is_footnote_mark).0.trim_end()
}

// A proof's texts have no size limit, so these test for that before they pass one to code.
pub spec fn key_for(text: Text) -> Text {
  if text.size <= Size.max_items() { key_of(text) } else { "" }
}

pub spec fn patterns_for(marks: [Mark]) -> [(Text, Mark)] {
  last = marks.last() else return []
  earlier = patterns_for(marks[..marks.size - 1])
  match last {
    :group(label) | :section(label) | :grand(label) | :named(label) =>
      earlier + [(key_for(label), last)]
    :unlabeled | :fixed(_) => earlier
  }
}

// A heading takes the first mark that it fits, or else the first that it fits without its footnote.
pub spec fn matched_for(text: Text, patterns: [(Text, Mark)]) -> Matched {
  key = key_for(text)
  if first_match(key, patterns).mark is not none or key.size > Size.max_items() {
    first_match(key, patterns)
  } else {
    Matched { ..first_match(without_footnote(key), patterns), key }
  }
}

pub spec fn first_match(key: Text, patterns: [(Text, Mark)]) -> Matched {
  if key.size > Size.max_items() { return Matched { key: "" } }
  if patterns.size == 0 { return Matched { key } }
  (pattern, mark) = patterns[0]
  if key.size > 0 and pattern.size <= Size.max_items() and starred_part(pattern, key) is not none {
    Matched { key, mark, starred: starred_in(pattern, key) }
  } else {
    first_match(key, patterns[1..])
  }
}

fn starred_in(pattern: Str, key: Str) -> Text { (starred_part(pattern, key) else "").trim() }

// If the key fits the pattern, returns the longest part of it that the first * can stand for.
fn starred_part(pattern: Str, key: Str) -> Str? {
  (before, after) = pattern.cut('*')
  rest = try key.strip_prefix(before)
  if after is none {
    return if rest.is_empty() { rest } else { none }
  }

  (starred, ending) = pattern.cut_last('*')

  // Each piece between two stars goes as late as it can, so none is ever tried twice.
  var name = try rest.strip_suffix(try ending), left = starred
  while left.cut_last('*') is (earlier, some(piece)) {
    decreases left.size

    (head, some(_)) = name.cut_last_text(piece) else return none
    (name, left) = (head, earlier)
  }

  name
}

pub type MatchedTier { pub readonly by_line: List<Matched>, pub readonly index: Index<Text> }
  claim is_index_of(@index, @by_line)

spec fn is_index_of(index: Index<Text>, by_line: [Matched]) -> Bool {
  index.size == by_line.size and every line: Size {
    every key: Text {
      index.files(line, key) == (line < by_line.size and by_line[line].key == key)
    }
  }
}

pub fn MatchedTier.new(texts: [Text], runs: Runs, patterns: [(Text, Mark)]) -> MatchedTier {
  require texts.size == runs.starts.size

  claim result.by_line.size == texts.size
  claim every line, start in runs.starts {
    result.by_line[line] == matched_for(texts[start], patterns)
  }

  var by_line = List<Matched>(), index = Index<Text>.new()
  for line, start in runs.starts {
    invariant by_line.size == line and is_index_of(index, by_line)
    invariant every done in 0..line {
      by_line[done] == matched_for(texts[runs.starts[done]], patterns)
    }

    heading = if start < line { by_line[start] } else { match_heading(texts[line], patterns) }
    index.push(heading.key)
    by_line.push(heading)
  }

  MatchedTier { by_line, index }
}

// Whether these are just the keys of the headings that the lines in a span have.
pub spec fn MatchedTier.are_keys_in(self, keys: Set<Text>, span: Span) -> Bool {
  span.end <= @by_line.size
    and not keys.has("")
    and (every line in span.first..span.end {
      @by_line[line].key == "" or keys.has(@by_line[line].key)
    })
    and every key in keys {
      any line in span.first..span.end { @by_line[line].key == key }
    }
}

fn MatchedTier.keys_in(self, span: Span) -> Set<Text> {
  require span.end <= @by_line.size

  claim @are_keys_in(result, span)

  var keys = Set<Text>()
  for line in span.first..span.end {
    if not @by_line[line].key.is_empty() { keys.add(@by_line[line].key) }
  }

  keys
}

// The keys in each section of a tier. Sections that have the same keys share a number.
pub data Sections {
  // By the line where the section's mark is.
  numbers: Map<Size, Size>,
  keys: List<Set<Text>>,
}

pub spec fn MatchedTier.has_sections(self, sections: Sections, starts: [Size], done: Int) -> Bool {
  done <= starts.size == @by_line.size and every end in 0..done {
    if @by_line[end].mark is some(:section(_)) {
      sections.numbers.get(end) is some(number)
        and starts[end] <= end
        and number < sections.keys.size
        and @are_keys_in(sections.keys[number], Span { first: starts[end], end })
    }
  }
}

// allow(slow-guard): it goes through the lines anyway.
pub fn MatchedTier.sections(self, starts: [Size]) -> Sections {
  require starts.size == @by_line.size and every end, start in starts { start <= end }

  claim @has_sections(result, starts, starts.size)

  var sections = Sections { numbers: Map(), keys: [] }, known = Map<List<Text>, Size>()
  for end, heading in @by_line {
    invariant @has_sections(sections, starts, end)
    invariant every listed, number in known {
      number < sections.keys.size
        and every key: Text { sections.keys[number].has(key) == listed.has(key) }
    }

    if heading.mark is not some(:section(_)) { continue }
    span = Span { first: starts[end], end }
    keys = @keys_in(span)
    listed = keys.keys().sorted()
    prove every key: Text { keys.has(key) == listed.has(key) }
    number = known.get_or_insert(listed, sections.keys.size)
    if number == sections.keys.size { sections.keys.push(keys) }
    prove @are_keys_in(sections.keys[number], span)
    sections.numbers[end] = number
  }

  sections
}

// Returns the lines in a span that have one of the keys.
pub fn MatchedTier.having_any(self, keys: Set<Text>, span: Span) -> List<Size> {
  claim is_increasing(result) and every line in result { span.has(line) }
  claim every line, heading in @by_line {
    if span.has(line) and keys.has(heading.key) { result.has(line) }
  }

  var lines = List<Size>()
  for key in keys {
    invariant every a in 0..lines.size {
      every b in 0..a { lines[a] != lines[b] }
    }

    invariant every line in lines {
      span.has(line) and line < @by_line.size and not _rest.has(@by_line[line].key)
    }

    invariant every line, heading in @by_line {
      if span.has(line) and keys.has(heading.key) and not _rest.has(heading.key) { lines.has(line) }
    }

    lines.extend(@index.having(key, span))
  }

  lines.sort()
  lines
}

// Returns, for each line, the one after the last marked line before it, or else where its parent
// starts.
pub fn MatchedTier.section_starts(self, parent: Runs) -> List<Size> {
  require parent.starts.size == @by_line.size

  claim result.size == @by_line.size and @are_section_starts(result, parent)

  var starts = List<Size>()
  for line, parent_start in parent.starts {
    invariant starts.size == line and @are_section_starts(starts, parent)

    is_first = parent_start == line or @by_line[line - 1].mark is not none
    starts.push(if is_first { line } else { starts[line - 1] })
  }

  starts
}

pub spec fn MatchedTier.are_section_starts(self, starts: [Size], parent: Runs) -> Bool {
  starts.size <= parent.starts.size == @by_line.size and every line, start in starts {
    parent.starts[line] <= start <= line
      and (start == parent.starts[line] or @by_line[start - 1].mark is not none)
      and every between in start..line { @by_line[between].mark is none }
  }
}
