// The headings of one tier, matched against the marks, and the sections that the marked ones end.
import ./index { Index }
import ./label { Matched, match_heading, matched_for }
import ./layout { Mark }
import ./reach { Runs }
import ./span { Span, is_increasing }

pub type MatchedTier {
  pub readonly by_line: List<Matched>,
  pub readonly index: Index<Text>,
  // For each line, the one after the last marked line before it, or else where its parent starts.
  pub readonly section_starts: List<Size>,
  pub readonly sections: Sections,
}
  claim is_index_of(@index, @by_line)
  claim @section_starts.size == @by_line.size
  claim are_sections(@sections, @by_line, @section_starts, @by_line.size)

// The keys in each section of a tier. Sections that have the same keys share a number.
pub data Sections {
  // By the line where the section's mark is.
  numbers: Map<Size, Size>,
  keys: List<Set<Text>>,
}

spec fn is_index_of(index: Index<Text>, by_line: [Matched]) -> Bool {
  index.size == by_line.size and every line: Size {
    every key: Text {
      index.files(line, key) == (line < by_line.size and by_line[line].key == key)
    }
  }
}

pub fn MatchedTier.new(
  texts: [Text],
  runs: Runs,
  parent: Runs,
  patterns: [(Text, Mark)],
) -> MatchedTier {
  require texts.size == runs.starts.size == parent.starts.size

  claim result.by_line.size == texts.size
  claim every line, start in runs.starts {
    result.by_line[line] == matched_for(texts[start], patterns)
  }

  claim are_section_starts(result.section_starts, result.by_line, parent)

  var by_line = List<Matched>(), index = Index<Text>.new()
  for line, start in runs.starts {
    invariant by_line.size == line and is_index_of(index, by_line)
    invariant every done in 0..line {
      by_line[done] == matched_for(texts[runs.starts[done]], patterns)
    }

    heading = if start < line { by_line[start] } else { match_heading(texts[line], patterns) }
    index.push(heading.key)
    by_line.push(heading)
  }

  section_starts = section_starts_of(by_line, parent)
  sections = sections_of(by_line, section_starts)
  MatchedTier { by_line, index, section_starts, sections }
}

// Returns the lines in a span that have one of the keys.
pub fn MatchedTier.having_any(self, keys: Set<Text>, span: Span) -> List<Size> {
  claim is_increasing(result) and every line in result { span.has(line) }
  claim every line, heading in @by_line {
    if span.has(line) and keys.has(heading.key) { result.has(line) }
  }

  var lines = List<Size>()
  for key in keys {
    invariant every a in 0..lines.size {
      every b in 0..a { lines[a] != lines[b] }
    }

    invariant every line in lines {
      span.has(line) and line < @by_line.size and not _rest.has(@by_line[line].key)
    }

    invariant every line, heading in @by_line {
      if span.has(line) and keys.has(heading.key) and not _rest.has(heading.key) { lines.has(line) }
    }

    lines.extend(@index.having(key, span))
  }

  lines.sort()
  lines
}

pub spec fn are_section_starts(starts: [Size], by_line: [Matched], parent: Runs) -> Bool {
  starts.size <= parent.starts.size == by_line.size and every line, start in starts {
    parent.starts[line] <= start <= line
      and (start == parent.starts[line] or by_line[start - 1].mark is not none)
      and every between in start..line { by_line[between].mark is none }
  }
}

fn section_starts_of(by_line: [Matched], parent: Runs) -> List<Size> {
  proved require parent.starts.size == by_line.size

  claim result.size == by_line.size and are_section_starts(result, by_line, parent)

  var starts = List<Size>()
  for line, parent_start in parent.starts {
    is_first = parent_start == line or by_line[line - 1].mark is not none
    starts.push(if is_first { line } else { starts[line - 1] })
  }

  starts
}

spec fn are_sections(sections: Sections, by_line: [Matched], starts: [Size], done: Int) -> Bool {
  done <= starts.size == by_line.size and every end in 0..done {
    if by_line[end].mark is some(:section(_)) {
      sections.numbers.get(end) is some(number)
        and starts[end] <= end
        and number < sections.keys.size
        and are_keys_in(sections.keys[number], by_line, Span { first: starts[end], end })
    }
  }
}

fn sections_of(by_line: [Matched], starts: [Size]) -> Sections {
  proved require starts.size == by_line.size and every end, start in starts { start <= end }

  claim are_sections(result, by_line, starts, starts.size)

  var sections = Sections { numbers: Map(), keys: [] }, known = Map<List<Text>, Size>()
  for end, heading in by_line {
    invariant are_sections(sections, by_line, starts, end)
    invariant every listed, number in known {
      number < sections.keys.size
        and every key: Text { sections.keys[number].has(key) == listed.has(key) }
    }

    if heading.mark is not some(:section(_)) { continue }
    span = Span { first: starts[end], end }
    keys = keys_in(by_line, span)
    listed = keys.keys().sorted()
    prove every key: Text { keys.has(key) == listed.has(key) }
    number = known.get_or_insert(listed, sections.keys.size)
    if number == sections.keys.size { sections.keys.push(keys) }
    prove are_keys_in(sections.keys[number], by_line, span)
    sections.numbers[end] = number
  }

  sections
}

// Whether these are just the keys of the headings that the lines in a span have.
pub spec fn are_keys_in(keys: Set<Text>, by_line: [Matched], span: Span) -> Bool {
  span.end <= by_line.size
    and not keys.has("")
    and (every line in span.first..span.end {
      by_line[line].key == "" or keys.has(by_line[line].key)
    })
    and every key in keys {
      any line in span.first..span.end { by_line[line].key == key }
    }
}

fn keys_in(by_line: [Matched], span: Span) -> Set<Text> {
  proved require span.end <= by_line.size

  claim are_keys_in(result, by_line, span)

  var keys = Set<Text>()
  for line in span.first..span.end {
    if not by_line[line].key.is_empty() { keys.add(by_line[line].key) }
  }

  keys
}
