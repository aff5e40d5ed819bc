// Matches a heading against the labels of the marks for subtotals.
import unicode
import ./grid { tidy }
import ./layout { Mark }

// A line's heading in one tier, with the mark whose label it fits.
pub data Matched {
  // This is empty if the line has no heading there.
  key: Text,
  mark: Mark? = none,
  // What the mark's first * stands for.
  starred: Text = "",
}

// Marks ignore case, so that "Total" finds "TOTAL".
pub fn key_of(text: Str) -> Text { unicode.name_key(tidy(text)) }

// Returns the marks that have labels, each with its label's key.
pub fn patterns_of(marks: [Mark]) -> List<(Text, Mark)> {
  claim result == patterns_for(marks)

  var patterns = List<(Text, Mark)>()
  for mark in marks {
    if mark.label() is some(label) { patterns.push((key_of(label), mark)) }
  }

  patterns
}

pub fn match_heading(text: Text, patterns: [(Text, Mark)]) -> Matched {
  claim result == matched_for(text, patterns)

  key = key_of(text)
  as_written = match_key(key, patterns)
  if as_written.mark is not none { return as_written }
  bare = without_footnote(key)
  if bare == key { as_written } else { Matched { ..match_key(bare, patterns), key } }
}

fn match_key(key: Text, patterns: [(Text, Mark)]) -> Matched {
  claim result == first_match(key, patterns)

  for index, (pattern, mark) in patterns {
    invariant first_match(key, patterns[index..]) == first_match(key, patterns)

    if not key.is_empty() and starred_part(pattern, key) is not none {
      return Matched { key, mark, starred: starred_in(pattern, key) }
    }
  }

  Matched { key }
}

fn is_footnote_mark(c: Char) -> Bool { c is '*' | '†' | '‡' | '⁰' | '¹' | '²' | '³' | '⁴'..='⁹' }

fn without_footnote(key: Str) -> Text {
  unicode.split_suffix_where(key, is_footnote_mark).0.trim_end()
}

// A proof's texts have no size limit, so these test for that before they pass one to code.
pub spec fn key_for(text: Text) -> Text {
  if text.size <= Size.max_items() { key_of(text) } else { "" }
}

pub spec fn patterns_for(marks: [Mark]) -> [(Text, Mark)] {
  last = marks.last() else return []
  earlier = patterns_for(marks[..marks.size - 1])
  match last {
    :group(label) | :section(label) | :grand(label) | :named(label) =>
      earlier + [(key_for(label), last)]
    :unlabeled | :fixed(_) => earlier
  }
}

// A heading takes the first mark that it fits, or else the first that it fits without its footnote.
pub spec fn matched_for(text: Text, patterns: [(Text, Mark)]) -> Matched {
  key = key_for(text)
  if first_match(key, patterns).mark is not none or key.size > Size.max_items() {
    first_match(key, patterns)
  } else {
    Matched { ..first_match(without_footnote(key), patterns), key }
  }
}

pub spec fn first_match(key: Text, patterns: [(Text, Mark)]) -> Matched {
  if key.size > Size.max_items() { return Matched { key: "" } }
  if patterns.size == 0 { return Matched { key } }
  (pattern, mark) = patterns[0]
  if key.size > 0 and pattern.size <= Size.max_items() and starred_part(pattern, key) is not none {
    Matched { key, mark, starred: starred_in(pattern, key) }
  } else {
    first_match(key, patterns[1..])
  }
}

fn starred_in(pattern: Str, key: Str) -> Text { (starred_part(pattern, key) else "").trim() }

// If the key fits the pattern, returns the longest part of it that the first * can stand for.
fn starred_part(pattern: Str, key: Str) -> Str? {
  (before, after) = pattern.cut('*')
  rest = try key.strip_prefix(before)
  if after is none {
    return if rest.is_empty() { rest } else { none }
  }

  (starred, ending) = pattern.cut_last('*')

  // Each piece between two stars goes as late as it can, so none is ever tried twice.
  var name = try rest.strip_suffix(try ending), left = starred
  while left.cut_last('*') is (earlier, some(piece)) {
    decreases left.size

    (head, some(_)) = name.cut_last_text(piece) else return none
    (name, left) = (head, earlier)
  }

  name
}
