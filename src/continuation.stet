// Finds the cells that carry on the heading before them, such as "North (continued)" and "Do.".
import ./label { key_for, key_of }

// Whether a text is one of the continuations, whatever its case. A blank never is.
pub spec fn is_continuation(text: Text, continuations: [Text]) -> Bool {
  key_for(text) != "" and any listed in continuations { key_for(listed) == key_for(text) }
}

// Whether a cell carries on a heading, which is empty if there's none.
pub spec fn carries_on(text: Text, heading: Text, continuations: [Text]) -> Bool {
  opaque
  heading != ""
    and (is_continuation(text, continuations)
      or (text.strip_prefix(heading) is some(rest) and is_continuation(rest, continuations)))
}

// The text of the last heading among a tier's cells, which is empty if they're all blank.
pub spec fn last_heading(texts: [Text], continuations: [Text]) -> Text {
  text = texts.last() else return ""
  before = last_heading(texts[..texts.size - 1], continuations)
  if text == "" or carries_on(text, before, continuations) { before } else { text }
}

// What a tier says on a line: the text of the heading that its cell starts or carries on.
pub spec fn text_on(texts: [Text], line: Int, continuations: [Text]) -> Text {
  claim if 0 <= line < texts.size and texts[line] != "" {
    result != "" and (result == texts[line] or carries_on(texts[line], result, continuations))
  }

  // With no continuations, every cell says just what it did without them.
  claim if 0 <= line < texts.size and continuations.size == 0 { result == texts[line] }

  if line < 0 or line >= texts.size or texts[line] == "" { return "" }
  last_heading(texts[..line + 1], continuations)
}

// Puts a heading's text in place of each of a tier's cells that carries it on. That's then one
// heading written again, which reaches on as far as its parent lets it.
pub fn write_out(take texts: List<Text>, continuations: [Text]) -> List<Text> {
  claim result.size == (old texts).size
  claim every line, text in result { text == text_on(old texts, line, continuations) }

  if continuations.is_empty() { return texts }
  keys = Set.of(continuations.map(listed => key_of(listed)))
  var heading = ""
  for line, edit text in texts {
    invariant heading == last_heading((old texts)[..line], continuations)
    invariant every done in 0..line { texts[done] == text_on(old texts, done, continuations) }
    invariant every later in line..texts.size { texts[later] == (old texts)[later] }

    if text.is_empty() { continue }
    if is_carried(text, heading, keys) { text = heading } else { heading = text }
  }

  texts
}

fn is_carried(text: Str, heading: Str, keys: Set<Text>) -> Bool {
  if heading.is_empty() { return false }
  is_listed(text, keys) or (text.strip_prefix(heading) is some(rest) and is_listed(rest, keys))
}

fn is_listed(text: Str, keys: Set<Text>) -> Bool {
  key = key_of(text)
  not key.is_empty() and keys.has(key)
}
