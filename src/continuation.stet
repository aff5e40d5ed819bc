// Finds the cells that carry on the heading before them, such as "North (continued)" and "Do.".
import ./label { key_for, key_of }

// Whether a text is one of the continuations, whatever its case. A blank never is.
pub spec fn is_continuation(text: Text, continuations: [Text]) -> Bool {
  key_for(text) != "" and any listed in continuations { key_for(listed) == key_for(text) }
}

// Whether a cell carries on a heading, which is empty if there's none.
pub spec fn carries_on(text: Text, heading: Text, continuations: [Text]) -> Bool {
  heading != ""
    and (is_continuation(text, continuations)
      or (text.strip_prefix(heading) is some(rest) and is_continuation(rest, continuations)))
}

// The text of the last heading among a tier's cells, which is empty if they're all blank.
pub spec fn last_heading(texts: [Text], continuations: [Text]) -> Text {
  text = texts.last() else return ""
  before = last_heading(texts[..texts.size - 1], continuations)
  if text == "" or carries_on(text, before, continuations) { before } else { text }
}

// What a tier says on a line: the text of the heading that its cell starts or carries on.
pub spec fn text_on(texts: [Text], line: Int, continuations: [Text]) -> Text {
  if line < 0 or line >= texts.size or texts[line] == "" { return "" }
  last_heading(texts[..line + 1], continuations)
}

// Puts a heading's text in place of each of a tier's cells that carries it on. That's then one
// heading written again, which reaches on as far as its parent lets it.
pub fn write_out(take texts: List<Text>, continuations: [Text]) -> List<Text> {
  claim result.size == (old texts).size
  claim every line, text in result { text == text_on(old texts, line, continuations) }

  if continuations.is_empty() { return texts }
  keys = Set.of(continuations.map(listed => key_of(listed)))
  var heading = ""
  for edit text in texts {
    if text.is_empty() { continue }
    is_carried = not heading.is_empty()
      and (is_listed(text, keys)
        or (text.strip_prefix(heading) is some(rest) and is_listed(rest, keys)))
    if is_carried { text = heading } else { heading = text }
  }

  texts
}

fn is_listed(text: Str, keys: Set<Text>) -> Bool {
  key = key_of(text)
  not key.is_empty() and keys.has(key)
}
