// Finds the cells that carry on the heading before them, such as "North (continued)" and "Do.".
import ./label { key_for, key_of }

// Whether a text is one of the continuations, whatever its case. A blank never is.
pub spec fn is_continuation(text: Text, continuations: [Text]) -> Bool {
  key_for(text) != "" and any listed in continuations { key_for(listed) == key_for(text) }
}

// Whether a cell is a heading's text and then a continuation. The heading is empty if there's none.
pub spec fn repeats(text: Text, heading: Text, continuations: [Text]) -> Bool {
  opaque
  heading != ""
    and text.strip_prefix(heading) is some(rest)
    and is_continuation(rest, continuations)
}

// Whether a cell carries on a heading, by repeating it or by being just a continuation.
pub spec fn carries_on(text: Text, heading: Text, continuations: [Text]) -> Bool {
  opaque
  (heading != "" and is_continuation(text, continuations)) or repeats(text, heading, continuations)
}

// A tier's last heading after one more of its cells, which may be blank.
pub spec fn heading_after(before: Text, text: Text, continuations: [Text]) -> Text {
  // With no continuations, every cell says just what it did without them.
  claim if text != "" and continuations.size == 0 { result == text }

  if text == "" or carries_on(text, before, continuations) { before } else { text }
}

pub type Continuations {
  // Only the claims read these.
  pub readonly listed: [Text],
  keys: Set<Text>,
}
  claim every key: Text {
    @keys.has(key) == any text in @listed { key_for(text) == key }
  }

pub fn Continuations.new(listed: [Text]) -> Continuations {
  claim result.listed == listed

  Continuations { listed, keys: Set.of(listed.map(text => key_of(text))) }
}

pub fn Continuations.is_repeated(self, text: Str, heading: Str) -> Bool {
  claim result == repeats(text, heading, @listed)

  not heading.is_empty() and text.strip_prefix(heading) is some(rest) and @has(rest)
}

pub fn Continuations.is_carried(self, text: Str, heading: Str) -> Bool {
  claim result == carries_on(text, heading, @listed)

  (not heading.is_empty() and @has(text)) or @is_repeated(text, heading)
}

fn Continuations.has(self, text: Str) -> Bool {
  claim result == is_continuation(text, @listed)

  prove @keys.has(key_for(text)) == any each in @listed { key_for(each) == key_for(text) }
  if @keys.is_empty() { return false }
  key = key_of(text)
  not key.is_empty() and @keys.has(key)
}
