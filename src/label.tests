// The claims take these helpers as they are, so only tests say that they're right.
fn starred(pattern: Str, heading: Text) -> Text? {
  matched = match_heading(heading, patterns_of([:group(Text(pattern))]))
  if matched.mark is none { none } else { matched.starred }
}

test "a label matches the whole heading, whatever its case, spacing and accents" {
  expect starred("Total général", each("TOTAL GÉNÉRAL", " total\n ge\u{301}ne\u{301}ral")) == ""
  expect starred("Total", each("Subtotal", "Totals", "Total 2023", "Tótal", "")) is none
}

test "each * in a label stands for any text" {
  expect starred("* total", "North East Total") == "north east"
  expect starred("Total*", "Total") == "" and starred("Total*", "Total North") == "north"
  expect starred("All * towns", "All northern towns") == "northern"
  expect starred("* total*", "North total*") == "north"
  expect starred("* total*", "North totals") == "north"
  expect starred("* total*", "North total total (a)") == "north total"
}

// Tries every length for a star, from the longest down.
fn plainly_starred(pattern: Str, key: Str) -> Text? {
  if pattern.is_empty() {
    return if key.is_empty() { "" } else { none }
  }

  if pattern[0] != '*' {
    return plainly_starred(pattern[1..], try key.strip_prefix(pattern[..1]))
  }

  for end in reverse 0..=key.size {
    if plainly_starred(pattern[1..], key[end..]) is not none { return key[..end] }
  }

  none
}

// Every text of up to so many letters, including the empty one.
fn texts_of(letters: [Str], most: Int) -> List<Text> {
  if most == 0 { return [""] }
  [Text("")].list()
    + texts_of(letters, most - 1).flat_map(rest => letters.map(first => first + rest))
}

test "every short label fits just the headings that it should, and its first * takes the most" {
  keys = texts_of(["a", "b", "*"], 4) + texts_of(["a", "b"], 6)
  for pattern in texts_of(["a", "b", "*"], 6) {
    for key in keys {
      expect starred_part(pattern, key).map(name => Text(name)) == plainly_starred(pattern, key)
    }
  }
}

test "the two ends of a label can't overlap, and no label matches a blank" {
  expect starred("ab*ba", "aba") is none and starred("ab*ba", "abba") == ""
  expect starred(each("*", ""), "") is none
}

test "the first mark that matches is used" {
  marks: List<Mark> = [:unlabeled, :grand("Grand total"), :named("* total")]
  expect match_heading("Grand total", patterns_of(marks)).mark == marks[1]
  expect match_heading("Grand total", patterns_of(marks.reversed())).mark == marks[2]
}

test "a footnote is one run of marks at the end, with any space before it" {
  expect starred("Total", "Total" + each("*", " **", "†‡*", "\u{a0}⁰¹²³⁴⁵⁶⁷⁸⁹")) == ""
  expect starred("* total", "South total *") == "south"
  expect starred("Total", each("*Total", "Total1", "Total₁", "Totalª", "Total* †", "*")) is none
  expect starred("", "†") is none
}

test "a heading is tried against every label as it stands, before its footnote is dropped" {
  marks: List<Mark> = [:group("Total"), :grand("Total†")]
  expect match_heading("Total†", patterns_of(marks)).mark == marks[1]
  expect match_heading("Total‡", patterns_of(marks)).mark == marks[0]
  expect starred("Total *", "Total South*") == "south*"
}
