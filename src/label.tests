// The claims take these helpers as they are, so only tests say that they're right.
fn starred(pattern: Str, heading: Text) -> Text? {
  label = label_of(heading, patterns_of([:group(Text(pattern))]))
  if label.mark is none { none } else { label.starred }
}

test "a label matches the whole heading, whatever its case, spacing and accents" {
  expect starred("Total général", each("TOTAL GÉNÉRAL", " total\n ge\u{301}ne\u{301}ral")) == ""
  expect starred("Total", each("Subtotal", "Totals", "Total 2023", "Tótal", "")) is none
}

test "a label's first * stands for any text" {
  expect starred("* total", "North East Total") == "north east"
  expect starred("Total*", "Total") == "" and starred("Total*", "Total North") == "north"
  expect starred("All * towns", "All northern towns") == "northern"
  expect starred("* total*", "North total*") == "north"
  expect starred("* total*", "North totals") is none
}

test "the two ends of a label can't overlap, and no label matches a blank" {
  expect starred("ab*ba", "aba") is none and starred("ab*ba", "abba") == ""
  expect starred(each("*", ""), "") is none
}

test "the first mark that matches is used" {
  marks: List<Mark> = [:unlabeled, :grand("Grand total"), :named("* total")]
  expect label_of("Grand total", patterns_of(marks)).mark == marks[1]
  expect label_of("Grand total", patterns_of(marks.reversed())).mark == marks[2]
}

test "a footnote is one run of marks at the end, with any space before it" {
  expect starred("Total", "Total" + each("*", " **", "†‡*", "\u{a0}⁰¹²³⁴⁵⁶⁷⁸⁹")) == ""
  expect starred("* total", "South total *") == "south"
  expect starred("Total", each("*Total", "Total1", "Total₁", "Totalª", "Total* †", "*")) is none
  expect starred("", "†") is none
}

test "a heading is tried against every label as it stands, before its footnote is dropped" {
  marks: List<Mark> = [:group("Total"), :grand("Total†")]
  expect label_of("Total†", patterns_of(marks)).mark == marks[1]
  expect label_of("Total‡", patterns_of(marks)).mark == marks[0]
  expect starred("Total *", "Total South*") == "south*"
}
