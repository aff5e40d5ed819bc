// Finds the lines that have the same headings from one tier down, ignoring case.
import ./ambiguity { number_paths }
import ./index { Index }
import ./matched { MatchedTier }
import ./scope
import ./span { Span }

pub type Paths {
  // Two lines have the same number just when they have the same headings.
  pub readonly numbers: List<Size>,
  index: Index<Size>,
  // For some spans, the first that has the same headings.
  originals: Map<Span, Span>,
}
  claim is_index_of(@index, @numbers)
  claim every span, original in @originals {
    original.end <= @numbers.size and hold_the_same(@numbers, span, original)
  }

spec fn holds(numbers: [Size], span: Span, number: Size) -> Bool {
  any line in 0..numbers.size { span.has(line) and numbers[line] == number }
}

spec fn hold_the_same(numbers: [Size], a: Span, b: Span) -> Bool {
  every number: Size { holds(numbers, a, number) == holds(numbers, b, number) }
}

spec fn is_index_of(index: Index<Size>, numbers: [Size]) -> Bool {
  index.size == numbers.size and every line: Size {
    every number: Size { index.files(line, number) == (numbers.get(line) == number) }
  }
}

// Whether they list just what the tiers' own headings do, from this one down.
pub spec fn Paths.are_of(self, tiers: [MatchedTier], depth: Size, line_count: Size) -> Bool {
  @numbers.size == line_count and every span: Span {
    every line in 0..line_count { @lists(span, line) == scope.lists(tiers, depth, span, line) }
  }
}

// The spans are those that `original` will be asked about.
// allow(slow-guard): it goes through the tiers and the spans anyway.
pub fn Paths.new(tiers: [MatchedTier], depth: Size, line_count: Size, spans: Set<Span>) -> Paths {
  require depth <= tiers.size and tiers.all(tier => tier.by_line.size == line_count)
  require spans.all(span => span.end <= line_count)

  claim if depth < tiers.size { result.are_of(tiers, depth, line_count) }

  numbers = number_paths(
    List.filled_by(line_count, line => tiers[depth..].map(tier => tier.by_line[line].key))
  )
  prove every a in 0..line_count {
    every b in 0..line_count {
      (numbers[a] == numbers[b]) == scope.have_same_keys(tiers, depth, a, b)
    }
  }

  var index = Index<Size>.new()
  for line, number in numbers {
    invariant is_index_of(index, numbers[..line])

    index.push(number)
  }

  originals = originals_of(numbers, spans)
  Paths { numbers, index, originals }
}

fn originals_of(numbers: [Size], spans: Set<Span>) -> Map<Span, Span> {
  proved require every span in spans { span.end <= numbers.size }

  claim every span, original in result {
    original.end <= numbers.size and hold_the_same(numbers, span, original)
  }

  var originals = Map<Span, Span>(), first_with = Map<List<Size>, Span>()
  for span in spans {
    invariant every held, first in first_with {
      first.end <= numbers.size
        and every number: Size { held.has(number) == holds(numbers, first, number) }
    }

    originals[span] = first_with.get_or_insert(numbers_in(numbers, span), span)
  }

  originals
}

// Returns each number once, in order.
fn numbers_in(numbers: [Size], span: Span) -> List<Size> {
  proved require span.end <= numbers.size

  claim every number: Size { result.has(number) == holds(numbers, span, number) }

  var held = Set<Size>()
  for line in span.first..span.end {
    invariant every number: Size {
      held.has(number) == any done in span.first..line { numbers[done] == number }
    }

    held.add(numbers[line])
  }

  held.keys().sorted()
}

// Whether some line in a span has the same headings as this one.
pub spec fn Paths.lists(self, span: Span, line: Size) -> Bool {
  line < @numbers.size and holds(@numbers, span, @numbers[line])
}

// Returns a span that lists the same lines, so that subtotals can share what they cover.
pub fn Paths.original(self, span: Span) -> Span {
  claim if span.end <= @numbers.size { result.end <= @numbers.size }
  claim every line: Size { @lists(result, line) == @lists(span, line) }

  @originals.get(span) else span
}

pub fn Paths.is_listed(self, span: Span, line: Size) -> Bool {
  require line < @numbers.size

  claim result == @lists(span, line)

  not @index.having(@numbers[line], span).is_empty()
}

// Returns the lines in a range that a span lists, in no order.
pub fn Paths.listed_by(self, span: Span, range: Span) -> List<Size> {
  require span.end <= @numbers.size

  claim every line in result { range.has(line) }
  claim every line in 0..@numbers.size {
    if range.has(line) and @lists(span, line) { result.has(line) }
  }

  var lines = List<Size>()
  held = numbers_in(@numbers, span)
  for at, number in held {
    invariant every line, own in @numbers {
      if range.has(line) and held[..at].has(own) { lines.has(line) }
    }

    lines.extend(@index.having(number, range))
  }

  lines
}

// Counts those lines, with a step for each line of the span.
pub fn Paths.count_listed_by(self, span: Span, range: Span) -> i128 {
  require span.end <= @numbers.size

  // It adds at most 2^56 sizes, each of at most 2^56. That's why it's an i128, and why a caller's
  // arithmetic on it can't overflow.
  claim 0 <= result <= 1 << 112

  numbers_in(@numbers, span).sum(number => i128(@index.having(number, range).size))
}
