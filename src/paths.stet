// Finds the lines that have the same headings from one tier down, ignoring case.
import ./ambiguity { number_paths }
import ./label { Labels, is_increasing }

// The lines from `first` to the one before `end`.
pub data Span { first: Size, end: Size }

pub type Paths {
  // Two lines have the same number just when they have the same headings.
  pub readonly numbers: List<Size>,
  lines_with: Map<Size, List<Size>>,
}
  claim is_index(@lines_with, @numbers)

spec fn is_index(lines_with: Map<Size, List<Size>>, numbers: [Size]) -> Bool {
  (every line, number in numbers { lines_with.get(number) is some(lines) and lines.has(line) })
    and every number, lines in lines_with {
      is_increasing(lines)
        and every line in lines { line < numbers.size and numbers[line] == number }
    }
}

// allow(slow-guard): there are only a few tiers.
pub fn Paths.new(tiers: [Labels], depth: Size, line_count: Size) -> Paths {
  require depth <= tiers.size and tiers.all(tier => tier.by_line.size == line_count)

  claim result.numbers.size == line_count
  claim every a in 0..line_count {
    every b in 0..line_count {
      (result.numbers[a] == result.numbers[b]) == every inner in depth..tiers.size {
        tiers[inner].by_line[a].key == tiers[inner].by_line[b].key
      }
    }
  }

  numbers = number_paths(
    List.filled_by(line_count, line => tiers[depth..].map(tier => tier.by_line[line].key))
  )
  var lines_with = Map<Size, List<Size>>()
  for line, number in numbers {
    invariant is_index(lines_with, numbers[..line])

    lines_with.get_or_insert(number, []).push(line)
  }

  Paths { numbers, lines_with }
}

// Whether some line in a span has the same headings as this one.
pub spec fn Paths.lists(self, span: Span, line: Size) -> Bool {
  line < @numbers.size and any other in 0..@numbers.size {
    span.first <= other < span.end and @numbers[other] == @numbers[line]
  }
}

pub fn Paths.is_listed(self, span: Span, line: Size) -> Bool {
  require line < @numbers.size

  claim result == @lists(span, line)

  not @having(@numbers[line], span).is_empty()
}

fn Paths.having(self, number: Size, span: Span) -> [Size] {
  claim every line in result {
    span.first <= line < span.end and line < @numbers.size and @numbers[line] == number
  }

  claim every line, own in @numbers {
    if span.first <= line < span.end and own == number { result.has(line) }
  }

  lines = @lines_with.get(number) else return []
  later = lines[lines.partition_point(line => line < span.first)..]
  later[..later.partition_point(line => line < span.end)]
}
