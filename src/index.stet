// Finds the lines in a span that have a key, without going through the others.
import ./span { Span, is_increasing }

// Each of the first `size` lines is filed under one key.
pub type Index<K: Key + Copy + Owned> { pub readonly size: Size, lines_with: Map<K, List<Size>> }
  claim every _, lines in @lines_with {
    is_increasing(lines) and every line in lines { line < @size }
  }

pub spec fn Index.files(self, line: Size, key: K) -> Bool {
  @lines_with.get(key) is some(lines) and lines.has(line)
}

pub fn Index.new() -> Index<K> {
  claim result.size == 0
  claim every line: Size {
    every key: K { not result.files(line, key) }
  }

  Index { size: 0, lines_with: Map() }
}

// Files the next line.
pub fn Index.push(edit self, key: K) {
  require @size < Size.max_items()

  claim @size == old @size + 1
  claim every line: Size {
    every other: K {
      @files(line, other) == ((old self).files(line, other) or (line == old @size and other == key))
    }
  }

  @lines_with.get_or_insert(key, []).push(@size)
  @size += 1
}

pub fn Index.having(self, key: K, span: Span) -> [Size] {
  from self

  claim is_increasing(result)
  claim every line: Size { result.has(line) == (span.has(line) and @files(line, key)) }

  lines = @lines_with.get(key) else return []
  later = lines[lines.partition_point(line => line < span.first)..]
  later[..later.partition_point(line => line < span.end)]
}
