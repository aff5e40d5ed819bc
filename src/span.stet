// Ranges and lists of lines.

// The lines from `first` to the one before `end`.
pub data Span { first: Size, end: Size } where first <= end

pub spec fn Span.has(self, line: Int) -> Bool { @first <= line < @end }

pub fn Span.size(self) -> Size { @end - @first }

pub spec fn is_increasing(lines: [Size]) -> Bool {
  every a in 0..lines.size {
    every b in 0..a { lines[b] < lines[a] }
  }
}
