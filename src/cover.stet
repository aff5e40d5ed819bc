// Finds the lines that are marked as subtotals, and the lines of data that each one covers.
import ./band { Band }
import ./kinds { Kind }
import ./layout { Mark }
import ./marker { match_tiers, scopes_of }
import ./marks { are_covered, is_total }
import ./search { Found, find_lines }
import ./span { is_increasing }

pub type Covers {
  // What each line is for, now that some are subtotals.
  pub readonly kinds: List<Kind>,
  pub readonly found: Found,
  // The marks that found no line.
  pub readonly unused: List<Mark>,
}
  claim @found.repeats_originals()

// A line of data covers only itself.
pub spec fn Covers.gives(self, line: Size, covered: [Size]) -> Bool {
  if @found.lines.get(line) is some(listed) { covered == listed.value } else { covered == [line] }
}

pub fn Covers.of(self, line: Size) -> Frozen<List<Size>> {
  claim @gives(line, result.value)

  @found.lines.get(line) else Frozen.of([line].list())
}

// Returns a line that covers the same lines, and is the same for all that share a scope.
pub fn Covers.original(self, line: Size) -> Size {
  claim result == line
    or (@found.lines.has(line) and @found.lines.get(result) == @found.lines.get(line))

  @found.originals.get(line) else line
}

// Whether just the marked lines of data became subtotals, each with the lines that it covers.
pub spec fn Covers.are_right(self, band: Band, marks: [Mark]) -> Bool {
  @kinds.size == band.side.kinds().size
    and (every line, kind in band.side.kinds() {
      is_subtotal = kind is :data and is_total(band, marks, line)
      @found.lines.has(line) == is_subtotal
        and @kinds[line] == if is_subtotal { Kind.subtotal } else { kind }
    })
    and every total, covered in @found.lines { are_covered(covered.value, total, band, marks) }
}

// allow(slow-guard): it goes through the marks anyway.
pub fn Covers.find(band: Band, marks: [Mark]) -> Covers {
  require marks.all(mark => if mark is :fixed(fixed) {
    fixed.first <= fixed.last < band.over.size
  } else {
    true
  })

  claim result.are_right(band, marks)

  // Nothing is counted twice, whether directly or by way of another subtotal.
  claim every _, covered in result.found.lines {
    is_increasing(covered.value) and are_data(covered.value, result.kinds)
  }

  var kinds = copy band.side.kinds()
  if marks.is_empty() { return Covers { kinds, found: Found {}, unused: [] } }
  tiers = match_tiers(band, marks)
  (scopes, unused) = scopes_of(band, marks, tiers)
  for total, _ in scopes { kinds[total] = :subtotal }
  found = find_lines(scopes, tiers, kinds)
  Covers { kinds, found, unused }
}

pub spec fn are_data(lines: [Size], kinds: [Kind]) -> Bool {
  every line in lines { line < kinds.size and kinds[line] is :data }
}
