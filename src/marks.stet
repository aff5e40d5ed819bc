// Says which lines the marks make subtotals, and what each of those covers. Only claims use this,
// and cover.stet is the fast way to the same answers.
import ./band { Band }
import ./kinds { Kind }
import ./label { Matched, matched_for, patterns_for }
import ./layout { Fixed, Mark, is_fixed }
import ./span { is_increasing }

// Where a line's run starts at a level. Level 0 is the whole table, and a tier's is its depth + 1.
pub spec fn start_of(band: Band, level: Int, line: Int) -> Int {
  if 0 <= level < band.levels.size and 0 <= line < band.over.size {
    band.levels[level].starts[line]
  } else {
    -1
  }
}

pub spec fn are_together(band: Band, level: Int, a: Int, b: Int) -> Bool {
  start_of(band, level, a) == start_of(band, level, b)
}

// The heading that reaches a line in a tier, with the mark that it matches.
pub spec fn heading_at(band: Band, marks: [Mark], depth: Int, line: Int) -> Matched {
  if 0 <= depth < band.texts.size and 0 <= line < band.over.size {
    matched_for(band.texts[depth][band.levels[depth + 1].starts[line]], patterns_for(marks))
  } else {
    Matched { key: "" }
  }
}

pub spec fn is_total(band: Band, marks: [Mark], line: Int) -> Bool {
  opaque
  is_declared(band, marks, line)
    or any depth in 0..band.texts.size { is_own_line(band, marks, depth, line) }
}

// Whether a line is a subtotal by a :fixed mark or by a label.
pub spec fn is_declared(band: Band, marks: [Mark], line: Int) -> Bool {
  is_fixed(marks, line) or has_marked_heading(band, marks, line)
}

pub spec fn has_marked_heading(band: Band, marks: [Mark], line: Int) -> Bool {
  any depth in 0..band.texts.size { heading_at(band, marks, depth, line).mark is not none }
}

// Whether a line can be a child of an unlabeled total. It needn't have figures.
pub spec fn can_be_child(band: Band, marks: [Mark], line: Int) -> Bool {
  band.side.kinds().get(line) == Kind.data and not is_declared(band, marks, line)
}

// Whether :unlabeled finds a line: its last heading is in this tier, and has children further on.
pub spec fn is_own_line(band: Band, marks: [Mark], depth: Int, line: Int) -> Bool {
  marks.has(:unlabeled)
    and not heading_at(band, marks, depth, line).key.is_empty()
    and (every inner in depth + 1..band.texts.size {
      heading_at(band, marks, inner, line).key.is_empty()
    })
    and any child in line + 1..band.over.size {
      are_together(band, depth + 1, line, child)
        and not are_together(band, band.texts.size, line, child)
        and can_be_child(band, marks, child)
    }
}

pub spec fn fixed_on(marks: [Mark], line: Int) -> Fixed? {
  claim (result is not none) == is_fixed(marks, line)

  last = try marks.last()
  fixed_on(marks[..marks.size - 1], line)
    else if last is :fixed(fixed) and fixed.at == line { fixed } else { none }
}

// Whether the subtotal on one line takes in another, if that's a line of data.
pub spec fn takes_in(band: Band, marks: [Mark], total: Int, line: Int) -> Bool {
  opaque
  if fixed_on(marks, total) is some(fixed) {
    fixed.first <= line <= fixed.last
  } else if has_marked_heading(band, marks, total) {
    any top in 0..band.texts.size {
      is_top_mark(band, marks, top, total)
        and looks_over(band, marks, top, total, line)
        and every depth in top..band.texts.size {
          has_wanted_heading(band, marks, depth, total, line, depth > top)
        }
        and every depth in top + 1..band.texts.size {
          not is_listed_elsewhere(band, marks, top, depth, total, line)
        }
    }
  } else {
    any depth in 0..band.texts.size {
      is_own_line(band, marks, depth, total) and are_together(band, depth + 1, total, line)
    }
  }
}

// The mark that counts is the innermost :grand one, or else the outermost of any kind.
pub spec fn is_top_mark(band: Band, marks: [Mark], top: Int, total: Int) -> Bool {
  heading_at(band, marks, top, total).mark is some(mark)
    and (every inner in top + 1..band.texts.size {
      heading_at(band, marks, inner, total).mark is not some(:grand(_))
    })
    and (mark is :grand(_)
      or every outer in 0..top { heading_at(band, marks, outer, total).mark is none })
}

pub spec fn looks_over(band: Band, marks: [Mark], depth: Int, total: Int, line: Int) -> Bool {
  match heading_at(band, marks, depth, total).mark {
    some(:grand(_)) => true
    some(:group(_)) => shares_headings_above(band, marks, depth, total, line)
    some(:section(_)) => start_of(band, depth, total) <= line < start_of(band, depth + 1, total)
      and every between in line..start_of(band, depth + 1, total) {
        heading_at(band, marks, depth, between).mark is none
      }
    else => are_together(band, depth, total, line)
  }
}

// Whether a line is under every heading that the subtotal has above a tier. A blank isn't one.
pub spec fn shares_headings_above(
  band: Band,
  marks: [Mark],
  depth: Int,
  total: Int,
  line: Int,
) -> Bool {
  every outer in 0..depth {
    heading_at(band, marks, outer, total).key.is_empty()
      or are_together(band, outer + 1, total, line)
  }
}

// Whether a line's heading in one tier is among those that the subtotal's heading there stands for.
pub spec fn has_wanted_heading(
  band: Band,
  marks: [Mark],
  depth: Int,
  total: Int,
  line: Int,
  is_under_mark: Bool,
) -> Bool {
  own = heading_at(band, marks, depth, total)
  key = heading_at(band, marks, depth, line).key
  if is_under_mark and repeats_mark(band, marks, depth, total) { return true }
  match own.mark {
    none => own.key.is_empty() or key == own.key
    some(:named(_)) => key == own.starred
    some(:section(_)) if is_under_mark => not key.is_empty() and any other in 0..band.over.size {
      looks_over(band, marks, depth, total, other)
        and heading_at(band, marks, depth, other).key == key
    }
    some(_) => true
  }
}

// Whether a subtotal ends a section in a tier, and the marked heading in the top tier lists a
// line's headings only outside that section.
pub spec fn is_listed_elsewhere(
  band: Band,
  marks: [Mark],
  top: Int,
  depth: Int,
  total: Int,
  line: Int,
) -> Bool {
  opaque
  heading_at(band, marks, depth, total).mark is some(:section(_))
    and not repeats_mark(band, marks, depth, total)
    and (any other in 0..band.over.size {
      are_together(band, top + 1, total, other) and are_alike(band, marks, depth, line, other)
    })
    and every other in 0..band.over.size {
      not (looks_over(band, marks, depth, total, other)
        and are_alike(band, marks, depth, line, other))
    }
}

// Whether two lines have the same headings from a tier down, ignoring case.
pub spec fn are_alike(band: Band, marks: [Mark], depth: Int, a: Int, b: Int) -> Bool {
  every inner in depth..band.texts.size {
    heading_at(band, marks, inner, a).key == heading_at(band, marks, inner, b).key
  }
}

// Whether a line's heading says the same as a marked one in the tier just above. A section's
// heading also has to start on the same line as that one.
pub spec fn repeats_mark(band: Band, marks: [Mark], depth: Int, line: Int) -> Bool {
  above = heading_at(band, marks, depth - 1, line)
  own = heading_at(band, marks, depth, line)
  above.mark is not none
    and above.key == own.key
    and if own.mark is some(:section(_)) {
      start_of(band, depth + 1, line) == start_of(band, depth, line)
    }
}

// Whether these are the lines that a cell on a line covers, in order and once each.
pub spec fn are_covered(lines: [Size], total: Size, band: Band, marks: [Mark]) -> Bool {
  if not is_total(band, marks, total) { return lines == [total] }
  is_increasing(lines)
    and (every line in lines { line < band.side.kinds().size })
    and every line, kind in band.side.kinds() {
      lines.has(line)
        == (kind is :data
          and not is_total(band, marks, line)
          and takes_in(band, marks, total, line))
    }
}
