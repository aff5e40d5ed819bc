// Finds the lines that the marks make subtotals, and says what each one's marks ask for.
import ./band { Band }
import ./label { patterns_of }
import ./layout { Fixed, Mark, is_fixed }
import ./marks {
  are_alike, are_together, can_be_child, fixed_on, has_marked_heading, has_wanted_heading,
  heading_at, is_listed_elsewhere, is_own_line, is_top_mark, is_total, looks_over, repeats_mark,
  shares_headings_above, takes_in,
}
import ./matched { MatchedTier, are_keys_in, are_section_starts }
import ./scope { Keys, Listing, Scope, Wanted, have_same_keys, key_at, lists }
import ./span { Span, is_increasing }

pub fn match_tiers(band: Band, marks: [Mark]) -> List<MatchedTier> {
  claim are_matched(result, band, marks)

  patterns = patterns_of(marks)
  List.filled_by(band.texts.size, depth => {
    MatchedTier.new(band.texts[depth], band.levels[depth + 1], band.levels[depth], patterns)
  })
}

pub spec fn are_matched(tiers: [MatchedTier], band: Band, marks: [Mark]) -> Bool {
  tiers.size == band.texts.size and every depth, tier in tiers {
    tier.by_line.size == band.over.size
      and are_section_starts(tier.section_starts, tier.by_line, band.levels[depth])
      and every line, heading in tier.by_line { heading == heading_at(band, marks, depth, line) }
  }
}

// Returns the scope of each marked line of data, and the marks that found no line.
internal fn scopes_of(
  band: Band,
  marks: [Mark],
  tiers: [MatchedTier],
) -> (Map<Size, Scope>, List<Mark>) {
  proved require are_matched(tiers, band, marks) and fixed_marks_fit(marks, band)

  claim every line: Size {
    result.0.has(line)
      == (band.side.kinds().get(line) is some(:data) and is_total(band, marks, line))
  }

  claim every total, scope in result.0 { is_scope_of(scope, total, band, marks, tiers) }

  marker = Marker.new(band, marks, tiers)
  var scopes = Map<Size, Scope>(), used = Set<Mark>()
  for line, kind in band.side.kinds() {
    invariant every at: Size {
      scopes.has(at) == (at < line and band.side.kinds()[at] is :data and is_total(band, marks, at))
    }

    if kind is :data and marker.scope(line, edit used) is some(scope) { scopes[line] = scope }
  }

  (scopes, marks.filter(mark => not used.has(mark)))
}

pub spec fn fixed_marks_fit(marks: [Mark], band: Band) -> Bool {
  every mark in marks {
    if mark is :fixed(fixed) { fixed.first <= fixed.last < band.over.size }
  }
}

pub spec fn is_scope_of(
  scope: Scope,
  total: Size,
  band: Band,
  marks: [Mark],
  tiers: [MatchedTier],
) -> Bool {
  scope.fits(tiers, band.over.size)
    and scope.keeps_to_its_sections(tiers)
    and is_total(band, marks, total)
    and every line in 0..band.over.size {
      scope.includes(tiers, line) == takes_in(band, marks, total, line)
    }
}

type Marker {
  band: read Band,
  // Only the claims read these.
  marks: [Mark],
  tiers: [MatchedTier],
  fixed: Map<Size, Fixed>,
  // The lines that can be children of an unlabeled total, or none if those aren't marked.
  children: List<Size>?,
}
  claim are_matched(@tiers, @band, @marks)
  claim every _, fixed in @fixed { fixed.first <= fixed.last < @band.over.size }
  claim are_fixed_marks(@fixed, @marks)
  claim (@children is not none) == @marks.has(:unlabeled)
  claim if @children is some(lines) { are_children(lines, @band, @marks, @band.over.size) }

spec fn are_children(lines: [Size], band: Band, marks: [Mark], end: Size) -> Bool {
  is_increasing(lines)
    and (every line in lines { line < end and can_be_child(band, marks, line) })
    and every line in 0..end {
      if can_be_child(band, marks, line) { lines.has(line) }
    }
}

spec fn are_fixed_marks(by_line: Map<Size, Fixed>, marks: [Mark]) -> Bool {
  every line: Size { by_line.get(line) == fixed_on(marks, line) }
}

fn Marker.new(band: Band, marks: [Mark], tiers: [MatchedTier]) -> Marker {
  proved require are_matched(tiers, band, marks) and fixed_marks_fit(marks, band)

  claim identical(result.band, band) and result.marks == marks and identical(result.tiers, tiers)

  var fixed = Map<Size, Fixed>()
  for index, mark in marks {
    invariant are_fixed_marks(fixed, marks[..index])

    if mark is :fixed(given) { _ = fixed.get_or_insert(given.at, given) }
  }

  children = if marks.has(:unlabeled) { children_in(band, marks, tiers, fixed) } else { none }
  Marker { band, marks, tiers, fixed, children }
}

fn children_in(
  band: Band,
  marks: [Mark],
  tiers: [MatchedTier],
  fixed: Map<Size, Fixed>,
) -> List<Size> {
  proved require are_matched(tiers, band, marks) and are_fixed_marks(fixed, marks)

  claim are_children(result, band, marks, band.over.size)

  var lines = List<Size>()
  for line, kind in band.side.kinds() {
    is_labeled = tiers.any(tier => tier.by_line[line].mark is not none)
    if kind is :data and not is_labeled and not fixed.has(line) { lines.push(line) }
  }

  lines
}

// Returns a line's scope, or none if it isn't a subtotal. Adds the marks that say so to `used`.
fn Marker.scope(self, line: Size, edit used: Set<Mark>) -> Scope? {
  proved require line < @band.over.size

  claim (result is not none) == is_total(@band, @marks, line)
  claim if result is some(scope) { is_scope_of(scope, line, @band, @marks, @tiers) }

  @fixed_scope(line, edit used)
    else @labeled_scope(line, edit used)
    else @unlabeled_scope(line, edit used)
}

fn Marker.fixed_scope(self, line: Size, edit used: Set<Mark>) -> Scope? {
  claim (result is not none) == is_fixed(@marks, line)
  claim if result is some(scope) { is_scope_of(scope, line, @band, @marks, @tiers) }

  fixed = try @fixed.get(line)
  used.add(:fixed(fixed))
  Scope { span: Span { first: fixed.first, end: fixed.last + 1 } }
}

fn Marker.unlabeled_scope(self, line: Size, edit used: Set<Mark>) -> Scope? {
  proved require line < @band.over.size
  proved require not is_fixed(@marks, line) and not has_marked_heading(@band, @marks, line)

  claim (result is not none) == is_total(@band, @marks, line)
  claim if result is some(scope) { is_scope_of(scope, line, @band, @marks, @tiers) }

  children = try @children
  depth = try @tiers.find_last_where(tier => not tier.by_line[line].key.is_empty())
  span = @band.levels[depth + 1].span_of(line)

  // The lines after this one's innermost run have a further heading, until its own heading ends.
  last_alike = @band.levels[@tiers.size].last_of(line)
  next = children.partition_point(child => child <= last_alike)
  has_child = next < children.size and children[next] < span.end
  prove if has_child {
    are_together(@band, depth + 1, line, children[next])
      and not are_together(@band, @tiers.size, line, children[next])
  }

  prove every tier in 0..@tiers.size {
    is_own_line(@band, @marks, tier, line) == (tier == depth and has_child)
  }

  // A heading with nothing but subtotals under it, such as a region with no towns, heads plain
  // data.
  if not has_child { return none }
  used.add(:unlabeled)
  Scope { span }
}

// The line's outermost mark gives the span. The headings under that narrow it, so that
// "Total / Q1" covers just the first quarters.
fn Marker.labeled_scope(self, line: Size, edit used: Set<Mark>) -> Scope? {
  proved require line < @band.over.size
  proved require not is_fixed(@marks, line)

  claim (result is not none) == has_marked_heading(@band, @marks, line)
  claim if result is some(scope) { is_scope_of(scope, line, @band, @marks, @tiers) }

  // A grand total in an inner tier only happens to stand under the last group.
  outer = try (@tiers.find_last_where(tier => tier.by_line[line].mark is some(:grand(_)))
    else @tiers.find_where(tier => tier.by_line[line].mark is not none))
  prove every top in 0..@tiers.size { is_top_mark(@band, @marks, top, line) == (top == outer) }
  var wanted = List<Wanted>()
  for depth in outer..@tiers.size {
    invariant every each in wanted { each.fits(@tiers) }
    invariant every other in 0..@band.over.size {
      (every each in wanted { each.admits(@tiers, other) }) == every done in outer..depth {
        has_wanted_heading(@band, @marks, done, line, other, done > outer)
      }
    }

    if @tiers[depth].by_line[line].mark is some(mark) { used.add(mark) }
    if @wanted_keys(depth, line, depth > outer) is some(keys) {
      wanted.push(Wanted { depth, keys })
    }
  }

  Scope { span: @span_of(outer, line), wanted, listings: @listings(outer, line) }
}

// A cell that's merged across tiers is often exported with its text in each. A section's heading
// that starts further on is another cell, which ends a section of its own.
fn Marker.is_repeat(self, depth: Size, line: Size) -> Bool {
  proved require 0 < depth < @tiers.size and line < @band.over.size

  claim result == repeats_mark(@band, @marks, depth, line)

  above = @tiers[depth - 1].by_line[line]
  heading = @tiers[depth].by_line[line]
  starts_later = @band.levels[depth + 1].starts[line] > @band.levels[depth].starts[line]
  ends_section = heading.mark is some(:section(_)) and starts_later
  above.mark is not none and above.key == heading.key and not ends_section
}

// Returns the lines that a marked heading looks over.
fn Marker.span_of(self, depth: Size, line: Size) -> Span {
  proved require depth < @tiers.size and line < @band.over.size

  claim result.end <= @band.over.size
  claim every other in 0..@band.over.size {
    result.has(other) == looks_over(@band, @marks, depth, line, other)
  }

  start = @band.levels[depth + 1].starts[line]
  level = match @tiers[depth].by_line[line].mark {
    some(:grand(_)) => 0
    some(:section(_)) => return Span { first: @tiers[depth].section_starts[start], end: start }
    some(:group(_)) => @parent_level(depth, line)
    else => depth
  }

  @band.levels[level].span_of(line)
}

// Returns the level of a line's nearest heading above a tier, or the whole table's if it has none.
fn Marker.parent_level(self, depth: Size, line: Size) -> Size {
  proved require depth < @tiers.size and line < @band.over.size

  claim result <= depth
  claim every other in 0..@band.over.size {
    are_together(@band, result, line, other)
      == shares_headings_above(@band, @marks, depth, line, other)
  }

  parent =
    @tiers[..depth].find_last_where(tier => not tier.by_line[line].key.is_empty()) else return 0
  parent + 1
}

// Returns the keys that a covered line may have in a tier, or none if any will do.
fn Marker.wanted_keys(self, depth: Size, line: Size, is_under_mark: Bool) -> Keys? {
  proved require depth < @tiers.size and line < @band.over.size

  claim if result is some(keys) { (Wanted { depth, keys }).fits(@tiers) }
  claim every other in 0..@band.over.size {
    has_wanted_heading(@band, @marks, depth, line, other, is_under_mark)
      == if result is some(keys) { (Wanted { depth, keys }).admits(@tiers, other) } else { true }
  }

  if is_under_mark and depth > 0 and @is_repeat(depth, line) { return none }
  heading = @tiers[depth].by_line[line]
  match heading.mark {
    none => if heading.key.is_empty() { none } else { :one(heading.key) }
    some(:named(_)) => :one(heading.starred)
    some(:section(_)) if is_under_mark => {
      // The section's own lines are subtotals too, so it stands for their headings.
      start = @band.levels[depth + 1].starts[line]
      prove @tiers[depth].by_line[start] == heading
      spec span = @span_of(depth, line)
      number = @tiers[depth].sections.numbers[start]
      prove are_keys_in(@tiers[depth].sections.keys[number], @tiers[depth].by_line, span)
      prove every key in @tiers[depth].sections.keys[number] {
        any other in 0..@band.over.size {
          looks_over(@band, @marks, depth, line, other)
            and heading_at(@band, @marks, depth, other).key == key
        }
      }

      :of_section(number)
    }
    some(_) => none
  }
}

// Returns a listing for each section that a line ends under its marked heading in the top tier.
fn Marker.listings(self, top: Size, line: Size) -> List<Listing> {
  proved require top < @tiers.size and line < @band.over.size

  claim every listing in result { listing.fits(@tiers, @band.over.size) }
  claim every other in 0..@band.over.size {
    if every depth in top + 1..@tiers.size {
      has_wanted_heading(@band, @marks, depth, line, other, true)
    } {
      (every listing in result { listing.has_heading_of(@tiers, other) })
        and (every listing in result { not listing.leaves_out(@tiers, other) })
          == every depth in top + 1..@tiers.size {
            not is_listed_elsewhere(@band, @marks, top, depth, line, other)
          }
    }
  }

  var listings = List<Listing>()
  for depth in top + 1..@tiers.size {
    invariant every other in 0..@band.over.size {
      if every each in top + 1..@tiers.size {
        has_wanted_heading(@band, @marks, each, line, other, true)
      } {
        (every listing in listings { listing.has_heading_of(@tiers, other) })
          and (every listing in listings { not listing.leaves_out(@tiers, other) })
            == every done in top + 1..depth {
              not is_listed_elsewhere(@band, @marks, top, done, line, other)
            }
      }
    }

    if @listing(top, depth, line) is some(listing) { listings.push(listing) }
  }

  listings
}

// Returns none if the headings that are wanted in a tier say all that there is to say. A section
// needs a tier below it to tell its lines apart.
fn Marker.listing(self, top: Size, depth: Size, line: Size) -> Listing? {
  proved require top < depth < @tiers.size and line < @band.over.size

  claim if result is some(listing) { listing.fits(@tiers, @band.over.size) }
  claim every other in 0..@band.over.size {
    if has_wanted_heading(@band, @marks, depth, line, other, true) {
      (if result is some(listing) { listing.has_heading_of(@tiers, other) })
        and is_listed_elsewhere(@band, @marks, top, depth, line, other)
          == (result is some(listing) and listing.leaves_out(@tiers, other))
    }
  }

  is_section = @tiers[depth].by_line[line].mark is some(:section(_))
  if not is_section or @is_repeat(depth, line) or depth + 1 == @tiers.size { return none }
  (section, total) = (@span_of(depth, line), @band.levels[top + 1].span_of(line))
  prove every other in 0..@band.over.size {
    lists(@tiers, depth, total, other) == any at in 0..@band.over.size {
      are_together(@band, top + 1, line, at) and are_alike(@band, @marks, depth, other, at)
    }
  } by {
    lists_alike_lines(@tiers, @band, @marks, depth, total, other)
  }

  prove every other in 0..@band.over.size {
    lists(@tiers, depth, section, other) == any at in 0..@band.over.size {
      looks_over(@band, @marks, depth, line, at) and are_alike(@band, @marks, depth, other, at)
    }
  } by {
    lists_alike_lines(@tiers, @band, @marks, depth, section, other)
  }

  listing = Listing { depth, section, total }
  proof wanted_lines_are_its_own(listing, line, @tiers, @band, @marks)
  listing
}

proof fn lists_alike_lines(
  tiers: [MatchedTier],
  band: Band,
  marks: [Mark],
  depth: Size,
  span: Span,
  line: Size,
) {
  require are_matched(tiers, band, marks), depth < tiers.size, line < band.over.size
  claim lists(tiers, depth, span, line)
    == any at in 0..band.over.size { span.has(at) and are_alike(band, marks, depth, line, at) }

  prove every inner in 0..tiers.size {
    every at in 0..band.over.size {
      key_at(tiers, inner, at) == heading_at(band, marks, inner, at).key
    }
  }

  prove every at in 0..band.over.size {
    have_same_keys(tiers, depth, line, at) == are_alike(band, marks, depth, line, at)
  }
}

proof fn wanted_lines_are_its_own(
  listing: Listing,
  total: Size,
  tiers: [MatchedTier],
  band: Band,
  marks: [Mark],
) {
  require are_matched(tiers, band, marks), listing.fits(tiers, band.over.size)
  require heading_at(band, marks, listing.depth, total).mark is some(:section(_))
  require not repeats_mark(band, marks, listing.depth, total)
  require every at in 0..band.over.size {
    listing.section.has(at) == looks_over(band, marks, listing.depth, total, at)
  }

  claim every line in 0..band.over.size {
    if has_wanted_heading(band, marks, listing.depth, total, line, true) {
      listing.has_heading_of(tiers, line)
    }
  }

  prove every at in 0..band.over.size {
    key_at(tiers, listing.depth, at) == heading_at(band, marks, listing.depth, at).key
  }
}
