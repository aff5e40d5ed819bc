// Finds the lines that are marked as subtotals, and the lines of data that each one covers.

part listing

import ./band { Band }
import ./kinds { Kind }
import ./label { MatchedTier, Sections, patterns_of }
import ./layout { Fixed, Mark, is_fixed }
import ./marks {
  are_alike, are_covered, are_together, can_be_child, fixed_on, has_marked_heading,
  has_wanted_heading, is_listed_elsewhere, is_own_line, is_top_mark, is_total, heading_at,
  looks_over, repeats_mark, shares_headings_above, takes_in,
}
import ./paths { Paths }
import ./span { Span, is_increasing }

pub type Covers {
  // For each line of subtotals, the lines that it covers, in order.
  pub readonly lines: Map<Size, Frozen<List<Size>>>,
  // For a line that has the same scope as an earlier one, the first of those.
  originals: Map<Size, Size>,
  // The marks that found no line.
  pub readonly unused: List<Mark>,
}
  claim repeat_their_originals(@originals, @lines)

spec fn repeat_their_originals(
  originals: Map<Size, Size>,
  lines: Map<Size, Frozen<List<Size>>>,
) -> Bool {
  every line, original in originals { lines.has(line) and lines.get(line) == lines.get(original) }
}

// A line of data covers only itself.
pub spec fn Covers.gives(self, line: Size, covered: [Size]) -> Bool {
  if @lines.get(line) is some(listed) { covered == listed.value } else { covered == [line] }
}

pub fn Covers.of(self, line: Size) -> Frozen<List<Size>> {
  claim @gives(line, result.value)

  @lines.get(line) else Frozen.of([line].list())
}

// Returns a line that covers the same lines, and is the same for all that share a scope.
pub fn Covers.original(self, line: Size) -> Size {
  claim result == line or (@lines.has(line) and @lines.get(result) == @lines.get(line))

  @originals.get(line) else line
}

// Whether just the marked lines of data became subtotals, each with the lines that it covers.
pub spec fn Covers.are_right(
  self,
  band: Band,
  marks: [Mark],
  before: [Kind],
  after: [Kind],
) -> Bool {
  after.size == before.size == band.over.size
    and (every line, kind in before {
      is_marked = kind is :data and is_total(band, marks, line)
      @lines.has(line) == is_marked and after[line] == if is_marked { Kind.subtotal } else { kind }
    })
    and every total, covered in @lines { are_covered(covered.value, total, band, marks, before) }
}

// Changes the kind of each marked line to :subtotal.
// allow(slow-guard): it goes through the marks anyway.
pub fn mark_subtotals(band: Band, marks: [Mark], edit kinds: List<Kind>) -> Covers {
  require kinds.size == band.over.size
  require marks.all(mark => if mark is :fixed(fixed) {
    fixed.first <= fixed.last < kinds.size
  } else {
    true
  })

  claim result.are_right(band, marks, old kinds, kinds)

  // Nothing is counted twice, whether directly or by way of another subtotal.
  claim every _, covered in result.lines {
    is_increasing(covered.value) and are_data(covered.value, kinds)
  }

  if marks.is_empty() { return Covers { lines: Map(), originals: Map(), unused: [] } }
  finder = Finder.new(band, marks)
  var scopes = Map<Size, Scope>(), used = Set<Mark>()
  for line, edit kind in kinds {
    invariant every total, scope in scopes { finder.is_scope_of(scope, total) }
    invariant every at, before in old kinds {
      is_marked = at < line and before is :data and is_total(band, marks, at)
      scopes.has(at) == is_marked and kinds[at] == if is_marked { Kind.subtotal } else { before }
    }

    if kind is :data and finder.scope(line, edit used) is some(scope) {
      kind = :subtotal
      scopes[line] = scope
    }
  }

  // Any number of subtotals may cover the same long range, so they share one list.
  var lines = Map<Size, Frozen<List<Size>>>()
  var first_with = Map<Scope, Size>(), originals = Map<Size, Size>()
  var unlisted = Map<Scope, List<Size>>()
  for line, scope in scopes {
    invariant every total: Size {
      lines.has(total) == (scopes.has(total) and not _rest.has(total))
    }

    invariant every total, covered in lines {
      are_covered(covered.value, total, band, marks, old kinds)
        and is_increasing(covered.value)
        and are_data(covered.value, kinds)
    }

    invariant repeat_their_originals(originals, lines)
    invariant every known, first in first_with { lines.has(first) and scopes.get(first) == known }
    invariant every wider, found in unlisted { finder.are_candidates(found, wider, kinds) }

    original = first_with.get_or_insert(scope, line)
    if original == line {
      candidates =
        finder.listed_candidates(scope, kinds, edit unlisted) else finder.candidates(scope)
      lines[line] = Frozen.of(finder.covered(scope, candidates, kinds))
    } else {
      lines[line] = lines[original]
      originals[line] = original
    }
  }

  Covers { lines, originals, unused: marks.filter(mark => not used.has(mark)) }
}

pub spec fn are_data(lines: [Size], kinds: [Kind]) -> Bool {
  every line in lines { line < kinds.size and kinds[line] is :data }
}

// A subtotal covers the lines of data in a range that have the wanted headings, apart from
// those that a listing leaves out.
data Scope { span: Span, wanted: List<Wanted> = [], listings: List<Listing> = [] }
data Wanted { depth: Size, keys: Keys }
type Keys = one(Text) | of_section(Size)

type Finder {
  band: read Band,
  // Only the claims read these.
  marks: [Mark],
  // These three have an item for each tier.
  tiers: List<MatchedTier>,
  section_starts: List<List<Size>>,
  sections: List<Sections>,
  // For the tiers that may have a listing.
  paths: Map<Size, Paths>,
  // Listings that make no difference, as most don't.
  needless: Set<Listing>,
  fixed: Map<Size, Fixed>,
  // The lines that can be children of an unlabeled total, or none if those aren't marked.
  children: List<Size>?,
}
  claim @tiers.size == @section_starts.size == @sections.size == @band.texts.size
  claim every depth, tier in @tiers {
    tier.by_line.size == @section_starts[depth].size == @band.over.size
      and tier.are_section_starts(@section_starts[depth], @band.levels[depth])
      and tier.has_sections(@sections[depth], @section_starts[depth], @band.over.size)
  }
  claim are_matched(@tiers, @band, @marks)
  claim every depth in 0..@tiers.size {
    if may_have_listing(@tiers, depth) { @paths.has(depth) }
  }
  claim every depth, paths in @paths { are_paths(paths, @band, @marks, depth) }
  claim every listing in @needless { shares_no_key(@tiers, listing) }
  claim every _, fixed in @fixed { fixed.first <= fixed.last < @band.over.size }
  claim are_fixed_marks(@fixed, @marks)
  claim (@children is not none) == @marks.has(:unlabeled)
  claim if @children is some(lines) { are_children(lines, @band, @marks, @band.over.size) }

spec fn are_children(lines: [Size], band: Band, marks: [Mark], end: Size) -> Bool {
  is_increasing(lines)
    and (every line in lines { line < end and can_be_child(band, marks, line) })
    and every line in 0..end {
      if can_be_child(band, marks, line) { lines.has(line) }
    }
}

spec fn are_matched(tiers: [MatchedTier], band: Band, marks: [Mark]) -> Bool {
  tiers.size == band.texts.size and every depth, tier in tiers {
    tier.by_line.size == band.over.size
      and every line, heading in tier.by_line { heading == heading_at(band, marks, depth, line) }
  }
}

spec fn are_fixed_marks(by_line: Map<Size, Fixed>, marks: [Mark]) -> Bool {
  every line: Size { by_line.get(line) == fixed_on(marks, line) }
}

fn Finder.new(band: Band, marks: [Mark]) -> Finder {
  proved require every mark in marks {
    if mark is :fixed(fixed) { fixed.first <= fixed.last < band.over.size }
  }

  claim identical(result.band, band) and result.marks == marks

  patterns = patterns_of(marks)
  tiers = List.filled_by(
    band.texts.size,
    depth => MatchedTier.new(band.texts[depth], band.levels[depth + 1], patterns),
  )
  section_starts =
    List.filled_by(tiers.size, depth => tiers[depth].section_starts(band.levels[depth]))
  sections = List.filled_by(tiers.size, depth => tiers[depth].sections(section_starts[depth]))
  var fixed = Map<Size, Fixed>()
  for index, mark in marks {
    invariant are_fixed_marks(fixed, marks[..index])

    if mark is :fixed(given) { _ = fixed.get_or_insert(given.at, given) }
  }

  children = if marks.has(:unlabeled) { children_in(band, marks, tiers, fixed) } else { none }
  listings = listings_in(band, tiers, section_starts)
  needless = needless_among(listings, tiers)
  paths = paths_in(band, marks, tiers, listings.filter(listing => not needless.has(listing)))
  Finder { band, marks, tiers, section_starts, sections, paths, needless, fixed, children }
}

fn children_in(
  band: Band,
  marks: [Mark],
  tiers: [MatchedTier],
  fixed: Map<Size, Fixed>,
) -> List<Size> {
  proved require are_matched(tiers, band, marks) and are_fixed_marks(fixed, marks)

  claim are_children(result, band, marks, band.over.size)

  var lines = List<Size>()
  for line, kind in band.kinds {
    invariant are_children(lines, band, marks, line)

    is_labeled = tiers.any(tier => tier.by_line[line].mark is not none)
    if kind is :data and not is_labeled and not fixed.has(line) { lines.push(line) }
  }

  lines
}

// Whether a scope's lines and tiers are all in the band.
spec fn Finder.holds(self, scope: Scope) -> Bool {
  scope.span.end <= @band.over.size
    and (every wanted in scope.wanted { @knows(wanted) })
    and every listing in scope.listings { @has_paths_for(listing) }
}

spec fn Finder.knows(self, wanted: Wanted) -> Bool {
  wanted.depth < @tiers.size
    and if wanted.keys is :of_section(number) { number < @sections[wanted.depth].keys.size }
}

spec fn Finder.admits(self, wanted: Wanted, line: Size) -> Bool {
  if line >= @band.over.size or not @knows(wanted) { return false }
  key = @tiers[wanted.depth].by_line[line].key
  match wanted.keys {
    :one(only) => key == only
    :of_section(number) => @sections[wanted.depth].keys[number].has(key)
  }
}

spec fn Finder.includes(self, scope: Scope, line: Size) -> Bool {
  scope.span.has(line)
    and (every wanted in scope.wanted { @admits(wanted, line) })
    and every listing in scope.listings { not @leaves_out(listing, line) }
}

spec fn Finder.is_scope_of(self, scope: Scope, total: Size) -> Bool {
  @holds(scope) and is_total(@band, @marks, total) and every line in 0..@band.over.size {
    @includes(scope, line) == takes_in(@band, @marks, total, line)
  }
}

// Returns what a line covers, or none if it isn't a subtotal. Adds the marks that say so to `used`.
fn Finder.scope(self, line: Size, edit used: Set<Mark>) -> Scope? {
  proved require line < @band.over.size

  claim (result is not none) == is_total(@band, @marks, line)
  claim if result is some(scope) { @is_scope_of(scope, line) }

  @fixed_scope(line, edit used)
    else @labeled_scope(line, edit used)
    else @unlabeled_scope(line, edit used)
}

fn Finder.fixed_scope(self, line: Size, edit used: Set<Mark>) -> Scope? {
  claim (result is not none) == is_fixed(@marks, line)
  claim if result is some(scope) { @is_scope_of(scope, line) }

  fixed = try @fixed.get(line)
  used.add(:fixed(fixed))
  Scope { span: Span { first: fixed.first, end: fixed.last + 1 } }
}

fn Finder.unlabeled_scope(self, line: Size, edit used: Set<Mark>) -> Scope? {
  proved require line < @band.over.size
  proved require not is_fixed(@marks, line) and not has_marked_heading(@band, @marks, line)

  claim (result is not none) == is_total(@band, @marks, line)
  claim if result is some(scope) { @is_scope_of(scope, line) }

  children = try @children
  depth = try @tiers.find_last_where(tier => not tier.by_line[line].key.is_empty())
  span = @band.levels[depth + 1].span_of(line)

  // The lines after this one's innermost run have a further heading, until its own heading ends.
  last_alike = @band.levels[@tiers.size].last_of(line)
  next = children.partition_point(child => child <= last_alike)
  has_child = next < children.size and children[next] < span.end
  prove if has_child {
    are_together(@band, depth + 1, line, children[next])
      and not are_together(@band, @tiers.size, line, children[next])
  }

  prove every tier in 0..@tiers.size {
    is_own_line(@band, @marks, tier, line) == (tier == depth and has_child)
  }

  // A heading with nothing but subtotals under it, such as a region with no towns, heads plain
  // data.
  if not has_child { return none }
  used.add(:unlabeled)
  Scope { span }
}

// The line's outermost mark gives the range. The headings under that narrow it, so that
// "Total / Q1" covers just the first quarters.
fn Finder.labeled_scope(self, line: Size, edit used: Set<Mark>) -> Scope? {
  proved require line < @band.over.size
  proved require not is_fixed(@marks, line)

  claim (result is not none) == has_marked_heading(@band, @marks, line)
  claim if result is some(scope) { @is_scope_of(scope, line) }

  // A grand total in an inner tier only happens to stand under the last group.
  outer = try (@tiers.find_last_where(tier => tier.by_line[line].mark is some(:grand(_)))
    else @tiers.find_where(tier => tier.by_line[line].mark is not none))
  prove every top in 0..@tiers.size { is_top_mark(@band, @marks, top, line) == (top == outer) }
  var wanted = List<Wanted>()
  for depth in outer..@tiers.size {
    invariant every each in wanted { @knows(each) }
    invariant every other in 0..@band.over.size {
      (every each in wanted { @admits(each, other) }) == every done in outer..depth {
        has_wanted_heading(@band, @marks, done, line, other, done > outer)
      }
    }

    if @tiers[depth].by_line[line].mark is some(mark) { used.add(mark) }
    if @wanted_keys(depth, line, depth > outer) is some(keys) {
      wanted.push(Wanted { depth, keys })
    }
  }

  Scope { span: @span_of(outer, line), wanted, listings: @listings(outer, line) }
}

// A cell that's merged across tiers is often exported with its text in each. A section's label
// that starts further on is another cell, which ends a section of its own.
fn Finder.is_repeat(self, depth: Size, line: Size) -> Bool {
  proved require 0 < depth < @tiers.size and line < @band.over.size

  claim result == repeats_mark(@band, @marks, depth, line)

  above = @tiers[depth - 1].by_line[line]
  heading = @tiers[depth].by_line[line]
  starts_later = @band.levels[depth + 1].starts[line] > @band.levels[depth].starts[line]
  ends_section = heading.mark is some(:section(_)) and starts_later
  above.mark is not none and above.key == heading.key and not ends_section
}

// Returns the lines that a marked heading looks over.
fn Finder.span_of(self, depth: Size, line: Size) -> Span {
  proved require depth < @tiers.size and line < @band.over.size

  claim result.end <= @band.over.size
  claim every other in 0..@band.over.size {
    result.has(other) == looks_over(@band, @marks, depth, line, other)
  }

  start = @band.levels[depth + 1].starts[line]
  level = match @tiers[depth].by_line[line].mark {
    some(:grand(_)) => 0
    some(:section(_)) => return Span { first: @section_starts[depth][start], end: start }
    some(:group(_)) => @parent_level(depth, line)
    else => depth
  }

  @band.levels[level].span_of(line)
}

// Returns the level of a line's nearest heading above a tier, or the whole table's if it has none.
fn Finder.parent_level(self, depth: Size, line: Size) -> Size {
  proved require depth < @tiers.size and line < @band.over.size

  claim result <= depth
  claim every other in 0..@band.over.size {
    are_together(@band, result, line, other)
      == shares_headings_above(@band, @marks, depth, line, other)
  }

  parent =
    @tiers[..depth].find_last_where(tier => not tier.by_line[line].key.is_empty()) else return 0
  parent + 1
}

// Returns the keys that a covered line may have in a tier, or none if any will do.
fn Finder.wanted_keys(self, depth: Size, line: Size, is_under_mark: Bool) -> Keys? {
  proved require depth < @tiers.size and line < @band.over.size

  claim if result is some(keys) { @knows(Wanted { depth, keys }) }
  claim every other in 0..@band.over.size {
    has_wanted_heading(@band, @marks, depth, line, other, is_under_mark)
      == if result is some(keys) { @admits(Wanted { depth, keys }, other) } else { true }
  }

  if is_under_mark and depth > 0 and @is_repeat(depth, line) { return none }
  heading = @tiers[depth].by_line[line]
  match heading.mark {
    none => if heading.key.is_empty() { none } else { :one(heading.key) }
    some(:named(_)) => :one(heading.starred)
    some(:section(_)) if is_under_mark => {
      // The section's own lines are subtotals too, so it stands for their headings.
      start = @band.levels[depth + 1].starts[line]
      prove @tiers[depth].by_line[start] == heading
      spec span = @span_of(depth, line)
      number = @sections[depth].numbers[start]
      prove @tiers[depth].are_keys_in(@sections[depth].keys[number], span)
      prove every key in @sections[depth].keys[number] {
        any other in 0..@band.over.size {
          looks_over(@band, @marks, depth, line, other)
            and heading_at(@band, @marks, depth, other).key == key
        }
      }

      :of_section(number)
    }
    some(_) => none
  }
}

// Whether these lines are in order and in a scope's range, and have all of its data among them.
spec fn Finder.are_candidates(self, lines: [Size], scope: Scope, kinds: [Kind]) -> Bool {
  is_increasing(lines)
    and (every line in lines { scope.span.has(line) })
    and every line, kind in kinds {
      if kind is :data and @includes(scope, line) { lines.has(line) }
    }
}

fn Finder.covered(self, scope: Scope, candidates: [Size], kinds: [Kind]) -> List<Size> {
  proved require @holds(scope) and kinds.size == @band.over.size
  proved require @are_candidates(candidates, scope, kinds)

  // It's every line of data in the scope, once each.
  claim is_increasing(result) and are_data(result, kinds)
  claim every line, kind in kinds {
    result.has(line) == (kind is :data and @includes(scope, line))
  }

  var lines = List<Size>()
  for index, line in candidates {
    invariant every kept in lines { @includes(scope, kept) and candidates[..index].has(kept) }
    invariant every done in candidates[..index] {
      if kinds[done] is :data and @includes(scope, done) { lines.has(done) }
    }

    if kinds[line] is :data and @has_wanted_keys(scope, line) and not @is_left_out(scope, line) {
      lines.push(line)
    }
  }

  lines
}

fn Finder.has_wanted_keys(self, scope: Scope, line: Size) -> Bool {
  proved require @holds(scope) and line < @band.over.size

  claim result == every wanted in scope.wanted { @admits(wanted, line) }

  for wanted in scope.wanted {
    key = @tiers[wanted.depth].by_line[line].key
    is_wanted = match wanted.keys {
      :one(only) => key == only
      :of_section(number) => @sections[wanted.depth].keys[number].has(key)
    }

    if not is_wanted { return false }
  }

  true
}

// Starts from the rarest wanted headings. Scanning the whole range for each line under "Total"
// would take quadratic time.
fn Finder.candidates(self, scope: Scope) -> List<Size> {
  proved require @holds(scope)

  claim is_increasing(result) and every line in result { scope.span.has(line) }
  claim every line in scope.span.first..scope.span.end {
    if @includes(scope, line) { result.has(line) }
  }

  Wanted { depth, keys } = @rarest(scope).0
    else return List.filled_by(scope.span.size(), at => Size(scope.span.first + at))

  match keys {
    :one(key) => copy @tiers[depth].index.having(key, scope.span)
    :of_section(number) => @tiers[depth].having_any(@sections[depth].keys[number], scope.span)
  }
}

// Returns the wanted headings that the fewest lines in the range have, and how many lines that is.
fn Finder.rarest(self, scope: Scope) -> (Wanted?, i128) {
  proved require @holds(scope)

  claim if result.0 is some(chosen) { scope.wanted.has(chosen) }

  // Counting a section's lines takes a step for each of its keys, so single keys are tried first,
  // and a section is passed over if it has more keys than they have lines.
  var rarest: Wanted? = none, fewest = i128(scope.span.size())
  for wanted in scope.wanted.sorted_by(each => each.keys is :of_section(_)) {
    tier = @tiers[wanted.depth]
    count = match wanted.keys {
      :one(key) => i128(tier.index.having(key, scope.span).size)
      :of_section(number) => {
        keys = @sections[wanted.depth].keys[number]
        if keys.size > fewest { continue }
        keys.keys().sum(key => i128(tier.index.having(key, scope.span).size))
      }
    }

    if count < fewest { (rarest, fewest) = (wanted, count) }
  }

  (rarest, fewest)
}
