// Tells apart the sections under a marked heading when they share a heading, such as "Other".

part of cover

// A section in a tier, and the marked heading that it's under. It leaves out the lines whose
// headings, from that tier down, are listed under the total but not in the section.
data Listing { depth: Size, section: Span, total: Span }

spec fn Listing.is_in(self, band: Band) -> Bool {
  @depth < band.texts.size and @section.end <= band.over.size and @total.end <= band.over.size
}

spec fn Finder.has_paths_for(self, listing: Listing) -> Bool {
  @paths.has(listing.depth) and listing.section.end <= @band.over.size
}

spec fn Finder.leaves_out(self, listing: Listing, line: Size) -> Bool {
  opaque
  @paths.get(listing.depth) is some(paths)
    and paths.lists(listing.total, line)
    and not paths.lists(listing.section, line)
}

fn Finder.is_left_out(self, scope: Scope, line: Size) -> Bool {
  proved require @holds(scope) and line < @band.over.size

  claim result == any listing in scope.listings { @leaves_out(listing, line) }

  for listing in scope.listings {
    paths = @paths[listing.depth]
    if not paths.is_listed(listing.section, line) and paths.is_listed(listing.total, line) {
      return true
    }
  }

  false
}

// Starts from the lines that a section lists, and those that its total doesn't list at all. If many
// sections have an "Other", going through all of those for each would take quadratic time. The
// total's sections share the second part, which is kept in `unlisted`. Returns none if the wanted
// headings have fewer lines.
fn Finder.listed_candidates(
  self,
  scope: Scope,
  kinds: [Kind],
  edit unlisted: Map<Scope, List<Size>>,
) -> List<Size>? {
  proved require @holds(scope) and kinds.size == @band.over.size
  proved require every wider, lines in unlisted { @are_candidates(lines, wider, kinds) }

  claim every wider, lines in unlisted { @are_candidates(lines, wider, kinds) }
  claim if result is some(lines) { @are_candidates(lines, scope, kinds) }

  if scope.listings.is_empty() { return none }
  fewest = @rarest(scope).1
  for listing in scope.listings {
    invariant every wider, lines in unlisted { @are_candidates(lines, wider, kinds) }

    paths = @paths[listing.depth]
    if listing.section.size() > fewest { continue }
    count = paths.count_listed_by(listing.section, scope.span)
    if count >= fewest { continue }
    wider = @without_section(scope, listing)
    others = unlisted.get_or_insert_by(wider, () => @covered(wider, @candidates(wider), kinds))
    if others.size >= fewest - count { continue }
    var lines = paths.listed_by(listing.section, scope.span) + others
    lines.sort()
    lines.dedup()
    return lines
  }

  none
}

// Returns a scope for the lines that a listing's total doesn't list, whichever section it has.
fn Finder.without_section(self, scope: Scope, listing: Listing) -> Scope {
  proved require @holds(scope) and scope.listings.has(listing)

  claim @holds(result) and result.span == scope.span
  claim every line in scope.span.first..scope.span.end {
    if @includes(scope, line) {
      @paths[listing.depth].lists(listing.section, line) or @includes(result, line)
    }
  }

  Scope {
    span: scope.span,
    wanted: scope.wanted.filter(wanted => wanted.depth != listing.depth),
    listings: [Listing { ..listing, section: Span { first: 0, end: 0 } }],
  }
}

// Returns a listing for each section that a line ends under its marked heading in the top tier.
fn Finder.listings(self, top: Size, line: Size) -> List<Listing> {
  proved require top < @tiers.size and line < @band.over.size
  proved require @tiers[top].by_line[line].mark is not none

  claim every listing in result { @has_paths_for(listing) }
  claim every other in 0..@band.over.size {
    if every depth in top + 1..@tiers.size {
      has_wanted_heading(@band, @marks, depth, line, other, true)
    } {
      (every listing in result { not @leaves_out(listing, other) })
        == every depth in top + 1..@tiers.size {
          not is_listed_elsewhere(@band, @marks, top, depth, line, other)
        }
    }
  }

  var listings = List<Listing>()
  for depth in top + 1..@tiers.size {
    invariant every other in 0..@band.over.size {
      if every each in top + 1..@tiers.size {
        has_wanted_heading(@band, @marks, each, line, other, true)
      } {
        (every listing in listings { not @leaves_out(listing, other) })
          == every done in top + 1..depth {
            not is_listed_elsewhere(@band, @marks, top, done, line, other)
          }
      }
    }

    if @listing(top, depth, line) is some(listing) { listings.push(listing) }
  }

  listings
}

// Returns none if the headings that are wanted in a tier say all that there is to say.
fn Finder.listing(self, top: Size, depth: Size, line: Size) -> Listing? {
  proved require top < depth < @tiers.size and line < @band.over.size
  proved require @tiers[top].by_line[line].mark is not none

  claim if result is some(listing) { @has_paths_for(listing) }
  claim every other in 0..@band.over.size {
    if has_wanted_heading(@band, @marks, depth, line, other, true) {
      is_listed_elsewhere(@band, @marks, top, depth, line, other)
        == (result is some(listing) and @leaves_out(listing, other))
    }
  }

  is_section = @tiers[depth].by_line[line].mark is some(:section(_))
  if not is_section or @is_repeat(depth, line) or depth + 1 == @tiers.size { return none }
  (section, total) = (@span_of(depth, line), @band.levels[top + 1].span_of(line))
  if @needless.has(Listing { depth, section, total }) {
    proof wanted_lines_are_inside(@band, @marks, @tiers, top, line, Listing {
      depth,
      section,
      total,
    })

    return none
  }

  prove may_have_listing(@tiers, depth)
  paths = @paths[depth]
  prove every other in 0..@band.over.size {
    paths.lists(total, other) == any at in 0..@band.over.size {
      are_together(@band, top + 1, line, at) and are_alike(@band, @marks, depth, other, at)
    }
  }

  prove every other in 0..@band.over.size {
    paths.lists(section, other) == any at in 0..@band.over.size {
      looks_over(@band, @marks, depth, line, at) and are_alike(@band, @marks, depth, other, at)
    }
  }

  Listing { depth, section: paths.original(section), total: paths.original(total) }
}

// A section needs one if it's under a mark, and has a tier below it to tell its lines apart.
fn may_have_listing(tiers: [MatchedTier], depth: Size) -> Bool {
  depth + 1 < tiers.size
    and tiers[depth].by_line.any(heading => heading.mark is some(:section(_)))
    and tiers[..depth].any(tier => tier.by_line.any(heading => heading.mark is not none))
}

// Returns a listing for each section, under each of the marks above it.
fn listings_in(band: Band, tiers: [MatchedTier], section_starts: [List<Size>]) -> List<Listing> {
  proved require tiers.size == section_starts.size == band.texts.size
  proved require every depth, tier in tiers {
    tier.by_line.size == section_starts[depth].size == band.over.size
      and every line, start in section_starts[depth] { start <= line }
  }

  claim every listing in result { listing.is_in(band) }

  var listings = List<Listing>()
  for depth, tier in tiers {
    if not may_have_listing(tiers, depth) { continue }
    for line, heading in tier.by_line {
      if heading.mark is not some(:section(_)) or band.levels[depth + 1].starts[line] < line {
        continue
      }

      section = Span { first: section_starts[depth][line], end: line }
      for top in 0..depth {
        if tiers[top].by_line[line].mark is none { continue }
        listings.push(Listing { depth, section, total: band.levels[top + 1].span_of(line) })
      }
    }
  }

  listings
}

// Whether none of a section's headings in its own tier comes again under the total, outside it.
spec fn shares_no_key(tiers: [MatchedTier], listing: Listing) -> Bool {
  opaque
  listing.depth < tiers.size and every inside, own in tiers[listing.depth].by_line {
    every outside, other in tiers[listing.depth].by_line {
      if listing.section.has(inside)
          and listing.total.has(outside)
          and not listing.section.has(outside) {
        own.key == "" or own.key != other.key
      }
    }
  }
}

// So a line under the total that has one of the section's headings is inside the section.
proof fn wanted_lines_are_inside(
  band: Band,
  marks: [Mark],
  tiers: [MatchedTier],
  top: Size,
  line: Size,
  listing: Listing,
) {
  require are_matched(tiers, band, marks), shares_no_key(tiers, listing), listing.depth < tiers.size
  require every at in 0..band.over.size {
    listing.section.has(at) == looks_over(band, marks, listing.depth, line, at)
      and listing.total.has(at) == are_together(band, top + 1, line, at)
  }

  claim every other in 0..band.over.size {
    if has_wanted_heading(band, marks, listing.depth, line, other, true) {
      not is_listed_elsewhere(band, marks, top, listing.depth, line, other)
    }
  }

  depth = listing.depth
  prove every inside in 0..band.over.size {
    every at in 0..band.over.size {
      key = heading_at(band, marks, depth, inside).key
      if listing.section.has(inside)
          and listing.total.has(at)
          and key != ""
          and key == heading_at(band, marks, depth, at).key {
        listing.section.has(at)
      }
    }
  } by {
    // shares_no_key speaks of the tiers of both lines.
    prove tiers[depth].by_line[inside] == heading_at(band, marks, depth, inside)
      and tiers[depth].by_line[at] == heading_at(band, marks, depth, at)
  }
}

fn needless_among(listings: [Listing], tiers: [MatchedTier]) -> Set<Listing> {
  proved require every listing in listings {
    listing.depth < tiers.size and listing.section.end <= tiers[listing.depth].by_line.size
  }

  claim every listing in result { shares_no_key(tiers, listing) }

  var needless = Set<Listing>()
  for listing in listings {
    if is_needless(tiers, listing) { needless.add(listing) }
  }

  needless
}

fn is_needless(tiers: [MatchedTier], listing: Listing) -> Bool {
  proved require listing.depth < tiers.size
    and listing.section.end <= tiers[listing.depth].by_line.size

  claim if result { shares_no_key(tiers, listing) }

  Listing { depth, section, total } = listing
  tier = tiers[depth]
  for line in section.first..section.end {
    key = tier.by_line[line].key
    if key.is_empty() { continue }
    lines = tier.index.having(key, total)
    if lines.size > 0 and (lines[0] < section.first or lines[lines.size - 1] >= section.end) {
      return false
    }
  }

  true
}

spec fn are_paths(paths: Paths, band: Band, marks: [Mark], depth: Size) -> Bool {
  paths.numbers.size == band.over.size and every a, number in paths.numbers {
    every b, other in paths.numbers { (number == other) == are_alike(band, marks, depth, a, b) }
  }
}

fn paths_in(
  band: Band,
  marks: [Mark],
  tiers: [MatchedTier],
  listings: [Listing],
) -> Map<Size, Paths> {
  proved require are_matched(tiers, band, marks)
    and every listing in listings { listing.is_in(band) }

  claim every depth in 0..tiers.size {
    if may_have_listing(tiers, depth) { result.has(depth) }
  }

  claim every depth, paths in result { are_paths(paths, band, marks, depth) }

  var by_tier = Map<Size, Paths>()
  for depth in 0..tiers.size {
    if not may_have_listing(tiers, depth) { continue }
    own = listings.filter(listing => listing.depth == depth)
    spans = Set.of(own.map(listing => listing.section) + own.map(listing => listing.total))
    paths = Paths.new(tiers, depth, band.over.size, spans)
    prove are_paths(paths, band, marks, depth)
    by_tier[depth] = paths
  }

  by_tier
}
