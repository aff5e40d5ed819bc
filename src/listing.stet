// Tells apart the sections under a marked heading when they share a heading, such as "Other".

part of search

// Returns each one once, though many subtotals may have it.
fn listings_of(scopes: Map<Size, Scope>) -> Set<Listing> {
  claim every listing: Listing {
    result.has(listing) == any _, scope in scopes { scope.listings.has(listing) }
  }

  var listings = Set<Listing>()
  for _, scope in scopes { listings.extend(scope.listings) }
  listings
}

// Gives each scope its simplest listings, so that more of those with the same lines are equal.
fn Search.simplify(self, edit scopes: Map<Size, Scope>) {
  proved require every _, scope in scopes {
    scope.fits(@tiers, @kinds.size) and scope.keeps_to_its_sections(@tiers) and @is_ready_for(scope)
  }

  claim every total: Size { scopes.has(total) == (old scopes).has(total) }
  claim every total, scope in scopes { @can_stand_for(scope, (old scopes)[total]) }

  for _, edit scope in scopes { scope.listings = @simplest_listings(scope) }
}

spec fn Search.can_stand_for(self, scope: Scope, asked: Scope) -> Bool {
  @holds(scope) and every line in 0..@kinds.size {
    scope.includes(@tiers, line) == asked.includes(@tiers, line)
  }
}

fn Search.simplest_listings(self, scope: Scope) -> List<Listing> {
  proved require scope.fits(@tiers, @kinds.size) and scope.keeps_to_its_sections(@tiers)
  proved require @is_ready_for(scope)

  claim @can_stand_for(Scope { ..scope, listings: result }, scope)

  scope.listings.filter_map(listing => @simplest(listing))
}

// Returns the first listing that leaves out the same lines, or none if this one isn't needed.
fn Search.simplest(self, listing: Listing) -> Listing? {
  proved require listing.fits(@tiers, @kinds.size)
  proved require @needless.has(listing) or @paths.has(listing.depth)

  claim if result is some(first) { first.fits(@tiers, @kinds.size) and @paths.has(first.depth) }
  claim every line in 0..@kinds.size {
    if listing.has_heading_of(@tiers, line) {
      listing.leaves_out(@tiers, line) == (result is some(first) and first.leaves_out(@tiers, line))
    }
  }

  if @needless.has(listing) { return none }
  Listing { depth, section, total } = listing
  paths = @paths[depth]
  Listing { depth, section: paths.original(section), total: paths.original(total) }
}

fn Search.is_left_out(self, scope: Scope, line: Size) -> Bool {
  proved require @holds(scope) and line < @kinds.size

  claim result == any listing in scope.listings { listing.leaves_out(@tiers, line) }

  for listing in scope.listings {
    paths = @paths[listing.depth]
    if not paths.is_listed(listing.section, line) and paths.is_listed(listing.total, line) {
      return true
    }
  }

  false
}

// Starts from the lines that a section lists, and those that its total doesn't list at all. If many
// sections have an "Other", going through all of those for each would take quadratic time. The
// total's sections share the second part, which is kept in `unlisted`. Returns none if the wanted
// headings have fewer lines.
fn Search.listed_candidates(
  self,
  scope: Scope,
  edit unlisted: Map<Scope, List<Size>>,
) -> List<Size>? {
  proved require @holds(scope)
  proved require every wider, lines in unlisted { @are_candidates(lines, wider) }

  claim every wider, lines in unlisted { @are_candidates(lines, wider) }
  claim if result is some(lines) { @are_candidates(lines, scope) }

  if scope.listings.is_empty() { return none }
  fewest = @rarest(scope).1
  for listing in scope.listings {
    paths = @paths[listing.depth]
    if listing.section.size() > fewest { continue }
    count = paths.count_listed_by(listing.section, scope.span)
    if count >= fewest { continue }
    wider = @without_section(scope, listing)
    others = unlisted.get_or_insert_by(wider, () => @covered(wider, @candidates(wider)))
    if others.size >= fewest - count { continue }
    var lines = paths.listed_by(listing.section, scope.span) + others
    lines.sort()
    lines.dedup()
    return lines
  }

  none
}

// Returns a scope for the lines that a listing's total doesn't list, whichever section it has.
fn Search.without_section(self, scope: Scope, listing: Listing) -> Scope {
  proved require @holds(scope) and scope.listings.has(listing)

  claim @holds(result) and result.span == scope.span
  claim every line in scope.span.first..scope.span.end {
    if scope.includes(@tiers, line) {
      @paths[listing.depth].lists(listing.section, line) or result.includes(@tiers, line)
    }
  }

  // An empty section lists nothing, so it leaves out every line that the total lists. It has to be
  // the same span each time, or the total's sections wouldn't share their entry in `unlisted`.
  no_lines = Span { first: 0, end: 0 }
  Scope {
    span: scope.span,
    wanted: scope.wanted.filter(wanted => wanted.depth != listing.depth),
    listings: [Listing { ..listing, section: no_lines }],
  }
}

// Whether a listing leaves out no line that has one of its section's headings.
spec fn leaves_out_none_of_its_own(listing: Listing, tiers: [MatchedTier]) -> Bool {
  opaque
  every line: Size {
    if listing.has_heading_of(tiers, line) { not listing.leaves_out(tiers, line) }
  }
}

fn needless_among(listings: [Listing], tiers: [MatchedTier]) -> Set<Listing> {
  proved require every listing in listings {
    listing.depth < tiers.size and listing.section.end <= tiers[listing.depth].by_line.size
  }

  claim every listing in result { leaves_out_none_of_its_own(listing, tiers) }

  var needless = Set<Listing>()
  for listing in listings {
    if is_needless(listing, tiers) { needless.add(listing) }
  }

  needless
}

// Whether none of a section's headings in its own tier comes again under the total, outside it.
fn is_needless(listing: Listing, tiers: [MatchedTier]) -> Bool {
  proved require listing.depth < tiers.size
    and listing.section.end <= tiers[listing.depth].by_line.size

  claim if result { leaves_out_none_of_its_own(listing, tiers) }

  Listing { depth, section, total } = listing
  tier = tiers[depth]
  for line in section.first..section.end {
    key = tier.by_line[line].key
    if key.is_empty() { continue }
    lines = tier.index.having(key, total)
    if lines.size > 0 and (lines[0] < section.first or lines[lines.size - 1] >= section.end) {
      return false
    }
  }

  true
}

fn paths_for(listings: [Listing], tiers: [MatchedTier], line_count: Size) -> Map<Size, Paths> {
  proved require every tier in tiers { tier.by_line.size == line_count }
  proved require every listing in listings { listing.fits(tiers, line_count) }

  claim every listing in listings { result.has(listing.depth) }
  claim every depth, paths in result { paths.are_of(tiers, depth, line_count) }

  var by_tier = Map<Size, Paths>()
  for depth in 0..tiers.size {
    invariant every listing in listings { listing.depth >= depth or by_tier.has(listing.depth) }

    own = listings.filter(listing => listing.depth == depth)
    if own.is_empty() { continue }
    spans = Set.of(own.map(listing => listing.section) + own.map(listing => listing.total))
    by_tier[depth] = Paths.new(tiers, depth, line_count, spans)
  }

  by_tier
}
