// Finds the lines of data in each subtotal's scope, without going through every line for each.

part listing

import ./kinds { Kind }
import ./matched { MatchedTier }
import ./paths { Paths }
import ./scope { Listing, Scope, Wanted }
import ./span { Span, is_increasing }

pub data Found {
  // For each line of subtotals, the lines that it covers, in order.
  lines: Map<Size, Frozen<List<Size>>> = Map(),
  // For a line that has the same scope as an earlier one, the first of those.
  originals: Map<Size, Size> = Map(),
}

pub spec fn Found.repeats_originals(self) -> Bool {
  every line, original in @originals {
    @lines.has(line) and @lines.get(line) == @lines.get(original)
  }
}

pub spec fn Found.is_for(
  self,
  scopes: Map<Size, Scope>,
  tiers: [MatchedTier],
  kinds: [Kind],
) -> Bool {
  (every total: Size { @lines.has(total) == scopes.has(total) })
    and every total, covered in @lines { are_lines_in(covered.value, scopes[total], tiers, kinds) }
}

// Whether these are just the lines of data in a scope, in order and once each.
pub spec fn are_lines_in(lines: [Size], scope: Scope, tiers: [MatchedTier], kinds: [Kind]) -> Bool {
  is_increasing(lines)
    and (every line in lines { line < kinds.size })
    and every line, kind in kinds {
      lines.has(line) == (kind is :data and scope.includes(tiers, line))
    }
}

internal fn find_lines(
  take scopes: Map<Size, Scope>,
  tiers: [MatchedTier],
  kinds: [Kind],
) -> Found {
  proved require every tier in tiers { tier.by_line.size == kinds.size }
  proved require every _, scope in scopes {
    scope.fits(tiers, kinds.size) and scope.keeps_to_its_sections(tiers)
  }

  claim result.is_for(old scopes, tiers, kinds) and result.repeats_originals()

  search = Search.new(scopes, tiers, kinds)
  search.simplify(edit scopes)
  search.find_each(scopes)
}

type Search {
  tiers: [MatchedTier],
  kinds: [Kind],
  // The scopes' listings that make no difference, as most don't.
  needless: Set<Listing>,
  // For each tier that has one of the other listings.
  paths: Map<Size, Paths>,
}
  claim every tier in @tiers { tier.by_line.size == @kinds.size }
  claim every listing in @needless { leaves_out_none_of_its_own(listing, @tiers) }
  claim every depth, paths in @paths { paths.are_of(@tiers, depth, @kinds.size) }

fn Search.new(scopes: Map<Size, Scope>, tiers: [MatchedTier], kinds: [Kind]) -> Search {
  from tiers, kinds

  proved require every tier in tiers { tier.by_line.size == kinds.size }
  proved require every _, scope in scopes { scope.fits(tiers, kinds.size) }

  claim identical(result.tiers, tiers) and result.kinds == kinds
  claim every _, scope in scopes { result.is_ready_for(scope) }

  listings = listings_of(scopes).keys()
  needless = needless_among(listings, tiers)
  needed = listings.filter(listing => not needless.has(listing))
  Search { tiers, kinds, needless, paths: paths_for(needed, tiers, kinds.size) }
}

spec fn Search.is_ready_for(self, scope: Scope) -> Bool {
  every listing in scope.listings { @needless.has(listing) or @paths.has(listing.depth) }
}

// Whether it can look for a scope's lines.
spec fn Search.holds(self, scope: Scope) -> Bool {
  scope.fits(@tiers, @kinds.size) and every listing in scope.listings { @paths.has(listing.depth) }
}

// Any number of subtotals may cover the same long span, so those with one scope share one list.
fn Search.find_each(self, scopes: Map<Size, Scope>) -> Found {
  proved require every _, scope in scopes { @holds(scope) }

  claim result.is_for(scopes, @tiers, @kinds) and result.repeats_originals()

  var found = Found {}, first_with = Map<Scope, Size>()
  var unlisted = Map<Scope, List<Size>>()
  for total, scope in scopes {
    invariant found.repeats_originals()
    invariant every line: Size {
      found.lines.has(line) == (scopes.has(line) and not _rest.has(line))
    }

    invariant every line, covered in found.lines {
      are_lines_in(covered.value, scopes[line], @tiers, @kinds)
    }

    invariant every known, first in first_with {
      found.lines.has(first) and scopes.get(first) == known
    }

    invariant every wider, lines in unlisted { @are_candidates(lines, wider) }

    original = first_with.get_or_insert(scope, total)
    if original == total {
      candidates = @listed_candidates(scope, edit unlisted) else @candidates(scope)
      found.lines[total] = Frozen.of(@covered(scope, candidates))
    } else {
      found.lines[total] = found.lines[original]
      found.originals[total] = original
    }
  }

  found
}

// Whether these lines are in order and in a scope's span, and have all of its data among them.
spec fn Search.are_candidates(self, lines: [Size], scope: Scope) -> Bool {
  is_increasing(lines)
    and (every line in lines { scope.span.has(line) })
    and every line, kind in @kinds {
      if kind is :data and scope.includes(@tiers, line) { lines.has(line) }
    }
}

fn Search.covered(self, scope: Scope, candidates: [Size]) -> List<Size> {
  proved require @holds(scope)
  proved require @are_candidates(candidates, scope)

  claim are_lines_in(result, scope, @tiers, @kinds)

  var lines = List<Size>()
  for index, line in candidates {
    invariant every kept in lines {
      scope.includes(@tiers, kept) and candidates[..index].has(kept)
    }

    if @kinds[line] is :data and @has_wanted_keys(scope, line) and not @is_left_out(scope, line) {
      lines.push(line)
    }
  }

  lines
}

fn Search.has_wanted_keys(self, scope: Scope, line: Size) -> Bool {
  proved require @holds(scope) and line < @kinds.size

  claim result == every wanted in scope.wanted { wanted.admits(@tiers, line) }

  for wanted in scope.wanted {
    key = @tiers[wanted.depth].by_line[line].key
    is_wanted = match wanted.keys {
      :one(only) => key == only
      :of_section(number) => @tiers[wanted.depth].sections.keys[number].has(key)
    }

    if not is_wanted { return false }
  }

  true
}

// Starts from the rarest wanted headings. Scanning the whole span for each line under "Total"
// would take quadratic time.
fn Search.candidates(self, scope: Scope) -> List<Size> {
  proved require @holds(scope)

  claim is_increasing(result) and every line in result { scope.span.has(line) }
  claim every line in scope.span.first..scope.span.end {
    if scope.includes(@tiers, line) { result.has(line) }
  }

  Wanted { depth, keys } = @rarest(scope).0
    else return List.filled_by(scope.span.size(), at => Size(scope.span.first + at))

  match keys {
    :one(key) => copy @tiers[depth].index.having(key, scope.span)
    :of_section(number) => @tiers[depth].having_any(@tiers[depth].sections.keys[number], scope.span)
  }
}

// Returns the wanted headings that the fewest lines in the span have, and how many lines that is.
fn Search.rarest(self, scope: Scope) -> (Wanted?, i128) {
  proved require @holds(scope)

  claim if result.0 is some(chosen) { scope.wanted.has(chosen) }

  // Counting a section's lines takes a step for each of its keys, so single keys are tried first,
  // and a section is passed over if it has more keys than they have lines.
  var rarest: Wanted? = none, fewest = i128(scope.span.size())
  for wanted in scope.wanted.sorted_by(each => each.keys is :of_section(_)) {
    tier = @tiers[wanted.depth]
    count = match wanted.keys {
      :one(key) => i128(tier.index.having(key, scope.span).size)
      :of_section(number) => {
        keys = @tiers[wanted.depth].sections.keys[number]
        if keys.size > fewest { continue }
        keys.keys().sum(key => i128(tier.index.having(key, scope.span).size))
      }
    }

    if count < fewest { (rarest, fewest) = (wanted, count) }
  }

  (rarest, fewest)
}
