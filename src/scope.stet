// What a subtotal's marks ask for. marker.stet works that out, and search.stet finds the lines.
import ./matched { MatchedTier }
import ./span { Span }

// A subtotal covers the lines of data in a span that have the wanted headings, apart from those
// that a listing leaves out.
pub data Scope { span: Span, wanted: List<Wanted> = [], listings: List<Listing> = [] }

pub data Wanted { depth: Size, keys: Keys }
pub type Keys = one(Text) | of_section(Size)

// A section in a tier, and the marked heading that it's under. It leaves out the lines whose
// headings, from that tier down, are listed under the total but not in the section.
pub data Listing { depth: Size, section: Span, total: Span }

pub spec fn Scope.includes(self, tiers: [MatchedTier], line: Size) -> Bool {
  @span.has(line)
    and (every wanted in @wanted { wanted.admits(tiers, line) })
    and every listing in @listings { not listing.leaves_out(tiers, line) }
}

pub spec fn Wanted.admits(self, tiers: [MatchedTier], line: Size) -> Bool {
  if not @fits(tiers) or line >= tiers[@depth].by_line.size { return false }
  key = tiers[@depth].by_line[line].key
  match @keys {
    :one(only) => key == only
    :of_section(number) => tiers[@depth].sections.keys[number].has(key)
  }
}

pub spec fn Listing.leaves_out(self, tiers: [MatchedTier], line: Size) -> Bool {
  opaque
  lists(tiers, @depth, @total, line) and not lists(tiers, @depth, @section, line)
}

// Whether some line in a span has the same headings as this one, from a tier down.
pub spec fn lists(tiers: [MatchedTier], depth: Size, span: Span, line: Size) -> Bool {
  opaque
  depth < tiers.size and any other in 0..tiers[depth].by_line.size {
    span.has(other) and have_same_keys(tiers, depth, line, other)
  }
}

pub spec fn have_same_keys(tiers: [MatchedTier], depth: Size, a: Int, b: Int) -> Bool {
  every inner in depth..tiers.size { key_at(tiers, inner, a) == key_at(tiers, inner, b) }
}

pub spec fn key_at(tiers: [MatchedTier], depth: Int, line: Int) -> Text {
  is_there = 0 <= depth < tiers.size and 0 <= line < tiers[depth].by_line.size
  if is_there { tiers[depth].by_line[line].key } else { "" }
}

// Whether a line has one of the section's headings, in the section's own tier.
pub spec fn Listing.has_heading_of(self, tiers: [MatchedTier], line: Size) -> Bool {
  opaque
  key_at(tiers, @depth, line) != "" and any inside in @section.first..@section.end {
    key_at(tiers, @depth, inside) == key_at(tiers, @depth, line)
  }
}

// Whether the wanted headings already keep to those of each listing's section.
pub spec fn Scope.keeps_to_its_sections(self, tiers: [MatchedTier]) -> Bool {
  every listing in @listings {
    every line in @span.first..@span.end {
      if every wanted in @wanted { wanted.admits(tiers, line) } {
        listing.has_heading_of(tiers, line)
      }
    }
  }
}

// Whether the lines, tiers and sections that it names all exist.
pub spec fn Scope.fits(self, tiers: [MatchedTier], line_count: Int) -> Bool {
  @span.end <= line_count
    and (every wanted in @wanted { wanted.fits(tiers) })
    and every listing in @listings { listing.fits(tiers, line_count) }
}

pub spec fn Wanted.fits(self, tiers: [MatchedTier]) -> Bool {
  @depth < tiers.size
    and if @keys is :of_section(number) { number < tiers[@depth].sections.keys.size }
}

pub spec fn Listing.fits(self, tiers: [MatchedTier], line_count: Int) -> Bool {
  @depth < tiers.size and @section.end <= line_count and @total.end <= line_count
}
