// Says which tier each heading belongs to, where several tiers share a column.
import ./grid { Position, indent_at }
import ./layout { Tier, can_share }

// Whether the heading in a tier's own line at this position belongs to that tier.
pub spec fn belongs(cells: [List<Text>], at: Position, tiers: [Tier], depth: Int) -> Bool {
  takes(tiers, depth, indent_at(cells, at))
}

pub spec fn takes(tiers: [Tier], depth: Int, indent: Int) -> Bool {
  if depth < 0 or depth >= tiers.size { return false }
  tier = tiers[depth]
  if tier.indent is none { return true }
  if fits_a_tier(tiers, tier.at, indent) { return fits(tier, indent) }

  // A stray goes in the innermost tier whose indent it exceeds, or else in the outermost.
  (every inner in depth + 1..tiers.size {
    not (tiers[inner].at == tier.at and exceeds(tiers[inner], indent))
  })
    and (exceeds(tier, indent)
      or every outer in 0..depth { tiers[outer].at != tier.at or tiers[outer].indent is none })
}

pub spec fn fits(tier: Tier, indent: Int) -> Bool {
  tier.indent is some(own) and own.least() <= indent <= own.most()
}

pub spec fn fits_a_tier(tiers: [Tier], column: Int, indent: Int) -> Bool {
  any tier in tiers { tier.at == column and fits(tier, indent) }
}

pub spec fn exceeds(tier: Tier, indent: Int) -> Bool {
  tier.indent is some(own) and own.most() < indent
}

// Returns the depth of the one tier in a column that takes a heading.
pub fn tier_for(tiers: [Tier], column: Size, indent: Size) -> Int? {
  claim if can_share(tiers) {
    every depth, tier in tiers {
      if tier.at == column { takes(tiers, depth, indent) == (result == depth) }
    }
  }

  claim if result is some(depth) { 0 <= depth < tiers.size and tiers[depth].at == column }
  claim (result is not none) == any tier in tiers { tier.at == column }

  tiers.find_last_where(tier => {
    tier.at == column and tier.indent is some(own) and own.least() <= indent
  }) else tiers.find_where(tier => tier.at == column)
}
