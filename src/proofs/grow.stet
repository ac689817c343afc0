// The terms and lemmas of grow.stet's proofs.

part of grow

spec fn bounds_of(sites: [Site]) -> [Bounds] { sites.map(site => site.bounds) }

spec fn is_at(part: Part, site: Site) -> Bool {
  part.rule == site.rule and part.bounds == site.bounds and part.facing == site.facing
}

spec fn has_needs_met(rules: [Rule], site: Site, neighbors: [Bounds]) -> Bool {
  rule = rules.get(site.rule) else return false
  every face in rule.open_faces {
    every other in neighbors {
      not is_against(site.bounds, outer_face(site.facing, face), other)
    }
  }
}

// The part, which is piece number `at`, is clear of the other solid pieces and of what's outside.
spec fn is_clear_among(
  rules: [Rule],
  part: Part,
  pieces: [Site],
  at: Int,
  outside: [Bounds],
) -> Bool {
  is_clear_within(rules, part)
    and (every other in outside { is_clear_of(rules, part, other) })
    and every j, other in pieces {
      j == at or other.rule == empty_rule or is_clear_of(rules, part, other.bounds)
    }
}

// A piece is only told of the boxes that touch it, and that's enough.
proof fn clear_of_what_touches(
  rules: [Rule],
  part: Part,
  whole: Bounds,
  plan: Plan,
  at: Size,
  outside: [Bounds],
  around: [Bounds],
) {
  require tile(whole, plan.toward, bounds_of(plan.pieces)) and at < plan.pieces.size
  require is_at(part, plan.pieces[at]) and sizes_fit(rules, part) and is_clear_within(rules, part)
  require around == around_piece(plan.pieces, at, outside)
  require every other in around { is_clear_of(rules, part, other) }
  claim is_clear_among(rules, part, plan.pieces, at, outside)

  prove every other in outside { is_clear_of(rules, part, other) } by {
    if not touch(part.bounds, other) { distant_box_hides_nothing(rules, part, other) }
  }

  prove every j, other in plan.pieces {
    j == at or other.rule == empty_rule or is_clear_of(rules, part, other.bounds)
  } by {
    only_adjacent_tiles_touch(whole, plan.toward, bounds_of(plan.pieces), at, j)

    // The adjacent pieces are in `around`, and the rest are too far away to matter.
    if not touch(part.bounds, other.bounds) { distant_box_hides_nothing(rules, part, other.bounds) }
  }
}

spec fn around_piece(pieces: [Site], at: Int, outside: [Bounds]) -> [Bounds] {
  piece = pieces.get(at) else return []
  outside.filter(other => touch(piece.bounds, other))
    + solid_at(pieces, at - 1)
    + solid_at(pieces, at + 1)
}

spec fn solid_at(pieces: [Site], at: Int) -> [Bounds] {
  if pieces.get(at) is some(piece) and piece.rule != empty_rule { [piece.bounds] } else { [] }
}
