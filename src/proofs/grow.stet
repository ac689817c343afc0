// The terms and lemmas of grow.stet's proofs.

part of grow

// The plan's pieces tile the site as the alternative allows, and it marks the lines that it names.
spec fn Plan.is_for(self, alternative: Alternative, site: Site, split_detail: Detail) -> Bool {
  @toward == site.face(alternative.split.toward)
    and tile(site.bounds, @toward, bounds_of(@pieces))
    and @marks == marks_by(alternative, @pieces.size, @toward, @pieces, split_detail)
    and is_child_count(alternative, @pieces.size)
    and every i, placed in @pieces {
      child_at(alternative, @pieces.size, i) is some(piece)
        and placed.rule == piece.rule
        and piece.allows(placed.bounds.length(@toward.axis))
    }
}

// The part, which is piece number `at`, is clear of the other solid pieces and of what's outside.
spec fn is_clear_among(
  rules: [Rule],
  part: Part,
  pieces: [Site],
  at: Int,
  outside: [Bounds],
) -> Bool {
  is_clear_within(rules, part)
    and (every other in outside { is_clear_of(rules, part, other) })
    and every j, other in pieces {
      j == at or other.rule == empty_rule or is_clear_of(rules, part, other.bounds)
    }
}

spec fn around_piece(pieces: [Site], at: Int, outside: Neighbors) -> [Bounds] {
  piece = pieces.get(at) else return []
  outside.starts.boxes_except(outside.own_start)
    + outside.pieces.filter(other => touch(piece.bounds, other))
    + solid_at(pieces, at - 1)
    + solid_at(pieces, at + 1)
}

spec fn solid_at(pieces: [Site], at: Int) -> [Bounds] {
  if pieces.get(at) is some(piece) and piece.rule != empty_rule { [piece.bounds] } else { [] }
}

// `neighbors` has just some of the `others`, but it has all those that touch the box.
spec fn are_nearest(neighbors: [Bounds], others: [Bounds], bounds: Bounds) -> Bool {
  (every other in neighbors { others.has(other) })
    and every other in others { not touch(bounds, other) or neighbors.has(other) }
}

proof fn start_has_the_others(neighbors: Neighbors, boxes: [Bounds]) {
  spec at = neighbors.own_start

  require at < boxes.size and neighbors.pieces.is_empty()
  require neighbors.starts.is_of(boxes)

  claim are_nearest(neighbors.boxes(), boxes.without(at), boxes[at])

  prove every i, bounds in boxes { i == at or neighbors.boxes().has(bounds) }
}

proof fn piece_has_its_nearest(
  whole: Bounds,
  toward: Face,
  pieces: [Site],
  at: Int,
  neighbors: Neighbors,
  others: [Bounds],
) {
  require tile(whole, toward, bounds_of(pieces)) and 0 <= at < pieces.size
  require are_nearest(neighbors.boxes(), others, whole)
  claim are_nearest(
    around_piece(pieces, at, neighbors),
    others + solids_beside(pieces, at),
    pieces[at].bounds,
  )

  tile_is_inside(whole, toward, bounds_of(pieces), at)
  prove every j, other in pieces {
    if touch(pieces[at].bounds, other.bounds) { at - 1 <= j <= at + 1 }
  } by {
    only_adjacent_tiles_touch(whole, toward, bounds_of(pieces), at, j)
  }
}

proof fn nearest_decide_needs(
  rules: [Rule],
  whole: Bounds,
  toward: Face,
  pieces: [Site],
  neighbors: Neighbors,
  others: [Bounds],
) {
  require tile(whole, toward, bounds_of(pieces)) and are_nearest(neighbors.boxes(), others, whole)
  claim leave_faces_open(rules, pieces, others) == every i, piece in pieces {
    has_needs_met(rules, piece, around_piece(pieces, i, neighbors))
  }

  prove every i, piece in pieces {
    has_needs_met(rules, piece, around_piece(pieces, i, neighbors))
      == has_needs_met(rules, piece, others + solids_beside(pieces, i))
  } by {
    piece_has_its_nearest(whole, toward, pieces, i, neighbors, others)
  }
}

// The first pieces of a split have grown into `parts`, each by its own rule.
spec fn pieces_follow_rules(
  grammar: Grammar,
  inside: Setting,
  pieces: [Site],
  parts: [Part],
) -> Bool {
  every i, part in parts {
    follows_rules(grammar, inside.of_piece(grammar, pieces, parts[..i]), part)
  }
}

proof fn one_more_piece(
  grammar: Grammar,
  inside: Setting,
  pieces: [Site],
  parts: [Part],
  next: Part,
) {
  require pieces_follow_rules(grammar, inside, pieces, parts)
  require follows_rules(grammar, inside.of_piece(grammar, pieces, parts), next)
  claim pieces_follow_rules(grammar, inside, pieces, parts + [next])
}

proof fn one_more_tree(
  grammar: Grammar,
  asked_detail: Detail,
  trees: [Part],
  next: Part,
  boxes: [Bounds],
  given: [Line],
) {
  require trees_follow_rules(grammar, asked_detail, trees, boxes, given) and trees.size < boxes.size
  require follows_rules(grammar, start_setting(grammar, asked_detail, trees, boxes, given), next)
  claim trees_follow_rules(grammar, asked_detail, trees + [next], boxes, given)
}
