// The terms and lemmas of choosing.stet's proofs.

part of choosing

pub spec fn around_piece(pieces: [Site], at: Int, outside: Neighbors) -> [Bounds] {
  piece = pieces.get(at) else return []
  outside.starts.boxes_except(outside.own_start)
    + outside.pieces.filter(other => touch(piece.bounds, other))
    + solid_at(pieces, at - 1)
    + solid_at(pieces, at + 1)
}

spec fn solid_at(pieces: [Site], at: Int) -> [Bounds] {
  if pieces.get(at) is some(piece) and piece.rule != empty_rule { [piece.bounds] } else { [] }
}

// `neighbors` has just some of the `others`, but it has all those that touch the box.
pub spec fn are_nearest(neighbors: [Bounds], others: [Bounds], bounds: Bounds) -> Bool {
  (every other in neighbors { others.has(other) })
    and every other in others { not touch(bounds, other) or neighbors.has(other) }
}

pub proof fn start_has_the_others(neighbors: Neighbors, boxes: [Bounds]) {
  spec at = neighbors.own_start

  require at < boxes.size and neighbors.pieces.is_empty()
  require neighbors.starts.is_of(boxes)

  claim are_nearest(neighbors.boxes(), boxes.without(at), boxes[at])

  prove every i, bounds in boxes { i == at or neighbors.boxes().has(bounds) }
}

pub proof fn piece_has_its_nearest(
  whole: Bounds,
  toward: Face,
  pieces: [Site],
  at: Int,
  neighbors: Neighbors,
  others: [Bounds],
) {
  require tile(whole, toward, bounds_of(pieces)) and 0 <= at < pieces.size
  require are_nearest(neighbors.boxes(), others, whole)
  claim are_nearest(
    around_piece(pieces, at, neighbors),
    others + solids_beside(pieces, at),
    pieces[at].bounds,
  )

  tile_is_inside(whole, toward, bounds_of(pieces), at)
  prove every j, other in pieces {
    if touch(pieces[at].bounds, other.bounds) { at - 1 <= j <= at + 1 }
  } by {
    only_adjacent_tiles_touch(whole, toward, bounds_of(pieces), at, j)
  }
}

proof fn nearest_decide_needs(
  rules: [Rule],
  whole: Bounds,
  toward: Face,
  pieces: [Site],
  neighbors: Neighbors,
  others: [Bounds],
) {
  require tile(whole, toward, bounds_of(pieces)) and are_nearest(neighbors.boxes(), others, whole)
  claim leave_faces_open(rules, pieces, others) == every i, piece in pieces {
    has_needs_met(rules, piece, around_piece(pieces, i, neighbors))
  }

  prove every i, piece in pieces {
    has_needs_met(rules, piece, around_piece(pieces, i, neighbors))
      == has_needs_met(rules, piece, others + solids_beside(pieces, i))
  } by {
    piece_has_its_nearest(whole, toward, pieces, i, neighbors, others)
  }
}
