// Chooses among a rule's alternatives, by their conditions and the faces that their pieces need.

part proofs/choosing

import ./calls { Problem }
import ./geometry {
  Bounds, Face, only_adjacent_tiles_touch, outer_axis, tile, tile_is_inside, touch,
}
import ./guides { seen_at }
import ./neighbors { Neighbors, is_open }
import ./parse { Grammar }
import ./placing { Plan, plan_for }
import ./progress { Progress }
import ./proofs/choices {
  bounds_of, has_needs_met, is_met, is_ruled_out, leave_faces_open, solids_beside, suits,
}
import ./rules { Condition, Detail, Rule, children_are_linked, empty_rule }
import ./tree { Site }

// Returns the first of the site's alternatives that suits it, and its position among them.
pub fn choose(
  grammar: Grammar,
  site: Site,
  neighbors: Neighbors,
  others: ProofOnly<List<Bounds>>,
  split_detail: Detail,
  edit progress: Progress,
) -> (Size, Plan)? fails Problem {
  proved require site.rule < grammar.rules.size
    and are_nearest(neighbors.boxes(), others, site.bounds)
  proved require progress.guides.reaches == grammar.guide_reaches
  claim identical(progress, Progress { ..old progress, rejections_left: progress.rejections_left })
  claim if fails problem { problem is :too_many_parts(_) | :too_many_rejected(_) }
  spec alternatives = grammar.rules[site.rule].alternatives.value
  spec seen = seen_at(old progress.guides.lines, split_detail)
  claim if succeeds and result is none {
    every skipped in alternatives {
      is_ruled_out(grammar, skipped, site, others, seen, split_detail)
    }
  }

  claim if succeeds and result is some((index, plan)) {
    index < alternatives.size
      and plan.is_for(alternatives[index], site, split_detail)
      and suits(grammar, alternatives[index], site, others, seen, split_detail, plan.pieces)
      and (every condition in alternatives[index].conditions { is_met(condition, site, others) })
      and leave_faces_open(grammar.rules, plan.pieces, others)
      and every k in 0..index {
        is_ruled_out(grammar, alternatives[k], site, others, seen, split_detail)
      }
  }

  for index, alternative in grammar.rules[site.rule].alternatives.value {
    // So the one that's returned is the first that suits.
    invariant every k in 0..index {
      is_ruled_out(grammar, alternatives[k], site, others, seen, split_detail)
    }

    prove every condition in alternative.conditions {
      is_met(condition, site, neighbors.boxes()) == is_met(condition, site, others)
    }

    if not alternative.conditions.all(condition => holds(condition, site, neighbors)) { continue }
    plan = plan_for(alternative, site, split_detail, progress) else continue
    proof children_are_linked(
      alternative, plan.pieces.size, grammar.rules.size, grammar.guide_reaches.size,
    )
    proof nearest_decide_needs(
      grammar.rules, site.bounds, plan.toward, plan.pieces, neighbors, others,
    )
    if meets_needs(grammar.rules, plan.pieces, neighbors) { return (index, plan) }
    progress.count_rejected(plan.pieces.size)
  }

  none
}

fn holds(condition: Condition, site: Site, neighbors: Neighbors) -> Bool {
  claim result == is_met(condition, site, neighbors.boxes())

  match condition {
    :at_least(axis, length) => site.bounds.length(outer_axis(site.facing, axis)) >= length
    :open(face) => is_open(site.bounds, site.face(face), neighbors)
    :hidden(face) => not is_open(site.bounds, site.face(face), neighbors)
  }
}

// Returns a face that the site's label needs open, and that isn't.
pub fn unmet_need(rules: [Rule], site: Site, neighbors: Neighbors) -> Face? {
  proved require site.rule < rules.size

  try rules[site.rule].open_faces.first_where(
    face => not is_open(site.bounds, site.face(face), neighbors)
  )
}

fn meets_needs(rules: [Rule], pieces: [Site], outside: Neighbors) -> Bool {
  proved require every piece in pieces { piece.rule < rules.size }
  claim result == every i, piece in pieces {
    has_needs_met(rules, piece, around_piece(pieces, i, outside))
  }

  for i, piece in pieces {
    if rules[piece.rule].open_faces.is_empty() { continue }
    if unmet_need(rules, piece, neighbors_of_piece(pieces, i, outside)) is not none { return false }
  }

  true
}

// The pieces on either side count as solid even if their own rules hollow them out later, so that a
// choice never depends on one that's still to be made.
pub fn neighbors_of_piece(pieces: [Site], at: Size, outside: Neighbors) -> Neighbors {
  require at < pieces.size
  claim result.boxes() == around_piece(pieces, at, outside)

  var touching = outside.pieces.filter(other => touch(pieces[at].bounds, other))
  if at > 0 and pieces[at - 1].rule != empty_rule { touching.push(pieces[at - 1].bounds) }
  if at + 1 < pieces.size and pieces[at + 1].rule != empty_rule {
    touching.push(pieces[at + 1].bounds)
  }

  Neighbors { starts: outside.starts, own_start: outside.own_start, pieces: touching }
}
