// Applies a grammar's rules to boxes.

part proofs/grow

import ./calls { GuideLine, Options, Problem, Start, max_levels }
import ./geometry {
  Bounds, Face, Length, are_slices, near_end, only_adjacent_tiles_touch, origin_of, outer_axis,
  reached, slice, tile, tile_is_inside, touch,
}
import ./guides { Guides, Line, Track, seen_at }
import ./mirrors { are_child_lengths, can_fit, child_lengths, row_length }
import ./neighbors { Crowd, Neighbors, is_open }
import ./parse { Grammar, guide_id, rule_id }
import ./proofs/choices {
  Setting, bounds_of, follows_rules, gives, has_needs_met, is_child, is_met, is_ruled_out,
  leave_faces_open, lengths_of, marks_by, marks_of, marks_of_all, site_of, sites_of, solids_beside,
  start_setting, suits, trees_follow_rules,
}
import ./proofs/promises {
  are_grown_by_rules, are_trees_of, are_within_limits, given_lines, is_clear_of, is_clear_within,
  is_true_of, minimum_sizes_fit, needed_faces_are_open, sizes_fit,
}
import ./rows { lay_out, row_size }
import ./rules {
  Alternative, Condition, Detail, Rule, child_at, children_are_linked, empty_rule, is_child_count,
}
import ./tree { Choice, Part, Site, has_levels_within, new_part, part_count, size_of }

// Returns a tree for each start, in the same order.
pub fn grow_all(grammar: Grammar, starts: [Start], options: Options) -> List<Part> fails Problem {
  claim if succeeds {
    are_trees_of(starts, result) and minimum_sizes_fit(grammar, result)
  }

  claim if succeeds { needed_faces_are_open(grammar, result) }
  claim if succeeds { are_grown_by_rules(grammar, starts, options, result) }
  claim if succeeds { are_within_limits(result, options) }
  claim if fails problem { is_true_of(problem, grammar, starts, options) }

  guides = given_guides(grammar, options.guide_lines)
  var progress = Progress {
    options,
    guides,
    parts_left: options.max_parts,
    rejections_left: options.max_rejected,
  }

  progress.count_parts(starts.size)

  boxes = starts.map(start => start.bounds)
  crowd = Crowd.of(boxes)
  spec given = given_lines(grammar, options.guide_lines)
  var trees = List<Part>()
  for i, start in starts {
    invariant are_trees_of(starts[..i], trees) and minimum_sizes_fit(grammar, trees)
    invariant every k, tree in trees {
      is_clear_within(grammar.rules, tree)
        and every j, other in starts { j == k or is_clear_of(grammar.rules, tree, other.bounds) }
    }

    invariant trees_follow_rules(grammar, options.detail, trees, boxes, given)
    invariant progress.guides.lines == given + marks_of_all(grammar.rules, trees, 0)
    invariant progress.parts_left == options.max_parts - part_count(trees) - (starts.size - i)

    rule = rule_id(grammar, start.label) else fail :unknown_label(start.label)
    site = Site { rule, bounds: start.bounds, facing: start.facing, mirrored: start.mirrored }
    neighbors = Neighbors { starts: crowd, own_start: i }
    proof start_has_the_others(neighbors, boxes)
    if unmet_need(grammar.rules, site, neighbors) is some(face) { fail :hidden_start(i, face) }
    tree = grow(grammar, site, neighbors, proof_only(boxes.without(i)), Descent {}, edit progress)
    prove every j, other in starts { j == i or is_clear_of(grammar.rules, tree, other.bounds) }
    proof one_more_tree(grammar, options.detail, trees, tree, boxes, given)
    trees.push(tree)
  }

  trees
}

fn given_guides(grammar: Grammar, lines: [GuideLine]) -> Guides fails Problem {
  claim if succeeds {
    result.reaches == grammar.guide_reaches and result.lines == given_lines(grammar, lines)
  }

  var guides = Guides(grammar.guide_reaches)
  for i, line in lines {
    invariant guides.reaches == grammar.guide_reaches
      and guides.lines == given_lines(grammar, lines[..i])

    guide = guide_id(grammar, line.guide) else fail :unknown_guide(line.guide)
    guides.add(Line { guide, axis: line.axis, at: line.at, detail: 0 })
  }

  guides
}

// How an alternative would split a site.
data Plan { toward: Face, pieces: List<Site>, marks: List<Line> }

// How far down its tree a site is, and the level of detail of the split that made it.
data Descent { tree_level: Int = 1, parent_detail: Detail = 0 }

// What one call keeps track of across all of its trees.
data Progress { options: Options, guides: Guides, parts_left: Size, rejections_left: Size }

fn Progress.count_parts(edit self, count: Size) fails Problem {
  if count > @parts_left { fail :too_many_parts(@options.max_parts) }
  @parts_left -= count
}

fn Progress.count_rejected(edit self, count: Size) fails Problem {
  if count > @rejections_left { fail :too_many_rejected(@options.max_rejected) }
  @rejections_left -= count
}

// `neighbors` has the solid boxes outside the site that may hide its faces. `others` has the rest
// of them too, for the claims.
fn grow(
  grammar: Grammar,
  site: Site,
  neighbors: Neighbors,
  others: ProofOnly<List<Bounds>>,
  descent: Descent,
  edit progress: Progress,
) -> Part fails Problem {
  decreases max(max_levels + 1 - descent.tree_level, 0)
  proved require has_needs_met(grammar.rules, site, others)
  proved require are_nearest(neighbors.boxes(), others, site.bounds)
  proved require progress.guides.reaches == grammar.guide_reaches
  claim progress.guides.reaches == grammar.guide_reaches
    and progress.options == old progress.options
  claim if fails problem {
    problem is :too_deep(_) | :too_many_parts(_) | :too_many_rejected(_)
  }

  claim if succeeds {
    progress.parts_left == old progress.parts_left - (size_of(result) - 1)
      and has_levels_within(result, max_levels + 1 - descent.tree_level)
  }

  claim if succeeds { site_of(result) == site and sizes_fit(grammar.rules, result) }
  claim if succeeds {
    is_clear_within(grammar.rules, result)
      and every other in others { is_clear_of(grammar.rules, result, other) }
  }

  spec setting = Setting {
    asked_detail: old progress.options.detail,
    parent_detail: descent.parent_detail,
    others,
    lines: old progress.guides.lines,
  }

  claim if succeeds { follows_rules(grammar, setting, result) }
  claim if succeeds {
    progress.guides.lines == setting.lines + marks_of(grammar.rules, result, descent.parent_detail)
  }

  rules = grammar.rules
  rule = rules[site.rule]
  if descent.tree_level > max_levels { fail :too_deep(rule.label) }
  if rule.alternatives.value.is_empty() { return new_part(rule.label, site, :finished) }
  if rule.detail > progress.options.detail { return new_part(rule.label, site, :coarse) }

  split_detail = max(descent.parent_detail, rule.detail)
  inner = Descent { tree_level: descent.tree_level + 1, parent_detail: split_detail }
  (index, plan) = choose(grammar, site, neighbors, others, split_detail, edit progress)
    else return new_part(rule.label, site, :no_fit)
  progress.count_parts(plan.pieces.size)
  progress.guides.add_all(plan.marks)

  spec inside = setting.inside(split_detail, plan.marks)
  var children = List<Part>()
  children.reserve(plan.pieces.size)
  for i, piece in plan.pieces {
    invariant children.size == i and every j in 0..i {
      site_of(children[j]) == plan.pieces[j] and sizes_fit(rules, children[j])
    }

    invariant every j in 0..i { is_clear_among(rules, children[j], plan.pieces, j, others) }

    invariant progress.parts_left
      == old progress.parts_left - part_count(children) - (plan.pieces.size - i)
    invariant progress.guides.reaches == grammar.guide_reaches
      and progress.options == old progress.options
    invariant progress.guides.lines == inside.lines + marks_of_all(rules, children, split_detail)
    invariant pieces_follow_rules(grammar, inside, plan.pieces, children)

    around = neighbors_of_piece(plan.pieces, i, neighbors)
    spec beside = inside.of_piece(grammar, plan.pieces, children).others
    proof piece_has_its_nearest(site.bounds, plan.toward, plan.pieces, i, neighbors, others)

    // allow(deep-input): max_levels limits the depth.
    child = grow(grammar, piece, around, proof_only(beside), inner, edit progress)
    prove is_clear_among(rules, child, plan.pieces, i, others)
    proof one_more_piece(grammar, inside, plan.pieces, children, child)
    children.push(child)
  }

  prove children.map(child => child.bounds) == bounds_of(plan.pieces)
  prove sites_of(children) == plan.pieces
  new_part(rule.label, site, :split(Choice { alternative: index, toward: plan.toward }), children)
}

// Returns the first of the site's alternatives that suits it, and its position among them.
fn choose(
  grammar: Grammar,
  site: Site,
  neighbors: Neighbors,
  others: ProofOnly<List<Bounds>>,
  split_detail: Detail,
  edit progress: Progress,
) -> (Size, Plan)? fails Problem {
  proved require site.rule < grammar.rules.size
    and are_nearest(neighbors.boxes(), others, site.bounds)
  proved require progress.guides.reaches == grammar.guide_reaches
  claim identical(progress, Progress { ..old progress, rejections_left: progress.rejections_left })
  claim if fails problem { problem is :too_many_parts(_) | :too_many_rejected(_) }
  spec alternatives = grammar.rules[site.rule].alternatives.value
  spec seen = seen_at(old progress.guides.lines, split_detail)
  claim if succeeds and result is none {
    every skipped in alternatives {
      is_ruled_out(grammar, skipped, site, others, seen, split_detail)
    }
  }

  claim if succeeds and result is some((index, plan)) {
    index < alternatives.size
      and plan.is_for(alternatives[index], site, split_detail)
      and suits(grammar, alternatives[index], site, others, seen, split_detail, plan.pieces)
      and (every condition in alternatives[index].conditions { is_met(condition, site, others) })
      and leave_faces_open(grammar.rules, plan.pieces, others)
      and every k in 0..index {
        is_ruled_out(grammar, alternatives[k], site, others, seen, split_detail)
      }
  }

  for index, alternative in grammar.rules[site.rule].alternatives.value {
    // So the one that's returned is the first that suits.
    invariant every k in 0..index {
      is_ruled_out(grammar, alternatives[k], site, others, seen, split_detail)
    }

    prove every condition in alternative.conditions {
      is_met(condition, site, neighbors.boxes()) == is_met(condition, site, others)
    }

    if not alternative.conditions.all(condition => holds(condition, site, neighbors)) { continue }
    plan = plan_for(alternative, site, split_detail, progress) else continue
    proof children_are_linked(
      alternative, plan.pieces.size, grammar.rules.size, grammar.guide_reaches.size,
    )
    proof nearest_decide_needs(
      grammar.rules, site.bounds, plan.toward, plan.pieces, neighbors, others,
    )
    if meets_needs(grammar.rules, plan.pieces, neighbors) { return (index, plan) }
    progress.count_rejected(plan.pieces.size)
  }

  none
}

fn holds(condition: Condition, site: Site, neighbors: Neighbors) -> Bool {
  claim result == is_met(condition, site, neighbors.boxes())

  match condition {
    :at_least(axis, length) => site.bounds.length(outer_axis(site.facing, axis)) >= length
    :open(face) => is_open(site.bounds, site.face(face), neighbors)
    :hidden(face) => not is_open(site.bounds, site.face(face), neighbors)
  }
}

// Returns a face that the site's label needs open, and that isn't.
fn unmet_need(rules: [Rule], site: Site, neighbors: Neighbors) -> Face? {
  proved require site.rule < rules.size

  try rules[site.rule].open_faces.first_where(
    face => not is_open(site.bounds, site.face(face), neighbors)
  )
}

fn meets_needs(rules: [Rule], pieces: [Site], outside: Neighbors) -> Bool {
  proved require every piece in pieces { piece.rule < rules.size }
  claim result == every i, piece in pieces {
    has_needs_met(rules, piece, around_piece(pieces, i, outside))
  }

  for i, piece in pieces {
    if rules[piece.rule].open_faces.is_empty() { continue }
    if unmet_need(rules, piece, neighbors_of_piece(pieces, i, outside)) is not none { return false }
  }

  true
}

// The pieces on either side count as solid even if their own rules hollow them out later, so that a
// choice never depends on one that's still to be made.
fn neighbors_of_piece(pieces: [Site], at: Size, outside: Neighbors) -> Neighbors {
  require at < pieces.size
  claim result.boxes() == around_piece(pieces, at, outside)

  var touching = outside.pieces.filter(other => touch(pieces[at].bounds, other))
  if at > 0 and pieces[at - 1].rule != empty_rule { touching.push(pieces[at - 1].bounds) }
  if at + 1 < pieces.size and pieces[at + 1].rule != empty_rule {
    touching.push(pieces[at + 1].bounds)
  }

  Neighbors { starts: outside.starts, own_start: outside.own_start, pieces: touching }
}

// Returns none if the alternative's pieces can't fill the site.
fn plan_for(alternative: Alternative, site: Site, split_detail: Detail, progress: Progress) -> Plan?
    fails Problem {
  proved require alternative.split.uses_guides_below(progress.guides.reaches.size)
  claim if fails problem { problem is :too_many_parts(_) }
  claim if succeeds and result is none {
    not can_fit(alternative, site.bounds.length(site.face(alternative.split.toward).axis))
  }

  claim if succeeds and result is some(plan) { plan.is_for(alternative, site, split_detail) }
  claim if succeeds and result is some(plan) {
    gives(
      alternative,
      site,
      progress.guides.reaches,
      seen_at(progress.guides.lines, split_detail),
      split_detail,
      plan.pieces,
    )
  }

  split = alternative.split
  toward = site.face(split.toward)
  total = site.bounds.length(toward.axis)
  length = try row_length(alternative, total)
  size = try row_size(split, length)

  // This comes before the row is built, since that alone could use up memory.
  if alternative.child_count(size) > progress.options.max_parts {
    fail :too_many_parts(progress.options.max_parts)
  }

  track = Track { origin: origin_of(site.bounds, toward), toward, split_detail }
  row = lay_out(split, size, length, progress.guides, track)
  place(alternative, site, track, child_lengths(alternative, row, length, total))
}

// Cuts the site into children of these lengths.
fn place(alternative: Alternative, site: Site, track: Track, lengths: [Length]) -> Plan {
  proved require track.toward == site.face(alternative.split.toward)
    and track.origin == origin_of(site.bounds, track.toward)
  proved require are_child_lengths(alternative, lengths, site.bounds.length(track.toward.axis))
  claim result.is_for(alternative, site, track.split_detail)
  claim lengths_of(result.pieces, track.toward) == lengths
  claim every i, placed in result.pieces { is_child(alternative, site, lengths.size, i, placed) }

  toward = track.toward
  var pieces = List<Site>(), marks = List<Line>(), offset = 0
  pieces.reserve(lengths.size)
  for i, piece_length in lengths {
    invariant pieces.size == i and offset == lengths[..i].sum()
    invariant every j in 0..i {
      is_child(alternative, site, lengths.size, j, pieces[j])
        and pieces[j].bounds.length(toward.axis) == lengths[j]
    }

    invariant marks == marks_by(alternative, lengths.size, toward, pieces, track.split_detail)
    invariant are_slices(site.bounds, toward, bounds_of(pieces))
    invariant reached(site.bounds, toward, bounds_of(pieces), i)
      == near_end(site.bounds, toward) + offset

    piece = alternative.child(lengths.size, i)
    role = alternative.role(lengths.size, i)
    pieces.push(site.child(piece, role, slice(site.bounds, toward, offset, piece_length)))
    if piece.mark is some(guide) {
      if role.marks_near_end { marks.push(track.line(guide, offset)) }
      if role.marks_far_end { marks.push(track.line(guide, offset + piece_length)) }
    }

    offset += piece_length
  }

  Plan { toward, pieces, marks }
}
