// Grows a tree from each start, by splitting it and then each of its pieces in turn.

part proofs/grow

import ./calls { GuideLine, Options, Problem, Start, max_levels }
import ./choosing {
  are_nearest, choose, neighbors_of_piece, piece_has_its_nearest, start_has_the_others, unmet_need,
}
import ./geometry { Bounds }
import ./guides { Guides, Line }
import ./neighbors { Crowd, Neighbors }
import ./parse { Grammar, guide_id, rule_id }
import ./progress { Progress }
import ./proofs/choices {
  Setting, bounds_of, follows_rules, has_needs_met, marks_of, marks_of_all, site_of, sites_of,
  start_setting, trees_follow_rules,
}
import ./proofs/promises {
  are_grown_by_rules, are_trees_of, are_within_limits, given_lines, is_clear_of, is_clear_within,
  is_true_of, minimum_sizes_fit, needed_faces_are_open, sizes_fit,
}
import ./rules { Detail, Rule, empty_rule }
import ./tree { Choice, Part, Site, has_levels_within, new_part, part_count, size_of }

// Returns a tree for each start, in the same order.
pub fn grow_all(grammar: Grammar, starts: [Start], options: Options) -> List<Part> fails Problem {
  claim if succeeds {
    are_trees_of(starts, result) and minimum_sizes_fit(grammar, result)
  }

  claim if succeeds { needed_faces_are_open(grammar, result) }
  claim if succeeds { are_grown_by_rules(grammar, starts, options, result) }
  claim if succeeds { are_within_limits(result, options) }
  claim if fails problem { is_true_of(problem, grammar, starts, options) }

  guides = given_guides(grammar, options.guide_lines)
  var progress = Progress {
    options,
    guides,
    parts_left: options.max_parts,
    rejections_left: options.max_rejected,
  }

  progress.count_parts(starts.size)

  boxes = starts.map(start => start.bounds)
  crowd = Crowd.of(boxes)
  spec given = given_lines(grammar, options.guide_lines)
  var trees = List<Part>()
  for i, start in starts {
    invariant are_trees_of(starts[..i], trees) and minimum_sizes_fit(grammar, trees)
    invariant every k, tree in trees {
      is_clear_within(grammar.rules, tree)
        and every j, other in starts { j == k or is_clear_of(grammar.rules, tree, other.bounds) }
    }

    invariant trees_follow_rules(grammar, options.detail, trees, boxes, given)
    invariant progress.guides.lines == given + marks_of_all(grammar.rules, trees, 0)
    invariant progress.parts_left == options.max_parts - part_count(trees) - (starts.size - i)

    rule = rule_id(grammar, start.label) else fail :unknown_label(start.label)
    site = Site { rule, bounds: start.bounds, facing: start.facing, mirrored: start.mirrored }
    neighbors = Neighbors { starts: crowd, own_start: i }
    proof start_has_the_others(neighbors, boxes)
    if unmet_need(grammar.rules, site, neighbors) is some(face) { fail :hidden_start(i, face) }
    tree = grow(grammar, site, neighbors, proof_only(boxes.without(i)), Descent {}, edit progress)
    prove every j, other in starts { j == i or is_clear_of(grammar.rules, tree, other.bounds) }
    proof one_more_tree(grammar, options.detail, trees, tree, boxes, given)
    trees.push(tree)
  }

  trees
}

fn given_guides(grammar: Grammar, lines: [GuideLine]) -> Guides fails Problem {
  claim if succeeds {
    result.reaches == grammar.guide_reaches and result.lines == given_lines(grammar, lines)
  }

  var guides = Guides(grammar.guide_reaches)
  for i, line in lines {
    invariant guides.reaches == grammar.guide_reaches
      and guides.lines == given_lines(grammar, lines[..i])

    guide = guide_id(grammar, line.guide) else fail :unknown_guide(line.guide)
    guides.add(Line { guide, axis: line.axis, at: line.at, detail: 0 })
  }

  guides
}

// How far down its tree a site is, and the level of detail of the split that made it.
data Descent { tree_level: Int = 1, parent_detail: Detail = 0 }

// `neighbors` has the solid boxes outside the site that may hide its faces. `others` has the rest
// of them too, for the claims.
fn grow(
  grammar: Grammar,
  site: Site,
  neighbors: Neighbors,
  others: ProofOnly<List<Bounds>>,
  descent: Descent,
  edit progress: Progress,
) -> Part fails Problem {
  decreases max(max_levels + 1 - descent.tree_level, 0)
  proved require has_needs_met(grammar.rules, site, others)
  proved require are_nearest(neighbors.boxes(), others, site.bounds)
  proved require progress.guides.reaches == grammar.guide_reaches
  claim progress.guides.reaches == grammar.guide_reaches
    and progress.options == old progress.options
  claim if fails problem {
    problem is :too_deep(_) | :too_many_parts(_) | :too_many_rejected(_)
  }

  claim if succeeds {
    progress.parts_left == old progress.parts_left - (size_of(result) - 1)
      and has_levels_within(result, max_levels + 1 - descent.tree_level)
  }

  claim if succeeds { site_of(result) == site and sizes_fit(grammar.rules, result) }
  claim if succeeds {
    is_clear_within(grammar.rules, result)
      and every other in others { is_clear_of(grammar.rules, result, other) }
  }

  spec setting = Setting {
    asked_detail: old progress.options.detail,
    parent_detail: descent.parent_detail,
    others,
    lines: old progress.guides.lines,
  }

  claim if succeeds { follows_rules(grammar, setting, result) }
  claim if succeeds {
    progress.guides.lines == setting.lines + marks_of(grammar.rules, result, descent.parent_detail)
  }

  rules = grammar.rules
  rule = rules[site.rule]
  if descent.tree_level > max_levels { fail :too_deep(rule.label) }
  if rule.alternatives.value.is_empty() { return new_part(rule.label, site, :finished) }
  if rule.detail > progress.options.detail { return new_part(rule.label, site, :coarse) }

  split_detail = max(descent.parent_detail, rule.detail)
  inner = Descent { tree_level: descent.tree_level + 1, parent_detail: split_detail }
  (index, plan) = choose(grammar, site, neighbors, others, split_detail, edit progress)
    else return new_part(rule.label, site, :no_fit)
  progress.count_parts(plan.pieces.size)
  progress.guides.add_all(plan.marks)

  spec inside = setting.inside(split_detail, plan.marks)
  var children = List<Part>()
  children.reserve(plan.pieces.size)
  for i, piece in plan.pieces {
    invariant children.size == i and every j in 0..i {
      site_of(children[j]) == plan.pieces[j] and sizes_fit(rules, children[j])
    }

    invariant every j in 0..i { is_clear_among(rules, children[j], plan.pieces, j, others) }

    invariant progress.parts_left
      == old progress.parts_left - part_count(children) - (plan.pieces.size - i)
    invariant progress.guides.reaches == grammar.guide_reaches
      and progress.options == old progress.options
    invariant progress.guides.lines == inside.lines + marks_of_all(rules, children, split_detail)
    invariant pieces_follow_rules(grammar, inside, plan.pieces, children)

    around = neighbors_of_piece(plan.pieces, i, neighbors)
    spec beside = inside.of_piece(grammar, plan.pieces, children).others
    proof piece_has_its_nearest(site.bounds, plan.toward, plan.pieces, i, neighbors, others)

    // allow(deep-input): max_levels limits the depth.
    child = grow(grammar, piece, around, proof_only(beside), inner, edit progress)
    prove is_clear_among(rules, child, plan.pieces, i, others)
    proof one_more_piece(grammar, inside, plan.pieces, children, child)
    children.push(child)
  }

  prove children.map(child => child.bounds) == bounds_of(plan.pieces)
  prove sites_of(children) == plan.pieces
  new_part(rule.label, site, :split(Choice { alternative: index, toward: plan.toward }), children)
}
