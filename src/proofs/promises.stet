// The terms of `apply`'s claims, which say what a call promises. Only claims use these.

import ./choices { is_hidden, site_of, trees_follow_rules }
import ../calls { GuideLine, Options, Problem, Start, max_levels }
import ../geometry { Bounds, Face, is_against, outer_axis }
import ../guides { Line }
import ../parse { Grammar, guide_id, rule_id }
import ../rules { Alternative, Condition, Rule, child_at, is_child_count }
import ../tree { Part, Site, has_levels_within, part_count }

pub spec fn minimum_sizes_fit(grammar: Grammar, trees: [Part]) -> Bool {
  every tree in trees { sizes_fit(grammar.rules, tree) }
}

// Each split in the tree is by one of its own rule's alternatives, whose minimum sizes fit.
pub spec fn sizes_fit(rules: [Rule], part: Part) -> Bool {
  rule = rules.get(part.rule) else return false
  if part.label != rule.label { return false }
  :split(choice) = part.outcome else return true
  chosen = rule.alternatives.value.get(choice.alternative) else return false
  is_big_enough(part, chosen.conditions)
    and has_pieces_of(part, chosen, choice.toward)
    and every child in part.children { sizes_fit(rules, child) }
}

spec fn is_big_enough(part: Part, conditions: [Condition]) -> Bool {
  every condition in conditions {
    if condition is :at_least(axis, length) {
      part.bounds.length(outer_axis(part.facing, axis)) >= length
    }
  }
}

// The children are the alternative's pieces, in order, and each has a length that its piece allows.
spec fn has_pieces_of(part: Part, chosen: Alternative, toward: Face) -> Bool {
  toward == site_of(part).face(chosen.split.toward)
    and is_child_count(chosen, part.children.size)
    and every i, child in part.children {
      child_at(chosen, part.children.size, i) is some(piece)
        and child.rule == piece.rule
        and piece.allows(child.bounds.length(toward.axis))
    }
}

// No part that needs an open face has it against another tree's box, or a solid piece of its own
// tree.
pub spec fn needed_faces_are_open(grammar: Grammar, trees: [Part]) -> Bool {
  every i, tree in trees {
    is_clear_within(grammar.rules, tree)
      and every j, other in trees { j == i or is_clear_of(grammar.rules, tree, other.bounds) }
  }
}

// No part of the tree, at any depth, has `other` against a face that it needs open.
pub spec fn is_clear_of(rules: [Rule], part: Part, other: Bounds) -> Bool {
  rule = rules.get(part.rule) else return false
  (every face in rule.open_faces { not is_against(part.bounds, site_of(part).face(face), other) })
    and every child in part.children { is_clear_of(rules, child, other) }
}

// In each split of the tree, each piece is clear of all the other solid ones.
pub spec fn is_clear_within(rules: [Rule], part: Part) -> Bool {
  (every child in part.children { is_clear_within(rules, child) })
    and every i, child in part.children {
      every j, other in part.children {
        j == i or other.is_empty() or is_clear_of(rules, child, other.bounds)
      }
    }
}

pub spec fn are_trees_of(starts: [Start], trees: [Part]) -> Bool {
  trees.size == starts.size and every i in 0..trees.size {
    trees[i].label == starts[i].label
      and trees[i].bounds == starts[i].bounds
      and trees[i].facing == starts[i].facing
      and trees[i].mirrored == starts[i].mirrored
  }
}

pub spec fn are_grown_by_rules(
  grammar: Grammar,
  starts: [Start],
  options: Options,
  trees: [Part],
) -> Bool {
  boxes = starts.map(start => start.bounds)
  trees_follow_rules(
    grammar,
    options.detail,
    trees,
    boxes,
    given_lines(grammar, options.guide_lines),
  )
}

pub spec fn are_within_limits(trees: [Part], options: Options) -> Bool {
  part_count(trees) <= options.max_parts
    and every tree in trees { has_levels_within(tree, max_levels) }
}

// When the three limits are reached is only tested.
pub spec fn is_true_of(
  problem: Problem,
  grammar: Grammar,
  starts: [Start],
  options: Options,
) -> Bool {
  match problem {
    :unknown_label(label) => starts.any(start => start.label == label)
      and not grammar.rules.any(rule => rule.label == label)
    :unknown_guide(name) =>
      options.guide_lines.any(line => line.guide == name) and guide_id(grammar, name) is none
    :hidden_start(index, face) => starts.get(index) is some(start)
      and rule_id(grammar, start.label) is some(rule)
      and grammar.rules[rule].open_faces.has(face)
      and is_hidden(
        Site { rule, bounds: start.bounds, facing: start.facing, mirrored: start.mirrored },
        face,
        starts.map(each => each.bounds).without(index),
      )
    :too_deep(_) | :too_many_parts(_) | :too_many_rejected(_) => true
  }
}

// The caller's lines are at level 0, so every split sees them.
pub spec fn given_lines(grammar: Grammar, lines: [GuideLine]) -> [Line] {
  lines.flat_map(line => given_line(grammar, line))
}

spec fn given_line(grammar: Grammar, line: GuideLine) -> [Line] {
  guide = guide_id(grammar, line.guide) else return []
  [Line { guide, axis: line.axis, at: line.at, detail: 0 }]
}
