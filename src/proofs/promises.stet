// What it means for a tree to keep the grammar's rules. Only claims use these.

import ./choices { site_of }
import ../geometry { Bounds, Face, is_against, outer_axis }
import ../parse { Grammar }
import ../rules { Alternative, Condition, Rule, child_at, is_child_count }
import ../tree { Part }

pub spec fn minimum_sizes_fit(grammar: Grammar, trees: [Part]) -> Bool {
  every tree in trees { sizes_fit(grammar.rules, tree) }
}

// Each split in the tree is by one of its own rule's alternatives, whose minimum sizes fit.
pub spec fn sizes_fit(rules: [Rule], part: Part) -> Bool {
  rule = rules.get(part.rule) else return false
  if part.label != rule.label { return false }
  :split(choice) = part.outcome else return true
  chosen = rule.alternatives.value.get(choice.alternative) else return false
  is_big_enough(part, chosen.conditions)
    and has_pieces_of(part, chosen, choice.toward)
    and every child in part.children { sizes_fit(rules, child) }
}

spec fn is_big_enough(part: Part, conditions: [Condition]) -> Bool {
  every condition in conditions {
    if condition is :at_least(axis, length) {
      part.bounds.length(outer_axis(part.facing, axis)) >= length
    }
  }
}

// The children are the alternative's pieces, in order, and each has a length that its piece allows.
spec fn has_pieces_of(part: Part, chosen: Alternative, toward: Face) -> Bool {
  toward == site_of(part).face(chosen.split.toward)
    and is_child_count(chosen, part.children.size)
    and every i, child in part.children {
      child_at(chosen, part.children.size, i) is some(piece)
        and child.rule == piece.rule
        and piece.allows(child.bounds.length(toward.axis))
    }
}

// No part that needs an open face has it against another tree's box, or a solid piece of its own
// tree.
pub spec fn needed_faces_are_open(grammar: Grammar, trees: [Part]) -> Bool {
  every i, tree in trees {
    is_clear_within(grammar.rules, tree)
      and every j, other in trees { j == i or is_clear_of(grammar.rules, tree, other.bounds) }
  }
}

// No part of the tree, at any depth, has `other` against a face that it needs open.
pub spec fn is_clear_of(rules: [Rule], part: Part, other: Bounds) -> Bool {
  rule = rules.get(part.rule) else return false
  (every face in rule.open_faces { not is_against(part.bounds, site_of(part).face(face), other) })
    and every child in part.children { is_clear_of(rules, child, other) }
}

// In each split of the tree, each piece is clear of all the other solid ones.
pub spec fn is_clear_within(rules: [Rule], part: Part) -> Bool {
  (every child in part.children { is_clear_within(rules, child) })
    and every i, child in part.children {
      every j, other in part.children {
        j == i or other.is_empty() or is_clear_of(rules, child, other.bounds)
      }
    }
}
