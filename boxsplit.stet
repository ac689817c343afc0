// A split grammar that divides boxes into floors, bays, panels and parts, adapting repetition and
// detail to whatever size it's given.

pub module

import scan
import sorted
import ./src/calls
import ./src/geometry
import ./src/grow
import ./src/parse
import ./src/proofs/promises
import ./src/rules
import ./src/tree

// Where things are.
pub type Bounds = geometry.Bounds
pub type Span = geometry.Span
pub type Coordinate = geometry.Coordinate
pub type Length = geometry.Length
pub type Axis = geometry.Axis
pub type Face = geometry.Face
pub type Facing = geometry.Facing

// What goes in.
pub type Grammar = parse.Grammar
pub type Start = calls.Start
pub type Options = calls.Options
pub type GuideLine = calls.GuideLine
pub type Detail = rules.Detail

// What comes out.
pub type Part = tree.Part
pub type Outcome = tree.Outcome
pub type Choice = tree.Choice

// What can go wrong.
pub type BadBounds = geometry.BadBounds
pub type ParseError = scan.ParseError
pub type Problem = calls.Problem

// Applies the grammar to each starting box, and returns their trees in the same order.
pub fn apply(grammar: Grammar, starts: [Start], options: Options = Options {}) -> List<Part>
    fails Problem {
  // Each tree fills its start, and each alternative that it uses has room for its minimum sizes.
  claim if succeeds {
    promises.are_trees_of(starts, result) and promises.minimum_sizes_fit(grammar, result)
  }

  // A part that needs an open face is never placed against another box.
  claim if succeeds { promises.needed_faces_are_open(grammar, result) }

  // Each part takes the first alternative of its rule that suits it, and is `:no_fit` only if none
  // does.
  claim if succeeds {
    promises.are_grown_by_rules(grammar, starts, options, result)
  }

  // The trees are within the limits on parts and levels.
  claim if succeeds { promises.are_within_limits(result, options) }

  // A start or a line is only refused for a reason that's true.
  claim if fails problem { promises.is_true_of(problem, grammar, starts, options) }

  claim terminates

  // The recursion is at most 1,000 levels deep. The exception in std is for a guide with 2^48
  // lines.
  claim never panics except ["deep recursion", sorted.SortedMap.count_one_more]

  grow.grow_all(grammar, starts, options)
}
