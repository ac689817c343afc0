// The package's promises, in a user's terms. This file is only here for its proofs.

import ./boxsplit { Grammar, Options, Start, apply }
import ./src/geometry {
  Bounds, Face, Facing, Span, are_slices, is_against, near_end, outer_axis, outer_face,
  outer_facing, reached,
}
import ./src/proofs/promises { given_lines }
import ./src/proofs/refinement { finer_trees_refine, refines }
import ./src/proofs/symmetry { all_twins_match, twins_match }
import ./src/proofs/whole_steps { all_steps_are_kept, steps_are_kept }
import ./src/tree { Part, Site }

pub data Unit { x: Int, y: Int, z: Int }

spec fn holds(bounds: Bounds, unit: Unit) -> Bool {
  bounds.x.low <= unit.x < bounds.x.high
    and bounds.y.low <= unit.y < bounds.y.high
    and bounds.z.low <= unit.z < bounds.z.high
}

// No gaps or overlaps: each unit of a split part is in just one piece, and no other unit is in any.
pub proof fn pieces_fill_their_parent(part: Part, unit: Unit) {
  require part.outcome is :split(_)
  claim part.children.count(child => holds(child.bounds, unit))
    == if holds(part.bounds, unit) { 1 } else { 0 }

  if part.outcome is :split(choice) {
    slices_hold_a_unit_once(
      part.bounds,
      choice.toward,
      part.children.map(child => child.bounds),
      unit,
      part.children.size,
    )
  }
}

proof fn slices_hold_a_unit_once(
  whole: Bounds,
  toward: Face,
  pieces: [Bounds],
  unit: Unit,
  count: Int,
) {
  require are_slices(whole, toward, pieces) and 0 <= count <= pieces.size
  decreases count
  claim reached(whole, toward, pieces, count) >= near_end(whole, toward)
  claim pieces[..count].count(piece => holds(piece, unit))
    == if is_in_line(whole, toward, unit)
        and near_end(whole, toward)
          <= position(unit, toward)
          < reached(whole, toward, pieces, count) {
            1
          } else {
            0
          }

  if count > 0 {
    slices_hold_a_unit_once(whole, toward, pieces, unit, count - 1)
  }
}

spec fn is_in_line(whole: Bounds, toward: Face, unit: Unit) -> Bool {
  (toward.axis == :x or whole.x.low <= unit.x < whole.x.high)
    and (toward.axis == :y or whole.y.low <= unit.y < whole.y.high)
    and (toward.axis == :z or whole.z.low <= unit.z < whole.z.high)
}

spec fn position(unit: Unit, toward: Face) -> Int {
  along = match toward.axis {
    :x => unit.x
    :y => unit.y
    :z => unit.z
  }

  if toward.is_high { along } else { -along - 1 }
}

// Asking for more detail only splits parts further. It never moves or replaces one.
pub proof fn more_detail_only_splits_further(
  grammar: Grammar,
  starts: [Start],
  less: Options,
  more: Options,
) {
  require less.detail <= more.detail and less.guide_lines == more.guide_lines
  claim if apply(grammar, starts, less) returns coarse {
    if apply(grammar, starts, more) returns fine {
      fine.size == coarse.size and every i, tree in coarse { refines(fine[i], tree) }
    }
  }

  if apply(grammar, starts, less) returns coarse {
    if apply(grammar, starts, more) returns fine {
      spec boxes = starts.map(start => start.bounds)
      finer_trees_refine(
        grammar,
        less.detail,
        more.detail,
        coarse,
        fine,
        boxes,
        given_lines(grammar, less.guide_lines),
      )
    }
  }
}

// A limit can stop a call, but never changes its trees. Two trees that refine each other have the
// same labels, boxes, turns, mirroring and outcomes throughout.
pub proof fn limits_never_change_the_trees(
  grammar: Grammar,
  starts: [Start],
  one: Options,
  other: Options,
) {
  require one.detail == other.detail and one.guide_lines == other.guide_lines
  claim if apply(grammar, starts, one) returns a {
    if apply(grammar, starts, other) returns b {
      a.size == b.size and every i in 0..a.size { refines(a[i], b[i]) and refines(b[i], a[i]) }
    }
  }

  more_detail_only_splits_further(grammar, starts, one, other)
  more_detail_only_splits_further(grammar, starts, other, one)
}

// A piece and its twin have the same label and size, lie equally far from their parent's two ends,
// and face as mirror images do. So do their pieces at every depth, down to any rule that snaps or
// asks about a face.
pub proof fn twins_are_mirror_images(grammar: Grammar, starts: [Start], options: Options) {
  claim if apply(grammar, starts, options) returns trees {
    every tree in trees { twins_match(grammar, tree) }
  }

  if apply(grammar, starts, options) returns trees {
    spec boxes = starts.map(start => start.bounds)
    all_twins_match(
      grammar,
      options.detail,
      trees,
      boxes,
      given_lines(grammar, options.guide_lines),
    )
  }
}

// A piece with a step measures a whole number of steps, and in one split all of its repeats are the
// same size.
pub proof fn pieces_come_in_whole_steps(grammar: Grammar, starts: [Start], options: Options) {
  claim if apply(grammar, starts, options) returns trees {
    every tree in trees { steps_are_kept(grammar, tree) }
  }

  if apply(grammar, starts, options) returns trees {
    spec boxes = starts.map(start => start.bounds)
    all_steps_are_kept(
      grammar,
      options.detail,
      trees,
      boxes,
      given_lines(grammar, options.guide_lines),
    )
  }
}

// `is_against`, which the code and the claims share, misses no contact: it's true whenever a unit
// of a box has a unit of the other next to it, through that face.
pub proof fn any_contact_counts(
  bounds: Bounds,
  face: Face,
  other: Bounds,
  inside: Unit,
  outside: Unit,
) {
  require holds(bounds, inside) and not holds(bounds, outside) and holds(other, outside)
  require is_next_to(inside, face, outside)
  claim is_against(bounds, face, other)
}

// Nor does it see a contact where there's none. This looks at the lowest unit that could make one.
pub proof fn only_contact_counts(bounds: Bounds, face: Face, other: Bounds) {
  require is_against(bounds, face, other)

  spec direction = outward(face)
  spec inside = Unit {
    x: edge_or_corner(bounds.x, other.x, direction.x),
    y: edge_or_corner(bounds.y, other.y, direction.y),
    z: edge_or_corner(bounds.z, other.z, direction.z),
  }

  spec outside = Unit {
    x: inside.x + direction.x,
    y: inside.y + direction.y,
    z: inside.z + direction.z,
  }

  claim holds(bounds, inside) and not holds(bounds, outside) and holds(other, outside)
}

spec fn edge_or_corner(own: Span, other: Span, direction: Int) -> Int {
  if direction > 0 {
    own.high - 1
  } else if direction < 0 {
    own.low
  } else {
    max(own.low, other.low)
  }
}

spec fn is_next_to(from: Unit, face: Face, to: Unit) -> Bool {
  direction = outward(face)
  to.x == from.x + direction.x and to.y == from.y + direction.y and to.z == from.z + direction.z
}

spec data Direction { x: Int, y: Int, z: Int }

spec fn outward(face: Face) -> Direction {
  match face {
    :left => Direction { x: -1, y: 0, z: 0 }
    :right => Direction { x: 1, y: 0, z: 0 }
    :bottom => Direction { x: 0, y: -1, z: 0 }
    :top => Direction { x: 0, y: 1, z: 0 }
    :front => Direction { x: 0, y: 0, z: -1 }
    :back => Direction { x: 0, y: 0, z: 1 }
  }
}

spec fn turned(direction: Direction, facing: Facing) -> Direction {
  match facing {
    :front => direction
    :right => Direction { x: -direction.z, y: direction.y, z: direction.x }
    :back => Direction { x: -direction.x, y: direction.y, z: -direction.z }
    :left => Direction { x: direction.z, y: direction.y, z: -direction.x }
  }
}

// The code and the claims also share the tables for a turned box. They're those of a turn about y,
// and two turns add up.
pub proof fn turns_are_about_y(facing: Facing, then: Facing, face: Face) {
  claim outward(outer_face(facing, face)) == turned(outward(face), facing)
  claim outer_axis(facing, face.axis) == outer_face(facing, face).axis
  claim outer_face(outer_facing(facing, then), face) == outer_face(facing, outer_face(then, face))
}

// And a mirrored box is one whose own x is reversed before it's turned.
pub proof fn mirroring_reverses_x(site: Site, face: Face) {
  spec direction = outward(face)
  claim outward(site.face(face)) == turned(
    if site.mirrored { Direction { ..direction, x: -direction.x } } else { direction },
    site.facing,
  )
}
