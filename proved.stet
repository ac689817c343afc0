// The package's promises, in a user's terms. This file is only here for its proofs.

import ./src/geometry { Bounds, Face, are_slices, is_against, near_end, reached, same_across }
import ./src/tree { Part }

pub data Unit { x: Int, y: Int, z: Int }

spec fn holds(bounds: Bounds, unit: Unit) -> Bool {
  bounds.x.low <= unit.x < bounds.x.high
    and bounds.y.low <= unit.y < bounds.y.high
    and bounds.z.low <= unit.z < bounds.z.high
}

// No gaps or overlaps: each unit of a split part is in just one piece, and no other unit is in any.
pub proof fn pieces_fill_their_parent(part: Part, unit: Unit) {
  require part.outcome is :split(_)
  claim part.children.count(child => holds(child.bounds, unit))
    == if holds(part.bounds, unit) { 1 } else { 0 }

  if part.outcome is :split(choice) {
    slices_hold_a_unit_once(
      part.bounds,
      choice.toward,
      part.children.map(child => child.bounds),
      unit,
      part.children.size,
    )
  }
}

proof fn slices_hold_a_unit_once(
  whole: Bounds,
  toward: Face,
  pieces: [Bounds],
  unit: Unit,
  count: Int,
) {
  require are_slices(whole, toward, pieces) and 0 <= count <= pieces.size
  decreases count
  claim reached(whole, toward, pieces, count) >= near_end(whole, toward)
  claim pieces[..count].count(piece => holds(piece, unit))
    == if is_in_line(whole, toward, unit)
        and near_end(whole, toward)
          <= position(unit, toward)
          < reached(whole, toward, pieces, count) {
            1
          } else {
            0
          }

  if count > 0 {
    slices_hold_a_unit_once(whole, toward, pieces, unit, count - 1)
  }
}

spec fn is_in_line(whole: Bounds, toward: Face, unit: Unit) -> Bool {
  (toward.axis == :x or whole.x.low <= unit.x < whole.x.high)
    and (toward.axis == :y or whole.y.low <= unit.y < whole.y.high)
    and (toward.axis == :z or whole.z.low <= unit.z < whole.z.high)
}

spec fn position(unit: Unit, toward: Face) -> Int {
  along = match toward.axis {
    :x => unit.x
    :y => unit.y
    :z => unit.z
  }

  if toward.is_high { along } else { -along - 1 }
}

// `is_against`, which the code and the claims share, misses no contact: it's true whenever one step
// out through a face leads from a unit of a box to a unit of the other.
pub proof fn any_contact_counts(
  bounds: Bounds,
  face: Face,
  other: Bounds,
  inside: Unit,
  outside: Unit,
) {
  require holds(bounds, inside) and not holds(bounds, outside) and holds(other, outside)
  require is_one_step(inside, face, outside)
  claim is_against(bounds, face, other)
}

spec fn is_one_step(from: Unit, face: Face, to: Unit) -> Bool {
  (x, y, z) = (to.x - from.x, to.y - from.y, to.z - from.z)
  match face {
    :left => x == -1 and y == 0 and z == 0
    :right => x == 1 and y == 0 and z == 0
    :bottom => x == 0 and y == -1 and z == 0
    :top => x == 0 and y == 1 and z == 0
    :front => x == 0 and y == 0 and z == -1
    :back => x == 0 and y == 0 and z == 1
  }
}
