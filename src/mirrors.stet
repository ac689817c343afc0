// Sizes a mirror. Its first half is an ordinary row, so this finds how long that row is, and then
// adds the rest. A plain split is its own whole row.

import ./geometry { Length }
import ./rows { can_be_filled, is_row_of }
import ./rules { Alternative, child_at, is_child_count }
import ./sizing { allows }

// Returns the length that the pieces in the brackets have to fill, or none if there's no such
// length.
pub fn row_length(alternative: Alternative, total: Length) -> Length? {
  claim if result is some(length) { makes_up(alternative, length, total) }

  match alternative.symmetry {
    :plain => total
    :mirror => half_of(total)
  }
}

fn half_of(length: Int) -> Length? {
  if length % 2 == 0 { Length.of(length / 2) } else { none }
}

// Returns the lengths of all the children, given those of the pieces in the brackets.
pub fn child_lengths(alternative: Alternative, take row: List<Length>) -> List<Length> {
  if alternative.symmetry is :plain { return row }
  twins = row.reversed()
  row.append(twins)
  row
}

// A row of this length, with whatever the alternative adds to it, comes to the total.
spec fn makes_up(alternative: Alternative, length: Int, total: Int) -> Bool {
  match alternative.symmetry {
    :plain => length == total
    :mirror => 2 * length == total
  }
}

// Some number of repeats, and some length for each piece and its twin, would fill the total.
pub spec fn can_fit(alternative: Alternative, total: Int) -> Bool {
  any length: Int {
    makes_up(alternative, length, total) and can_be_filled(alternative.split, length)
  }
}

// The lengths add up to the total, each is one that its piece allows, and a twin has its piece's.
pub spec fn are_child_lengths(alternative: Alternative, lengths: [Length], total: Int) -> Bool {
  is_child_count(alternative, lengths.size)
    and lengths.sum() == total
    and every i in 0..lengths.size {
      child_at(alternative, lengths.size, i) is some(piece)
        and allows(piece.sizing, lengths[i])
        and (alternative.symmetry is :plain or lengths[i] == lengths[lengths.size - 1 - i])
    }
}
