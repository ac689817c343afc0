// Sizes a mirror. Its first half is an ordinary row, so this finds how long that row is, and then
// adds the rest. A plain split is its own whole row.

part proofs/mirrors

import ./geometry { Length }
import ./rows {
  any_stretch, can_be_filled, filled_split_has_one_repeat, has_room, ideal_of, is_row_of,
  nearest_count, row_size,
}
import ./rules { Alternative, Piece, Split, child_at, is_child_count, least_in_steps, originals_in }
import ./sizing { Sizing, allows, filled_row_is_fillable, fills, is_fillable, share_out }

// Returns the length that the pieces in the brackets have to fill, or none if there's no such
// length. Every alternative that's tried comes through here, so it's inline for speed.
pub inline fn row_length(alternative: Alternative, total: Length) -> Length? {
  claim never panics
  claim terminates
  claim if result is some(length) { makes_up(alternative, length, total) }

  // If any length would do, this one does.
  claim every other: Length {
    if makes_up(alternative, other, total) and can_be_filled(alternative.split, other) {
      result is some(length) and row_size(alternative.split, length) is not none
    }
  } by {
    filled_split_has_one_repeat(alternative.split, other)
  }

  match alternative.symmetry {
    :plain => total
    :mirror => half_of(total)
    :mirror_around(middle) =>
      half_of(total - try middle_length(alternative.split, middle.sizing, total))
  }
}

fn half_of(length: Int) -> Length? {
  if length % 2 == 0 { Length.of(length / 2) } else { none }
}

// A stretchy middle takes its share of the whole row, and the unit that the halves can't share.
// That row is sized as if it had no steps, so the middle gives way if they need more.
fn middle_length(half: Split, middle: Sizing, total: Length) -> Length? {
  claim if result is none { middle.minimum + 2 * half.shortest_in_steps > total }
  claim if result is some(length) { allows(middle, length) }
  claim if middle.stretches and result is some(length) {
    (total - length) % 2 == 0 and any size: Int { has_room(half, size, (total - length) / 2) }
  }

  if not middle.stretches { return middle.minimum }
  if half.shortest_in_steps > (total - middle.minimum).floor_div(2) { return none }

  largest = total - 2 * Int(half.shortest_in_steps)
  proof steps_only_add(half)
  count = count_for_sizing_middle(half, middle, total)
  side = condensed(half, count)
  shares = try share_out(side + [middle] + side.reversed(), total)
  share = shares[side.size]
  proof sides_can_be_evened(side, middle, shares, total)
  length = min(share + (total - share) % 2, largest)
  proof half_has_room(side, half, count, (total - share) / 2, (total - length) / 2)
  length
}

// Returns how many repeats each half has in the row that sizes the middle. That row is then
// dropped, and the first half gets a count of its own.
fn count_for_sizing_middle(half: Split, middle: Sizing, total: Length) -> Length {
  proved require middle.minimum + 2 * shortest_as_written(half, 1) <= total
  claim shortest_as_written(half, result) <= (total - middle.minimum) / 2
  claim result == 1 or result * ideal_of(half.repeated) <= total

  if half.repeated.is_empty() { return 1 }

  longest = (total - middle.minimum) / 2
  spare = longest - minimum_as_written(half.before) - minimum_as_written(half.after)
  room = total - middle.ideal - 2 * (ideal_of(half.before) + ideal_of(half.after))
  nearest_count(room, 2 * ideal_of(half.repeated), most: spare / minimum_as_written(half.repeated))
}

inline fn minimum_as_written(pieces: [Piece]) -> Int { pieces.sum(piece => piece.sizing.minimum) }

// Returns a half with one long piece in place of each repeated piece's copies, which leaves the
// middle the same share. Writing them out could use up memory before `max_parts` is tested.
fn condensed(half: Split, count: Length) -> List<Sizing> {
  claim stands_for(result, half, count)

  half.before.map(piece => piece.sizing)
    + half.repeated.map(piece => times(piece.sizing, count))
    + half.after.map(piece => piece.sizing)
}

fn times(sizing: Sizing, count: Length) -> Sizing {
  Sizing { ..sizing, minimum: count * sizing.minimum, ideal: count * sizing.ideal }
}

// Returns the lengths of all the children, given those of the pieces in the brackets.
pub fn child_lengths(
  alternative: Alternative,
  take row: List<Length>,
  length: Length,
  total: Length,
) -> List<Length> {
  proved require is_row_of(alternative.split, row, length) and makes_up(alternative, length, total)
  claim are_child_lengths(alternative, result, total)
  claim result[..originals_in(alternative, result.size)] == old row

  match alternative.symmetry {
    :plain => row
    :mirror => row + row.reversed()
    :mirror_around(_) => row + [total - 2 * length] + row.reversed()
  }
}

// A row of this length, with whatever the alternative adds to it, comes to the total.
spec fn makes_up(alternative: Alternative, length: Int, total: Int) -> Bool {
  match alternative.symmetry {
    :plain => length == total
    :mirror => 2 * length == total
    :mirror_around(middle) => allows(middle.sizing, total - 2 * length)
  }
}

// Some number of repeats, and some length for each piece and its twin, would fill the total.
pub spec fn can_fit(alternative: Alternative, total: Int) -> Bool {
  any length: Length {
    makes_up(alternative, length, total) and can_be_filled(alternative.split, length)
  }
}

// The lengths add up to the total, each is one that its piece allows, and a twin has its piece's.
pub spec fn are_child_lengths(alternative: Alternative, lengths: [Length], total: Int) -> Bool {
  is_child_count(alternative, lengths.size)
    and lengths.sum() == total
    and every i in 0..lengths.size {
      child_at(alternative, lengths.size, i) is some(piece)
        and piece.allows(lengths[i])
        and (alternative.symmetry is :plain or lengths[i] == lengths[lengths.size - 1 - i])
    }
}
