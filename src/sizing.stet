// Shares out a length among a row of fixed and stretchy pieces.

part proofs/sizing

import ./geometry { Length, max_coordinate }

// How long a piece may be. A stretchy one takes a share in proportion to its ideal length.
pub data Sizing { minimum: Minimum, ideal: Length, stretches: Bool }
  where stretches or minimum == ideal

// One that's rounded up to a step can be more than the ideal length, and more than any box.
pub type Minimum = Int where 1 <= it <= 4 * max_coordinate

pub fn fixed(length: Length) -> Sizing {
  Sizing { minimum: length, ideal: length, stretches: false }
}

pub fn stretchy(ideal: Length, minimum: Length = 1) -> Sizing {
  require minimum <= ideal

  Sizing { minimum, ideal, stretches: true }
}

pub spec fn allows(sizing: Sizing, length: Int) -> Bool {
  if sizing.stretches { length >= sizing.minimum } else { length == sizing.minimum }
}

// Fixed pieces can't take up any slack, so without a stretchy one the length has to be exact.
pub spec fn is_fillable(row: [Sizing], length: Int) -> Bool {
  needed = row.sum(piece => piece.minimum)
  needed == length or (needed < length and row.any(piece => piece.stretches))
}

fn can_fill(row: [Sizing], length: Length) -> Bool {
  claim result == is_fillable(row, length)
  claim if result { row.size <= length }

  // Each piece takes at least a unit. Ruling out a longer row keeps its sums inside an Int.
  if row.size > length { return false }
  needed = row.sum(piece => piece.minimum)
  needed == length or (needed < length and row.any(piece => piece.stretches))
}

// The lengths add up to the total, and each is one that its piece allows.
pub spec fn fills(row: [Sizing], lengths: [Length], total: Int) -> Bool {
  lengths.size == row.size
    and lengths.sum() == total
    and every i in 0..row.size { allows(row[i], lengths[i]) }
}

// No lengths fill a row that isn't fillable.
pub proof fn filled_row_is_fillable(row: [Sizing], lengths: [Length], total: Int) {
  require fills(row, lengths, total)
  claim is_fillable(row, total)
}

// Returns each piece's length, or none if the row can't fill `length`.
pub fn share_out(row: [Sizing], length: Length) -> List<Length>? {
  claim (result is not none) == is_fillable(row, length)
  claim if result is some(lengths) { fills(row, lengths, length) }
  claim never panics

  if not can_fill(row, length) { return none }

  var pinned = copy row
  (room, weight) = pin_cramped(edit pinned, length)
  share_by_weight(pinned, room, weight)
}

// A stretchy piece that isn't pinned gets exactly `room / weight` times its ideal length.
pub data Rate { room: Length, weight: Int } where weight > 0

// Returns the piece's exact share, without its fraction.
pub fn Rate.share_of(self, piece: Sizing) -> Int {
  if piece.stretches { max(piece.minimum, @room * piece.ideal / @weight) } else { piece.minimum }
}

// Returns the rate at which a row's stretchy pieces share, or none if it can't fill `length`.
pub fn rate_of(row: [Sizing], length: Length) -> Rate? {
  proved require row.any(piece => piece.stretches)
  claim (result is not none) == is_fillable(row, length)
  claim if result is some(rate) { row.sum(piece => rate.share_of(piece)) <= length }

  if not can_fill(row, length) { return none }

  var pinned = copy row
  (room, weight) = pin_cramped(edit pinned, length)
  rate = Rate { room, weight }
  proof shares_are_within_room(row, pinned, rate)
  rate
}

// A piece whose share is too small is pinned at its minimum. That leaves less for the others, so it
// may take several passes. Returns the room that's left, and the weight of those that share it.
fn pin_cramped(edit pinned: List<Sizing>, length: Length) -> (Int, Int) {
  spec row = old pinned
  proved require is_fillable(pinned, length) and pinned.size <= length
  claim is_pinning_of(row, pinned) and is_left_over(pinned, length, result.0, result.1)
  claim every piece in pinned { not is_cramped(piece, result.0, result.1) }
  claim pins_only_cramped(row, pinned, result.0, result.1)
  claim if row.any(piece => piece.stretches) { result.1 > 0 }
  claim result.0 >= 0 and result.1 >= 0

  var room = length - pinned.sum(fixed_length), weight = pinned.sum(weight_of)
  while pinned.any(piece => is_cramped(piece, room, weight)) {
    invariant is_pinning_of(row, pinned) and is_left_over(pinned, length, room, weight)
    invariant pins_only_cramped(row, pinned, room, weight)
    invariant if row.any(piece => piece.stretches) { weight > 0 }
    decreases weight

    spec weight_before = weight
    for i in 0..pinned.size {
      invariant is_pinning_of(row, pinned) and is_left_over(pinned, length, room, weight)
      invariant pins_only_cramped(row, pinned, room, weight)
      invariant if row.any(piece => piece.stretches) { weight > 0 }
      invariant weight <= weight_before
      invariant weight < weight_before
        or any j in i..pinned.size { is_cramped(pinned[j], room, weight) }

      piece = pinned[i]
      if is_cramped(piece, room, weight) {
        proof pinning_one_more(row, pinned, i, length, room, weight)
        room -= piece.minimum
        weight -= piece.ideal
        pinned[i] = fixed(piece.minimum)
      }
    }
  }

  (room, weight)
}

spec fn is_pinning_of(row: [Sizing], pinned: [Sizing]) -> Bool {
  pinned.size == row.size and every i in 0..row.size {
    pinned[i] == row[i] or is_fixed_at(pinned[i], row[i].minimum)
  }
}

spec fn is_fixed_at(piece: Sizing, length: Int) -> Bool {
  not piece.stretches and piece.minimum == length
}

// `room` is what the fixed pieces leave, and there's a stretchy piece to take it.
spec fn is_left_over(row: [Sizing], length: Int, room: Int, weight: Int) -> Bool {
  room == length - row.sum(fixed_length)
    and weight == row.sum(weight_of)
    and row.sum(piece => piece.minimum) <= length
    and (weight > 0 or room == 0)
}

fn weight_of(piece: Sizing) -> Int {
  if piece.stretches { piece.ideal } else { 0 }
}

fn fixed_length(piece: Sizing) -> Int {
  if piece.stretches { 0 } else { piece.minimum }
}

fn is_cramped(piece: Sizing, room: Int, weight: Int) -> Bool {
  piece.stretches and i128(room) * piece.ideal < i128(weight) * piece.minimum
}

// Each remainder is carried to the next piece, so every cut is at the unit nearest to its exact
// place, and spare units are spread along the row instead of piling up at one end.
fn share_by_weight(row: [Sizing], room: Int, weight: Int) -> List<Length> {
  proved require weight == row.sum(weight_of) and (weight > 0 or room == 0)
  proved require every piece in row { not is_cramped(piece, room, weight) }
  proved require 0 <= room <= 2 * max_coordinate and row.size <= 2 * max_coordinate
  claim fills(row, result, room + row.sum(fixed_length))
  claim never panics

  var lengths = List<Length>(), carry = weight / 2
  lengths.reserve(row.size)
  spec var given = 0
  for at, piece in row {
    invariant fills(row[..at], lengths, given + row[..at].sum(fixed_length))
    invariant if weight > 0 { 0 <= carry < weight } else { given == 0 }
    invariant given * weight + carry == room * row[..at].sum(weight_of) + weight / 2

    if piece.stretches {
      due = room * piece.ideal + carry
      lengths.push(due / weight)
      spec given += due / weight
      carry = due % weight
    } else {
      lengths.push(piece.minimum)
    }
  }

  lengths
}
