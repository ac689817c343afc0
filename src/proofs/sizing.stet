// The terms and lemmas of sizing.stet's proofs.

part of sizing

// At this rate, no piece that's been pinned would get more than its minimum.
spec fn pins_only_cramped(row: [Sizing], pinned: [Sizing], room: Int, weight: Int) -> Bool {
  opaque
  pinned.size == row.size and every i in 0..row.size {
    if row[i].stretches and not pinned[i].stretches { is_at_most_minimum(row[i], room, weight) }
  }
}

spec fn is_at_most_minimum(piece: Sizing, room: Int, weight: Int) -> Bool {
  room * piece.ideal <= weight * piece.minimum
}

// The last stretchy piece is never cramped, and pinning another only lowers the rate.
proof fn pinning_one_more(
  row: [Sizing],
  pinned: [Sizing],
  at: Int,
  length: Length,
  room: Int,
  weight: Int,
) {
  require is_pinning_of(row, pinned) and is_left_over(pinned, length, room, weight)
  require pins_only_cramped(row, pinned, room, weight)
  require 0 <= at < pinned.size and pinned[at].stretches

  spec piece = pinned[at]

  require room * piece.ideal < weight * piece.minimum

  claim piece.minimum <= room <= length and piece.ideal < weight
  claim every i in 0..row.size {
    if i == at or (row[i].stretches and not pinned[i].stretches) {
      is_at_most_minimum(row[i], room - piece.minimum, weight - piece.ideal)
    }
  }

  prove every i in 0..row.size {
    if i == at or (row[i].stretches and not pinned[i].stretches) {
      is_at_most_minimum(row[i], room - piece.minimum, weight - piece.ideal)
    }
  } by {
    if i == at or (row[i].stretches and not pinned[i].stretches) {
      stays_cramped(row[i], piece, room, weight)
    }
  }
}

proof fn stays_cramped(piece: Sizing, next: Sizing, room: Int, weight: Int) {
  require is_at_most_minimum(piece, room, weight) and is_at_most_minimum(next, room, weight)
  require next.ideal < weight
  claim is_at_most_minimum(piece, room - next.minimum, weight - next.ideal)

  spec (less_room, less_weight) = (room - next.minimum, weight - next.ideal)
  prove less_room * weight * piece.ideal <= room * less_weight * piece.ideal
}

proof fn shares_are_within_room(row: [Sizing], pinned: [Sizing], rate: Rate) {
  require is_pinning_of(row, pinned) and pins_only_cramped(row, pinned, rate.room, rate.weight)
  require every piece in pinned { not is_cramped(piece, rate.room, rate.weight) }
  require rate.weight == pinned.sum(weight_of)
  claim row.sum(piece => rate.share_of(piece)) <= pinned.sum(fixed_length) + rate.room

  dues_add_up(row, pinned, rate, row.size)
}

spec fn is_within_due(share: Int, piece: Sizing, rate: Rate) -> Bool {
  opaque
  (share - fixed_length(piece)) * rate.weight <= rate.room * weight_of(piece)
}

proof fn dues_add_up(row: [Sizing], pinned: [Sizing], rate: Rate, count: Int) {
  require pinned.size == row.size and 0 <= count <= row.size
  require every i in 0..row.size { is_within_due(rate.share_of(row[i]), pinned[i], rate) }
  decreases count
  claim (row[..count].sum(piece => rate.share_of(piece)) - pinned[..count].sum(fixed_length))
      * rate.weight
    <= rate.room * pinned[..count].sum(weight_of)

  if count > 0 {
    dues_add_up(row, pinned, rate, count - 1)
    prove is_within_due(rate.share_of(row[count - 1]), pinned[count - 1], rate)
  }
}
