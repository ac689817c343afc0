// The terms and lemmas of mirrors.stet's proofs.

part of mirrors

// The least that a half can be, with this many repeats and no steps.
spec fn shortest_as_written(half: Split, count: Int) -> Int {
  least_as_written(half.before)
    + count * least_as_written(half.repeated)
    + least_as_written(half.after)
}

spec fn least_as_written(pieces: [Piece]) -> Int {
  claim result >= pieces.size

  pieces.sum(piece => piece.sizing.minimum)
}

proof fn steps_only_add(half: Split) {
  claim every pieces in [half.before, half.repeated, half.after] {
    least_as_written(pieces) <= least_in_steps(pieces)
      and (half.has_steps() or least_as_written(pieces) == least_in_steps(pieces))
  }
}

spec fn size_with(half: Split, count: Int) -> Int {
  half.before.size + count * half.repeated.size + half.after.size
}

// The row needs as much as the half does with this many repeats, and stretches if the half does.
spec fn stands_for(row: [Sizing], half: Split, count: Int) -> Bool {
  row.sum(piece => piece.minimum) == shortest_as_written(half, count)
    and row.any(piece => piece.stretches)
      == (any_stretch(half.before) or any_stretch(half.repeated) or any_stretch(half.after))
}

// With steps, a half has a stretchy piece, so one repeat fills any length from its least up.
proof fn half_has_room(row: [Sizing], half: Split, count: Int, first: Int, length: Int) {
  require count >= 1 and stands_for(row, half, count) and is_fillable(row, first)
  require length == max(first, half.shortest_in_steps)
  claim has_room(half, size_with(half, if half.has_steps() { 1 } else { count }), length)

  steps_only_add(half)
}

// Each side was given a length that it can fill, so it can fill their mean too.
proof fn sides_can_be_evened(side: [Sizing], middle: Sizing, shares: [Length], total: Int) {
  require fills(side + [middle] + side.reversed(), shares, total)
  claim allows(middle, shares[side.size]) and shares[side.size] <= total
  claim is_fillable(side, (total - shares[side.size]) / 2)

  spec (first, second) = (shares[..side.size], shares[side.size + 1..])
  filled_row_is_fillable(side, first, first.sum())
  filled_row_is_fillable(side.reversed(), second, second.sum())
}

// The twins copy the pieces in the brackets, and the middle takes what's left.
pub proof fn originals_decide_the_rest(
  alternative: Alternative,
  a: [Length],
  b: [Length],
  total: Int,
) {
  require are_child_lengths(alternative, a, total) and are_child_lengths(alternative, b, total)
  require a[..originals_in(alternative, a.size)] == b[..originals_in(alternative, b.size)]
  claim a == b
}
