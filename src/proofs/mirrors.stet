// The terms and lemmas of mirrors.stet's proofs.

part of mirrors

// The least that a half can be, with this many repeats.
spec fn shortest(half: Split, count: Int) -> Int {
  least(half.before) + count * least(half.repeated) + least(half.after)
}

spec fn size_with(half: Split, count: Int) -> Int {
  half.before.size + count * half.repeated.size + half.after.size
}

// The row needs as much as the half does with this many repeats, and stretches if the half does.
spec fn stands_for(row: [Sizing], half: Split, count: Int) -> Bool {
  row.sum(piece => piece.minimum) == shortest(half, count)
    and row.any(piece => piece.stretches)
      == (any_stretch(half.before) or any_stretch(half.repeated) or any_stretch(half.after))
}

proof fn half_has_room(row: [Sizing], half: Split, count: Int, length: Int) {
  require count >= 1 and stands_for(row, half, count) and is_fillable(row, length)
  claim has_room(half, size_with(half, count), length)
}

// Each side was given a length that it can fill, so it can fill their mean too.
proof fn sides_can_be_evened(side: [Sizing], middle: Sizing, shares: [Length], total: Int) {
  require fills(side + [middle] + side.reversed(), shares, total)
  claim allows(middle, shares[side.size]) and shares[side.size] <= total
  claim is_fillable(side, (total - shares[side.size]) / 2)

  spec (first, second) = (shares[..side.size], shares[side.size + 1..])
  filled_row_is_fillable(side, first, first.sum())
  filled_row_is_fillable(side.reversed(), second, second.sum())
}

// The twins copy the pieces in the brackets, and the middle takes what's left.
pub proof fn originals_decide_the_rest(
  alternative: Alternative,
  a: [Length],
  b: [Length],
  total: Int,
) {
  require are_child_lengths(alternative, a, total) and are_child_lengths(alternative, b, total)
  require a[..originals_in(alternative, a.size)] == b[..originals_in(alternative, b.size)]
  claim a == b
}
