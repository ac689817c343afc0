// Lemmas about pieces that tile a box.

part of geometry

proof fn tiles_are_in_order(whole: Bounds, toward: Face, pieces: [Bounds], first: Int, last: Int) {
  require are_slices(whole, toward, pieces) and 0 <= first <= last <= pieces.size
  decreases last
  claim reached(whole, toward, pieces, first) + (last - first)
    <= reached(whole, toward, pieces, last)

  if first < last { tiles_are_in_order(whole, toward, pieces, first, last - 1) }
}

pub proof fn tile_is_inside(whole: Bounds, toward: Face, pieces: [Bounds], at: Int) {
  require tile(whole, toward, pieces) and 0 <= at < pieces.size
  claim is_inside(pieces[at], whole)

  tiles_are_in_order(whole, toward, pieces, 0, at)
  tiles_are_in_order(whole, toward, pieces, at + 1, pieces.size)
}

pub proof fn only_adjacent_tiles_touch(
  whole: Bounds,
  toward: Face,
  pieces: [Bounds],
  i: Int,
  j: Int,
) {
  require tile(whole, toward, pieces) and 0 <= i < pieces.size and 0 <= j < pieces.size
  claim if touch(pieces[i], pieces[j]) { i - 1 <= j <= i + 1 }

  if i != j {
    tiles_are_in_order(whole, toward, pieces, min(i, j) + 1, max(i, j))
  }
}
