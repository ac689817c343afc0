// Writes a split out as a row of pieces, and decides how long each one is.

import ./geometry { Length }
import ./rules { Piece, Split }
import ./sizing { share_out }

// Returns how many pieces the split has at this length, or none if it can't fill that length. The
// repeated pieces come as many times as is nearest to their ideal sizes, if their minimums allow.
pub fn row_size(split: Split, length: Length) -> Size? {
  spare = length - minimum_of(split.before) - minimum_of(split.after)
  if spare < minimum_of(split.repeated) { return none }

  can_stretch = stretches(split.before) or stretches(split.repeated) or stretches(split.after)
  unrepeated = split.before.size + split.after.size
  if split.repeated.is_empty() {
    return if can_stretch or spare == 0 { unrepeated } else { none }
  }

  if not can_stretch and spare % minimum_of(split.repeated) != 0 { return none }

  room = length - ideal_of(split.before) - ideal_of(split.after)
  nearest = (room + ideal_of(split.repeated) / 2) / ideal_of(split.repeated)
  unrepeated + nearest.clamp(1, spare / minimum_of(split.repeated)) * split.repeated.size
}

fn minimum_of(pieces: [Piece]) -> Int { pieces.sum(piece => piece.sizing.minimum) }

fn ideal_of(pieces: [Piece]) -> Int { pieces.sum(piece => piece.sizing.ideal) }

fn stretches(pieces: [Piece]) -> Bool { pieces.any(piece => piece.sizing.stretches) }

// Returns the lengths of a row of `size` pieces, or none if it can't fill `length`.
pub fn lay_out(split: Split, size: Size, length: Length) -> List<Length>? {
  share_out(List.filled_by(size, at => split.piece(size, at).sizing), length)
}
