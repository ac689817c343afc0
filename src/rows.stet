// Writes a split out as a row of pieces, and decides how long each one is.

part proofs/rows

import ./geometry { Length, max_coordinate }
import ./guides { Guides, Line, Track, seen_at }
import ./rules { Piece, Split, is_row_size, least_in_steps, minimum_in_steps, piece_at }
import ./sizing {
  Rate, Sizing, filled_row_is_fillable, fills, fixed, is_fillable, rate_of, share_out,
}
import ./snapping { FreeCuts, look_alike, meets_line_of, share_between, snap_cuts, snapped_alike }

// Returns how many pieces the split has at this length, or none if it can't fill that length. The
// repeated pieces come as many times as is nearest to their ideal sizes, if their minimums allow.
pub fn row_size(split: Split, length: Length) -> Size? {
  claim never panics
  claim terminates
  claim if result is some(size) { has_room(split, size, length) }
  claim if result is none {
    every size: Int { not has_room(split, size, length) }
  }

  claim if result is none { not can_be_filled(split, length) } by {
    prove every lengths: List<Length> { not is_row_of(split, lengths, length) } by {
      if is_row_of(split, lengths, length) { any_row_has_room(split, lengths, length) }
    }
  }

  if split.shortest_in_steps > length { return none }

  spare = length - Int(split.shortest_in_steps)
  unrepeated = split.before.size + split.after.size
  can_stretch = stretches(split.before) or stretches(split.repeated) or stretches(split.after)
  if split.repeated.is_empty() {
    return if can_stretch or spare == 0 { unrepeated } else { none }
  }

  // Fixed pieces have just their ideal lengths, so their repeats have to come out exactly.
  if not can_stretch and spare % ideal_of(split.repeated) != 0 { return none }

  room = length - ideal_of(split.before) - ideal_of(split.after)
  most = 1 + spare / Int(minimum_in_steps(split.repeated))
  count = nearest_count(room, ideal_of(split.repeated), most)
  unrepeated + count * split.repeated.size
}

// Returns how many groups of this ideal length come nearest to filling the room, from 1 to `most`.
// Of two counts that are as near, it's the larger.
pub inline fn nearest_count(room: Int, ideal: Int, most: Int) -> Int {
  ((room + ideal / 2) / ideal).clamp(1, most)
}

pub inline fn ideal_of(pieces: [Piece]) -> Int { pieces.sum(piece => piece.sizing.ideal) }

fn stretches(pieces: [Piece]) -> Bool { pieces.any(piece => piece.sizing.stretches) }

// Returns the lengths of a row whose usual count of repeats gives `size` pieces. It has one repeat
// more or fewer if that suits the guide lines better. The numbers in the comments are those of the
// rule for repeat counts in NOTES.md. Its first, the usual count, comes from `row_size`.
pub fn lay_out(
  split: Split,
  size: Size,
  length: Length,
  guides: Guides,
  track: Track,
) -> List<Length> {
  proved require has_room(split, size, length) and split.uses_guides_below(guides.reaches.size)
  claim is_row_of(split, result, length) and keeps_steps(split, result)
  claim if split.never_snaps() { is_unguided(split, size, length, result) }
  claim never panics
  claim terminates

  usual = line_up(split, size, length, guides, track) else never
  (fewer_size, more_size) = (size - split.repeated.size, size + split.repeated.size)
  chosen = if split.repeated.is_empty() or usual.cuts.is_empty() {
    // 2. With no free cut, the usual count is used.
    usual
  } else if usual.cuts.are_all_on_lines() {
    // 3. It may have skipped a line, so one more is tried.
    usual.or_filled_in(line_up(split, more_size, length, guides, track))
  } else {
    // 4. Both are tried, in the order that breaks a tie (7).
    usual
      .or_better(line_up(split, fewer_size, length, guides, track))
      .or_better(line_up(split, more_size, length, guides, track))
  }

  chosen.lengths
}

// One count's lengths, and how its cuts met the guide lines.
data Row { lengths: List<Length>, cuts: FreeCuts }

// 3. One more repeat is used if its free cuts are all on lines too, and meet these and another.
fn Row.or_filled_in(take self, take more: Row?) -> Row {
  claim result == old self
    or (result.cuts.are_all_on_lines()
      and every snap in (old self).cuts.snapped { meets_line_of(result.cuts.snapped, snap) })

  other = take more else return self
  fills_in = other.cuts.are_all_on_lines() and other.cuts.meet_more_lines_than(@cuts)
  if fills_in { other } else { self }
}

// 6. Another count needs a score above 0. The higher score wins, and then having no cut off a line.
fn Row.or_better(take self, take next: Row?) -> Row {
  other = take next else return self
  if other.score() > 0 and other.rank() > @rank() { other } else { self }
}

fn Row.rank(self) -> (Int, Bool) { (@score(), @cuts.are_all_on_lines()) }

// 5. A free cut scores 1 if it's on a line, and -1 if a minimum keeps it off one that's in reach.
fn Row.score(self) -> Int { @cuts.snapped.size - @cuts.kept_off }

// Lays out a row of just `size` pieces, or returns none if that leaves no repeat or can't fill the
// length.
fn line_up(split: Split, size: Size, length: Length, guides: Guides, track: Track) -> Row? {
  proved require is_row_size(split, size) or size == split.before.size + split.after.size
  proved require split.uses_guides_below(guides.reaches.size)
  claim (result is not none) == has_room(split, size, length)
  claim if result is some(row) {
    is_row_of(split, row.lengths, length) and keeps_steps(split, row.lengths)
  }

  claim if split.never_snaps() and result is some(row) {
    row.cuts.is_empty() and is_unguided(split, size, length, row.lengths)
  }

  claim never panics

  if size < split.before.size + split.repeated.size + split.after.size { return none }

  sizings = try with_steps_fixed(split, size, length)
  unguided = try share_out(sizings, length)
  cuts = snap_cuts(split, sizings, unguided, length, guides, track)
  lengths = if cuts.snapped.is_empty() {
    unguided
  } else {
    share_between(cuts.snapped, sizings, length)
  }

  proof filling_keeps_steps(split, sizings, lengths, length)
  Row { lengths, cuts }
}

// Returns the row with each piece that has a step as a fixed one, or none if there's no room for
// it.
fn with_steps_fixed(split: Split, size: Size, length: Length) -> List<Sizing>? {
  proved require is_row_size(split, size)
  claim (result is some(sizings) and is_fillable(sizings, length)) == has_room(split, size, length)
  claim if result is some(sizings) { sizings.size == size and has_steps_fixed(split, sizings) }
  claim never panics

  row = written_out(split, size)
  proof room_is_as_written_out(split, row, length)
  proof row_has_the_pieces(split, size)
  if not split.has_steps() { return row }

  rate = try rate_of(row, length)
  prove every at in 0..size { rate.share_of(row[at]) <= length }
  stepped = List.filled_by(size, at => sizing_at_rate(split.piece(size, at), row[at], rate))
  proof steps_leave_room(split, row, stepped, rate, length)
  stepped
}

// `in_steps` is the piece's sizing from the row, which saves rounding its minimum again.
fn sizing_at_rate(piece: Piece, in_steps: Sizing, rate: Rate) -> Sizing {
  proved require in_steps == piece.sizing_in_steps()
  require rate.share_of(in_steps) <= 2 * max_coordinate
  claim is_fixed_in_steps(piece, result) and result.minimum <= rate.share_of(in_steps)

  step = piece.step else return in_steps
  fixed(rate.share_of(in_steps) / step * step)
}

fn written_out(split: Split, size: Size) -> List<Sizing> {
  proved require is_row_size(split, size)
  claim result.size == size and is_written_out(split, result)

  List.filled_by(size, at => split.piece(size, at).sizing_in_steps())
}

// The lengths add up to the total, and each is one that its piece of the split allows.
pub spec fn is_row_of(split: Split, lengths: [Length], total: Int) -> Bool {
  is_row_size(split, lengths.size) and lengths.sum() == total and every i in 0..lengths.size {
    piece_at(split, lengths.size, i) is some(piece) and piece.allows(lengths[i])
  }
}

// A piece with a step is a whole number of steps, and as long as any other that's the same piece.
pub spec fn keeps_steps(split: Split, lengths: [Length]) -> Bool {
  opaque
  every i in 0..lengths.size {
    if piece_at(split, lengths.size, i) is some(piece) and piece.step is some(step) {
      lengths[i] % step == 0 and every j in 0..lengths.size {
        if piece_at(split, lengths.size, j) == some(piece) { lengths[j] == lengths[i] }
      }
    }
  }
}

// Some number of repeats, and some length for each piece, would fill the total.
pub spec fn can_be_filled(split: Split, total: Int) -> Bool {
  any lengths: List<Length> { is_row_of(split, lengths, total) }
}

// These are the lengths that `row_size` and `lay_out` give, when the split sees just these lines.
pub spec fn is_layout(
  split: Split,
  length: Length,
  track: Track,
  reaches: [Length],
  seen: [Line],
  lengths: [Length],
) -> Bool {
  split.uses_guides_below(reaches.size)
    and row_size(split, length) is some(size)
    and any guides: Guides {
      guides.reaches == reaches
        and seen_at(guides.lines, track.split_detail) == seen
        and lay_out(split, size, length, guides, track) returns _
        and lay_out(split, size, length, guides, track) == lengths
    }
}
