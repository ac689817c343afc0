// The terms and lemmas of rows.stet's proofs.

part of rows

// The split can fill the length, as a row of `size` pieces.
pub spec fn has_room(split: Split, size: Int, length: Int) -> Bool {
  needed = least_in_steps(split.before)
    + least_in_steps(split.after)
    + repeats_in(split, size) * least_in_steps(split.repeated)
  can_stretch = any_stretch(split.before) or any_stretch(split.repeated) or any_stretch(split.after)
  is_row_size(split, size) and (needed == length or (needed < length and can_stretch))
}

pub spec fn any_stretch(pieces: [Piece]) -> Bool { pieces.any(piece => piece.sizing.stretches) }

spec fn repeats_in(split: Split, size: Int) -> Int {
  if split.repeated.is_empty() { return 0 }
  (size - split.before.size - split.after.size) / split.repeated.size
}

spec fn is_written_out(split: Split, row: [Sizing]) -> Bool {
  is_row_size(split, row.size) and every i in 0..row.size {
    piece_at(split, row.size, i) is some(piece) and row[i] == piece.sizing_in_steps()
  }
}

// `has_room` multiplies, and gets the same answer as adding up the whole row would.
proof fn room_is_as_written_out(split: Split, row: [Sizing], length: Int) {
  require is_written_out(split, row)
  claim is_fillable(row, length) == has_room(split, row.size, length)

  spec (from, to) = (split.before.size, row.size - split.after.size)
  copies_add_up(split.before, row[..from], 1)
  copies_add_up(split.repeated, row[from..to], repeats_in(split, row.size))
  copies_add_up(split.after, row[to..], 1)
}

proof fn copies_add_up(group: [Piece], row: [Sizing], copies: Int) {
  require copies >= 0 and row.size == copies * group.size
  require every i in 0..row.size {
    group.size > 0 and row[i] == group[i % group.size].sizing_in_steps()
  }

  decreases copies
  claim row.sum(piece => piece.minimum) == copies * least_in_steps(group)
  claim row.any(piece => piece.stretches) == (copies > 0 and any_stretch(group))

  if copies > 0 { copies_add_up(group, row[group.size..], copies - 1) }
}

// So an alternative is only said not to fit if no lengths at all would do.
proof fn any_row_has_room(split: Split, lengths: [Length], length: Int) {
  require is_row_of(split, lengths, length)
  claim has_room(split, lengths.size, length)

  spec row = range_list(0, lengths.size).map(i => sizing_at(split, lengths.size, i))
  filled_row_is_fillable(row, lengths, length)
  room_is_as_written_out(split, row, length)
}

pub proof fn filled_split_has_one_repeat(split: Split, length: Int) {
  require can_be_filled(split, length)
  claim length >= split.shortest_in_steps

  prove every lengths: List<Length> {
    if is_row_of(split, lengths, length) { has_room(split, lengths.size, length) }
  } by {
    any_row_has_room(split, lengths, length)
  }
}

spec fn sizing_at(split: Split, size: Int, at: Int) -> Sizing {
  piece_at(split, size, at)?.sizing_in_steps()
    else Sizing { minimum: 1, ideal: 1, stretches: false }
}

// The row's lengths when no cut snaps.
pub spec fn is_unguided(split: Split, size: Size, length: Length, lengths: [Length]) -> Bool {
  is_row_size(split, size)
    and with_steps_fixed(split, size, length) is some(sizings)
    and share_out(sizings, length) is some(shares)
    and shares == lengths
}

spec fn is_fixed_in_steps(piece: Piece, sizing: Sizing) -> Bool {
  step = piece.step else return sizing == piece.sizing
  not sizing.stretches and sizing.minimum >= piece.least_in_steps() and sizing.minimum % step == 0
}

spec fn has_steps_fixed(split: Split, row: [Sizing]) -> Bool {
  opaque
  is_row_size(split, row.size) and every i in 0..row.size {
    piece_at(split, row.size, i) is some(piece)
      and is_fixed_in_steps(piece, row[i])
      and every j in 0..row.size {
        if piece_at(split, row.size, j) == some(piece) { row[j] == row[i] }
      }
  }
}

proof fn row_has_the_pieces(split: Split, size: Int) {
  require is_row_size(split, size)
  claim if split.has_steps() {
    any at in 0..size {
      piece_at(split, size, at) is some(piece) and piece.gives_way()
    }
  } else {
    every at in 0..size {
      piece_at(split, size, at) is some(piece) and piece.step is none
    }
  }

  prove every i, piece in split.repeated {
    piece_at(split, size, split.before.size + i) == some(piece)
  }
}

// No piece asks for more than its share, and one that gives way takes the rest.
proof fn steps_leave_room(split: Split, row: [Sizing], stepped: [Sizing], rate: Rate, length: Int) {
  require stepped.size == row.size and has_steps_fixed(split, stepped)
  require any at in 0..row.size {
    piece_at(split, row.size, at) is some(piece) and piece.gives_way()
  }

  require every at in 0..row.size { stepped[at].minimum <= rate.share_of(row[at]) }
  require row.sum(piece => rate.share_of(piece)) <= length
  claim is_fillable(stepped, length)
}

proof fn filling_keeps_steps(split: Split, row: [Sizing], lengths: [Length], total: Int) {
  require has_steps_fixed(split, row) and fills(row, lengths, total)
  claim is_row_of(split, lengths, total) and keeps_steps(split, lengths)
}

// A split's lengths depend on nothing but the lines that it sees.
pub proof fn layout_is_unique(
  split: Split,
  length: Length,
  track: Track,
  reaches: [Length],
  seen: [Line],
  first: [Length],
  second: [Length],
) {
  require is_layout(split, length, track, reaches, seen, first)
  require is_layout(split, length, track, reaches, seen, second)
  claim first == second

  if row_size(split, length) is some(size) {
    prove every a: Guides {
      every b: Guides {
        if a.reaches == reaches and look_alike(a, b, track) {
          if lay_out(split, size, length, a, track) returns x {
            if lay_out(split, size, length, b, track) returns y { x == y }
          }
        }
      }
    } by {
      if a.reaches == reaches and look_alike(a, b, track) {
        laid_out_alike(split, size, length, a, b, track)
      }
    }
  }
}

proof fn laid_out_alike(
  split: Split,
  size: Size,
  length: Length,
  a: Guides,
  b: Guides,
  track: Track,
) {
  require has_room(split, size, length) and split.uses_guides_below(a.reaches.size)
  require look_alike(a, b, track)
  claim if lay_out(split, size, length, a, track) returns x {
    if lay_out(split, size, length, b, track) returns y { x == y }
  }

  lined_up_alike(split, size, length, a, b, track)
  lined_up_alike(split, size - split.repeated.size, length, a, b, track)
  lined_up_alike(split, size + split.repeated.size, length, a, b, track)
}

proof fn lined_up_alike(
  split: Split,
  size: Size,
  length: Length,
  a: Guides,
  b: Guides,
  track: Track,
) {
  require is_row_size(split, size) or size == split.before.size + split.after.size
  require split.uses_guides_below(a.reaches.size) and look_alike(a, b, track)
  claim if line_up(split, size, length, a, track) returns x {
    if line_up(split, size, length, b, track) returns y { x == y }
  }

  if is_row_size(split, size)
      and with_steps_fixed(split, size, length) is some(sizings)
      and share_out(sizings, length) is some(unguided) {
    snapped_alike(split, sizings, unguided, length, a, b, track)
  }
}
