// The terms and lemmas of snapping.stet's proofs.

part of snapping

pub spec fn meets_line_of(snaps: [Snap], other: Snap) -> Bool {
  any snap in snaps { snap.guide == other.guide and snap.offset == other.offset }
}

spec fn are_in_order(snaps: [Snap]) -> Bool {
  every i in 1..snaps.size { snaps[i - 1].offset < snaps[i].offset }
}

// How many pieces the first `count` sections have, and how long they are in all.
spec fn size_of_sections(snaps: [Snap], count: Int) -> Int {
  snaps.get(count - 1)?.pieces_behind else 0
}

spec fn length_of_sections(snaps: [Snap], count: Int) -> Int { snaps.get(count - 1)?.offset else 0 }

// The pieces from one position up to another can fill this length, which is at least a unit.
spec fn is_section(sizings: [Sizing], from: Int, to: Int, length: Int) -> Bool {
  0 <= from <= to <= sizings.size and length >= 1 and is_fillable(sizings[from..to], length)
}

// The snapped cuts divide the row into sections, each of which its pieces can fill.
spec fn are_fillable_between(snaps: [Snap], sizings: [Sizing], length: Int) -> Bool {
  (every i, snap in snaps {
    is_section(
      sizings,
      size_of_sections(snaps, i),
      snap.pieces_behind,
      snap.offset - length_of_sections(snaps, i),
    )
  })
    and is_section(
      sizings,
      size_of_sections(snaps, snaps.size),
      sizings.size,
      length - length_of_sections(snaps, snaps.size),
    )
}

proof fn one_more_snap(snaps: [Snap], next: Snap, sizings: [Sizing], length: Int) {
  require are_fillable_between(snaps, sizings, length) and are_in_order(snaps)
  require is_section(
    sizings,
    size_of_sections(snaps, snaps.size),
    next.pieces_behind,
    next.offset - length_of_sections(snaps, snaps.size),
  )
  require is_section(sizings, next.pieces_behind, sizings.size, length - next.offset)
  claim are_fillable_between(snaps + [next], sizings, length) and are_in_order(snaps + [next])
}

spec fn Demand.is_of(self, sizings: [Sizing]) -> Bool {
  @minimum == sizings.sum(each => each.minimum)
    and @stretchy_count == sizings.count(each => each.stretches)
}

pub spec fn look_alike(a: Guides, b: Guides, track: Track) -> Bool {
  a.reaches == b.reaches
    and seen_at(a.lines, track.split_detail) == seen_at(b.lines, track.split_detail)
}

// A row's cuts depend on nothing but the lines that its split sees.
pub proof fn snapped_alike(
  split: Split,
  sizings: [Sizing],
  unguided: [Length],
  length: Length,
  a: Guides,
  b: Guides,
  track: Track,
) {
  require is_row_size(split, sizings.size) and fills(sizings, unguided, length)
  require split.uses_guides_below(a.reaches.size) and look_alike(a, b, track)
  claim if snap_cuts(split, sizings, unguided, length, a, track) returns x {
    if snap_cuts(split, sizings, unguided, length, b, track) returns y { x == y }
  }

  prove every search: Search {
    if search.track == track and search.guide < a.reaches.size {
      a.nearest(search) == b.nearest(search)
    }
  } by {
    same_lines_give_same_answer(a, b, search)
  }

  // The two runs agree after each piece.
  prove every i in 0..sizings.size + 1 {
    if snap_cuts.given(split, sizings, unguided, length, a, track).reaches(i)
        and snap_cuts.given(split, sizings, unguided, length, b, track).reaches(i) {
      snap_cuts.given(split, sizings, unguided, length, a, track).after(i).cuts
          == snap_cuts.given(split, sizings, unguided, length, b, track).after(i).cuts
        and snap_cuts.given(split, sizings, unguided, length, a, track).after(i).cut
          == snap_cuts.given(split, sizings, unguided, length, b, track).after(i).cut
        and snap_cuts.given(split, sizings, unguided, length, a, track).after(i).last_line
          == snap_cuts.given(split, sizings, unguided, length, b, track).after(i).last_line
        and snap_cuts.given(split, sizings, unguided, length, a, track).after(i).behind
          == snap_cuts.given(split, sizings, unguided, length, b, track).after(i).behind
        and snap_cuts.given(split, sizings, unguided, length, a, track).after(i).ahead
          == snap_cuts.given(split, sizings, unguided, length, b, track).after(i).ahead
    }
  }
}
