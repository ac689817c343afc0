// Moves the cuts of a row to guide lines.
//
// A cut is free if its piece has a `snap`, and there's a stretchy piece on each side of it, after
// the last cut that snapped. Only a free cut can move.

part proofs/snapping

import ./geometry { Length }
import ./guides { Guides, Offset, Search, Track, same_lines_give_same_answer, seen_at }
import ./rules { GuideId, Split, is_row_size }
import ./sizing { Sizing, filled_row_is_fillable, fills, is_fillable, share_out }

// What became of a row's free cuts.
pub data FreeCuts {
  snapped: List<Snap> = [],  // Those that are on a line.
  kept_off: Size = 0,        // How many had a line in reach, but were kept off it by a minimum.
  out_of_reach: Size = 0,    // How many had none in reach.
}

// A cut that's on a line of this guide, and how many of the row's pieces are behind it.
pub data Snap { guide: GuideId, offset: Offset, pieces_behind: Size }

pub fn FreeCuts.is_empty(self) -> Bool { @snapped.is_empty() and @are_all_on_lines() }

pub fn FreeCuts.are_all_on_lines(self) -> Bool { @kept_off == 0 and @out_of_reach == 0 }

// Whether these cuts meet every line that the others do, and at least one more.
pub fn FreeCuts.meet_more_lines_than(self, others: FreeCuts) -> Bool {
  claim if result {
    every snap in others.snapped { meets_line_of(@snapped, snap) }
  }

  if @snapped.size <= others.snapped.size { return false }

  // Each cut snaps beyond the one before it, as `snap_cuts` claims. So both lists are in order of
  // offset, and one pass finds every line that they share.
  var found = 0
  for snap in @snapped {
    invariant 0 <= found <= others.snapped.size
      and every i in 0..found { meets_line_of(@snapped, others.snapped[i]) }

    if others.snapped.get(found) is some(next) and snap.is_on_line_of(next) { found += 1 }
  }

  found == others.snapped.size
}

// A cut meets only its own guide's line, even if another guide has one in the same place.
fn Snap.is_on_line_of(self, other: Snap) -> Bool {
  @guide == other.guide and @offset == other.offset
}

// Walks along a row whose pieces would have the `unguided` lengths, and snaps each free cut in
// turn.
pub fn snap_cuts(
  split: Split,
  sizings: [Sizing],
  unguided: [Length],
  length: Length,
  guides: Guides,
  track: Track,
) -> FreeCuts {
  proved require is_row_size(split, sizings.size) and fills(sizings, unguided, length)
  proved require split.uses_guides_below(guides.reaches.size)
  claim are_fillable_between(result.snapped, sizings, length) and are_in_order(result.snapped)
  claim if split.never_snaps() { result.is_empty() }
  claim never panics

  proof filled_row_is_fillable(sizings, unguided, length)
  if not split.has_snaps() { return FreeCuts {} }

  var cuts = FreeCuts {}, cut = 0, last_line = 0
  var behind = Demand {}, ahead = Demand.of(sizings)
  for at, sizing in sizings {
    invariant are_fillable_between(cuts.snapped, sizings, length) and are_in_order(cuts.snapped)
    invariant last_line == length_of_sections(cuts.snapped, cuts.snapped.size)
    invariant size_of_sections(cuts.snapped, cuts.snapped.size) <= at
    invariant behind.is_of(sizings[size_of_sections(cuts.snapped, cuts.snapped.size)..at])
    invariant ahead.is_of(sizings[at..]) and cut == unguided[..at].sum()
    invariant cuts.kept_off <= at and cuts.out_of_reach <= at

    // Nothing here can overflow, since it's all within the row's length.
    prove unguided[..at + 1].sum() <= length
    prove 0 <= behind.minimum and 0 <= ahead.minimum and 0 <= last_line
    prove last_line + behind.minimum + ahead.minimum <= length
    prove sizing.minimum <= ahead.minimum

    cut += unguided[at]
    behind.add(sizing)
    ahead.remove(sizing)
    guide = split.piece(sizings.size, at).snap else continue
    if behind.stretchy_count == 0 or ahead.stretchy_count == 0 { continue }

    spec from = size_of_sections(cuts.snapped, cuts.snapped.size)
    prove behind.is_of(sizings[from..at + 1]) and ahead.is_of(sizings[at + 1..])
    prove sizings[from..at + 1].any(each => each.stretches)
    prove sizings[at + 1..].any(each => each.stretches)
    (first, last) = (last_line + behind.minimum, length - ahead.minimum)
    match find_line(guides, Search { guide, track, cut, first, last }, length) {
      :on_line(offset) => {
        snap = Snap { guide, offset, pieces_behind: at + 1 }
        proof one_more_snap(cuts.snapped, snap, sizings, length)
        cuts.snapped.push(snap)
        (last_line, behind) = (offset, Demand {})
      }
      :kept_off => cuts.kept_off += 1
      :out_of_reach => cuts.out_of_reach += 1
    }
  }

  cuts
}

type Landing = on_line(Offset) | kept_off | out_of_reach

// If the minimums leave the cut no line, it searches again without them, to see if they're why. A
// line at either end of the row counts for nothing.
inline fn find_line(guides: Guides, search: Search, length: Length) -> Landing {
  if guides.nearest(search) is some(offset) { return :on_line(offset) }
  anywhere = Search { ..search, first: 1, last: length - 1 }
  if guides.nearest(anywhere) is none { :out_of_reach } else { :kept_off }
}

// Returns the row's lengths. Each snapped cut ends a section, which is shared out by itself, so the
// pieces on both sides of a cut give way together.
pub fn share_between(snaps: [Snap], sizings: [Sizing], length: Length) -> List<Length> {
  proved require are_fillable_between(snaps, sizings, length)
  claim fills(sizings, result, length)
  claim never panics

  var lengths = List<Length>(), last_line = 0
  lengths.reserve(sizings.size)
  for i, snap in snaps {
    invariant lengths.size == size_of_sections(snaps, i)
      and last_line == length_of_sections(snaps, i)
    invariant lengths.size <= sizings.size and fills(sizings[..lengths.size], lengths, last_line)

    lengths.append(section(sizings[lengths.size..snap.pieces_behind], snap.offset - last_line))
    last_line = snap.offset
  }

  lengths.append(section(sizings[lengths.size..], length - last_line))
  lengths
}

fn section(sizings: [Sizing], length: Length) -> List<Length> {
  proved require is_fillable(sizings, length)
  claim fills(sizings, result, length)

  // A lone piece has nothing to share, and a row whose cuts all snap has just those.
  if sizings.size == 1 { return [length] }
  share_out(sizings, length) else never
}

// What some pieces ask for in all.
data Demand { minimum: Int = 0, stretchy_count: Int = 0 }

inline fn Demand.of(sizings: [Sizing]) -> Demand {
  Demand {
    minimum: sizings.sum(each => each.minimum),
    stretchy_count: sizings.count(each => each.stretches),
  }
}

inline fn Demand.add(edit self, sizing: Sizing) {
  @minimum += sizing.minimum
  if sizing.stretches { @stretchy_count += 1 }
}

inline fn Demand.remove(edit self, sizing: Sizing) {
  @minimum -= sizing.minimum
  if sizing.stretches { @stretchy_count -= 1 }
}
