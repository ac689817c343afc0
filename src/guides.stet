// The guide lines that cuts are lined up with. Each is a plane across one axis.

import sorted { SortedSet }
import ./geometry { Axis, Coordinate, Face, Length }
import ./rules { Detail, GuideId }

pub type Guides {
  // For each guide, how far it may pull a cut.
  reaches: List<Length>,
  // Lines are kept by the level of detail that drew them, and a coarser split doesn't see them.
  // Otherwise asking for more detail could move it.
  lines: Map<(GuideId, Axis), Map<Detail, SortedSet<Int>>> = Map(),
}

// Where a split begins, which way it runs, and the lowest level of detail at which it's made.
pub data Track { origin: Coordinate, toward: Face, detail: Detail }

pub fn Track.coordinate(self, offset: Int) -> Int {
  if @toward.is_high { @origin + offset } else { @origin - offset }
}

pub fn Guides.new(reaches: [Length]) -> Guides { Guides { reaches } }

pub fn Guides.add(edit self, guide: GuideId, axis: Axis, at: Int, detail: Detail) {
  edit layers = @lines.get_or_insert((guide, axis), Map())
  _ = layers.get_or_insert(detail, SortedSet.new()).add(at)
}

// Returns the offset of the line that's nearest to `cut`, among those that are in reach and are
// from `first` to `last`. A tie goes to the lower coordinate, so that opposite sides of a box
// agree.
pub fn Guides.nearest(self, guide: GuideId, track: Track, cut: Int, first: Int, last: Int) -> Int? {
  (from, to) = (max(first, cut - @reaches[guide]), min(last, cut + @reaches[guide]))
  if from > to { return none }

  (a, b) = (track.coordinate(from), track.coordinate(to))
  target = track.coordinate(cut)
  var candidates = List<Int>()
  for detail, lines in try @lines.get((guide, track.toward.axis)) {
    if detail <= track.detail {
      candidates.append(nearby(lines, target, min(a, b), max(a, b)))
    }
  }

  line = try candidates.min_by(at => ((at - target).abs(), at))
  (line - track.origin).abs()
}

// Returns the nearest line on each side of the target, among those from `low` to `high`.
fn nearby(lines: SortedSet<Int>, target: Int, low: Int, high: Int) -> List<Int> {
  below = lines.iter().at_least(low).at_most(min(target, high)).descending().first()
  above = lines.iter().at_least(max(target, low)).at_most(high).first()
  [below, above].filter_map(line => line)
}
