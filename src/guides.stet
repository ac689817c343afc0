// The guide lines that cuts are lined up with. Each is a plane across one axis.

import sorted { SortedSet }
import ./geometry { Axis, Coordinate, Face, Length }
import ./rules { GuideId }

pub type Guides {
  // For each guide, how far it may pull a cut.
  reaches: List<Length>,
  lines: Map<(GuideId, Axis), SortedSet<Int>> = Map(),
}

// Where a split begins and which way it runs, which turns an offset into a coordinate.
pub data Track { origin: Coordinate, toward: Face }

pub fn Track.coordinate(self, offset: Int) -> Int {
  if @toward.is_high { @origin + offset } else { @origin - offset }
}

pub fn Guides.new(reaches: [Length]) -> Guides { Guides { reaches } }

pub fn Guides.add(edit self, guide: GuideId, axis: Axis, at: Int) {
  _ = @lines.get_or_insert((guide, axis), SortedSet.new()).add(at)
}

// Returns the offset of the line that's nearest to `cut`, among those that are in reach and are
// from `first` to `last`. A tie goes to the lower coordinate, so that opposite sides of a box
// agree.
pub fn Guides.nearest(self, guide: GuideId, track: Track, cut: Int, first: Int, last: Int) -> Int? {
  (from, to) = (max(first, cut - @reaches[guide]), min(last, cut + @reaches[guide]))
  if from > to { return none }

  (a, b) = (track.coordinate(from), track.coordinate(to))
  lines = try @lines.get((guide, track.toward.axis))
  target = track.coordinate(cut)
  line = try nearby(lines, target, min(a, b), max(a, b)).min_by(at => ((at - target).abs(), at))
  (line - track.origin).abs()
}

// Returns the nearest line on each side of the target, among those from `low` to `high`.
fn nearby(lines: SortedSet<Int>, target: Int, low: Int, high: Int) -> List<Int> {
  below = lines.iter().at_least(low).at_most(min(target, high)).descending().first()
  above = lines.iter().at_least(max(target, low)).at_most(high).first()
  [below, above].filter_map(line => line)
}
