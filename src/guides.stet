// The guide lines that cuts are lined up with. Each is a plane across one axis.

import sorted { SortedMap }
import ./geometry { Axis, Coordinate, Face, Length, max_coordinate }
import ./rules { Detail, GuideId }

// A coordinate that a track can reach, even if it runs on past the end of its box.
type Place = Int where -3 * max_coordinate <= it <= 3 * max_coordinate

// A line, and the level of detail that drew it.
pub data Line { guide: GuideId, axis: Axis, at: Place, detail: Detail }

// The lines that a split at this level of detail sees.
pub spec fn seen_at(lines: [Line], split_detail: Int) -> [Line] {
  lines.filter(line => line.detail <= split_detail)
}

// This is a set, but only the sorted map has claims.
type Positions = SortedMap<Place, ()>

pub type Guides {
  // For each guide, how far it may pull a cut.
  pub readonly reaches: List<Length>,
  // Lines are kept by the level of detail that drew them, and a coarser split doesn't see them.
  // Otherwise asking for more detail could move it.
  layers: Map<(GuideId, Axis), Map<Detail, Positions>> = Map(),
  // The same lines, in the order that they were added.
  pub readonly lines: ProofOnly<List<Line>> = proof_only([]),
}
  claim every _, layers in @layers {
    every _, positions in layers { positions.is_valid() }
  }
  claim every line: Line { is_in(@layers, line) == @lines.has(line) }

spec fn is_in(all: Map<(GuideId, Axis), Map<Detail, Positions>>, line: Line) -> Bool {
  all.get((line.guide, line.axis)) is some(layers)
    and layers.get(line.detail) is some(positions)
    and has_position(positions, line.at)
}

spec fn has_position(positions: Positions, at: Int) -> Bool {
  opaque
  any entry in positions.entries() { entry.key == at }
}

// Where a split begins, which way it runs, and the lowest level of detail at which it's made.
pub data Track { origin: Coordinate, toward: Face, split_detail: Detail }

// A distance along a track.
pub type Offset = Int where 0 <= it <= 2 * max_coordinate

pub fn Track.coordinate(self, offset: Offset) -> Place {
  if @toward.is_high { @origin + offset } else { @origin - offset }
}

pub fn Track.line(self, guide: GuideId, offset: Offset) -> Line {
  Line { guide, axis: @toward.axis, at: @coordinate(offset), detail: @split_detail }
}

spec fn Track.place_of(self, offset: Int) -> Int {
  if @toward.is_high { @origin + offset } else { @origin - offset }
}

spec fn Track.offset_of(self, at: Int) -> Int {
  if @toward.is_high { at - @origin } else { @origin - at }
}

pub fn Guides.new(reaches: [Length]) -> Guides {
  claim result.reaches == reaches and result.lines.is_empty()

  Guides { reaches }
}

pub fn Guides.add(edit self, line: Line) {
  claim @lines == old @lines + [line] and @reaches == old @reaches

  edit layers = @layers.get_or_insert((line.guide, line.axis), Map())
  add_position(edit layers.get_or_insert(line.detail, no_positions()), line.at)
  @lines = proof_only(@lines + [line])
}

pub fn Guides.add_all(edit self, lines: [Line]) {
  claim @lines == old @lines + lines and @reaches == old @reaches

  for line in lines { @add(line) }
}

fn no_positions() -> Positions {
  claim result.is_valid() and every at: Place { not has_position(result, at) }

  SortedMap.new()
}

fn add_position(edit positions: Positions, at: Place) {
  proved require positions.is_valid()
  claim positions.is_valid()
  claim every other: Place {
    has_position(positions, other) == (other == at or has_position(old positions, other))
  }

  _ = positions.put(at, ())
}

// A cut that looks for a line of a guide, and may move to any offset from `first` to `last`.
pub data Search { guide: GuideId, track: Track, cut: Offset, first: Offset, last: Offset }

// The line is one of the guide's, across the track, no finer than the split, and in reach.
spec fn Search.accepts(self, line: Line, reach: Int) -> Bool {
  line.guide == @guide
    and line.axis == @track.toward.axis
    and line.detail <= @track.split_detail
    and @first <= @track.offset_of(line.at) <= @last
    and distance(@track.offset_of(line.at), @cut) <= reach
}

spec fn distance(a: Int, b: Int) -> Int { max(a - b, b - a) }

// A tie goes to the lower coordinate, so that opposite sides of a box agree.
spec fn is_as_near(a: Int, b: Int, target: Int) -> Bool {
  distance(a, target) < distance(b, target)
    or (distance(a, target) == distance(b, target) and a <= b)
}

// `found` is the offset of the nearest line that the search accepts, or none if it accepts none.
pub spec fn Search.finds(self, found: Int?, lines: [Line], reach: Int) -> Bool {
  offset = found else return every line in lines { not @accepts(line, reach) }
  (any line in lines {
    @accepts(line, reach) and @track.offset_of(line.at) == offset
  })
    and every line in lines {
      if @accepts(line, reach) {
        is_as_near(@track.place_of(offset), line.at, @track.place_of(@cut))
      }
    }
}

// Returns the offset of the line that's nearest to the cut, among those that it may move to.
pub fn Guides.nearest(self, search: Search) -> Offset? {
  require search.guide < @reaches.size
  claim search.finds(result, @lines, @reaches[search.guide])
  claim if result is some(offset) { search.first <= offset <= search.last }

  Search { guide, track, cut, first, last } = search
  (from, to) = (max(first, cut - @reaches[guide]), min(last, cut + @reaches[guide]))
  if from > to { return none }

  (a, b) = (track.coordinate(from), track.coordinate(to))
  layers = try @layers.get((guide, track.toward.axis))
  at = try nearest_seen(layers, track.split_detail, track.coordinate(cut), min(a, b), max(a, b))
  prove every line_detail, positions in layers {
    if has_position(positions, at) {
      @lines.has(Line { guide, axis: track.toward.axis, at, detail: line_detail })
    }
  }

  (at - track.origin).abs()
}

// Returns the line that's nearest to the target, from `low` to `high`, that the split sees.
fn nearest_seen(
  layers: Map<Detail, Positions>,
  split_detail: Detail,
  target: Place,
  low: Place,
  high: Place,
) -> Place? {
  proved require every _, positions in layers { positions.is_valid() }
  claim if result is some(at) {
    low <= at <= high and any line_detail, positions in layers {
      line_detail <= split_detail and has_position(positions, at)
    }
  }

  claim every line_detail, positions in layers {
    line_detail > split_detail or beats_all(result, positions, target, low, high)
  }

  var best: Place? = none
  for line_detail, positions in layers {
    if line_detail <= split_detail {
      best = nearer(best, nearest_in(positions, target, low, high), target)
    }
  }

  best
}

spec fn beats_all(best: Int?, positions: Positions, target: Int, low: Int, high: Int) -> Bool {
  every other: Place {
    if has_position(positions, other) and low <= other <= high {
      best is some(at) and is_as_near(at, other, target)
    }
  }
}

fn nearest_in(positions: Positions, target: Place, low: Place, high: Place) -> Place? {
  proved require positions.is_valid()
  claim if result is some(at) { low <= at <= high and has_position(positions, at) }
  claim beats_all(result, positions, target, low, high)

  below = positions.iter().at_least(low).at_most(min(target, high)).descending().first()
  above = positions.iter().at_least(max(target, low)).at_most(high).first()
  nearer(below?.key, above?.key, target)
}

fn nearer(a: Place?, b: Place?, target: Place) -> Place? {
  (first, second) = (a else return b, b else return a)
  if ((first - target).abs(), first) <= ((second - target).abs(), second) { a } else { b }
}

// A search depends on nothing but the lines that its split sees.
pub proof fn same_lines_give_same_answer(a: Guides, b: Guides, search: Search) {
  require a.reaches == b.reaches and search.guide < a.reaches.size
  require seen_at(a.lines, search.track.split_detail) == seen_at(b.lines, search.track.split_detail)
  claim a.nearest(search) == b.nearest(search)

  spec (reach, seen) = (a.reaches[search.guide], seen_at(a.lines, search.track.split_detail))

  // A line that the search accepts is seen, so each of the two has it if the other does.
  prove every line in a.lines {
    if search.accepts(line, reach) { seen.has(line) and b.lines.has(line) }
  }

  prove every line in b.lines {
    if search.accepts(line, reach) { seen.has(line) and a.lines.has(line) }
  }
}
