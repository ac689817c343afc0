// Boxes in whole units. x runs from left to right, y from bottom to top and z from front to back.

part proofs/geometry

// This keeps the product of two lengths, which sharing out a length needs, inside an Int.
pub const max_coordinate = 1_000_000_000

pub type Coordinate = Int where -max_coordinate <= it <= max_coordinate
pub type Length = Int where 1 <= it <= 2 * max_coordinate

pub type Axis = x | y | z

// A face of a box, or the direction in which that face looks.
pub table Face | axis: Axis | is_high: Bool {
  left         | :x         | false
  right        | :x         | true
  bottom       | :y         | false
  top          | :y         | true
  front        | :z         | false
  back         | :z         | true
}

// Which side a box's own front is on. A box only turns about y, so its top is always up.
pub type Facing = front | right | back | left

// Returns where a turned box's own face is, as seen from outside it.
pub table outer_face(facing: Facing, own: Face) -> Face {
  _      | :top    => :top
  _      | :bottom => :bottom
  :front | :front  => :front
  :front | :right  => :right
  :front | :back   => :back
  :front | :left   => :left
  :right | :front  => :right
  :right | :right  => :back
  :right | :back   => :left
  :right | :left   => :front
  :back  | :front  => :back
  :back  | :right  => :left
  :back  | :back   => :front
  :back  | :left   => :right
  :left  | :front  => :left
  :left  | :right  => :front
  :left  | :back   => :right
  :left  | :left   => :back
}

// Returns where a turned box's own axis is, as seen from outside it.
pub table outer_axis(facing: Facing, own: Axis) -> Axis {
  _               | :y => :y
  :front or :back | :x => :x
  :front or :back | :z => :z
  :left or :right | :x => :z
  :left or :right | :z => :x
}

// Returns which way a piece faces, if it's turned within a box that is itself turned.
pub fn outer_facing(facing: Facing, own: Facing) -> Facing {
  Facing.all[(Int(facing) + Int(own)) % 4]
}

// A mirror swaps left and right, and leaves the other faces alone.
pub table mirror_face(face: Face) -> Face {
  :left  => :right
  :right => :left
  else   => face
}

pub table mirror_facing(facing: Facing) -> Facing {
  :left  => :right
  :right => :left
  else   => facing
}

// The units from `low` up to, but not including, `high`.
pub data Span { low: Coordinate, high: Coordinate } where low < high

pub data Bounds { x: Span, y: Span, z: Span }

pub data BadBounds { at: [Int; 3], size: [Int; 3] }

pub BadBounds is Shown {
  fn text(self) -> Text {
    "can't have a box of size {@size} at {@at}: each size must be at least 1, and each "
      + "coordinate within {max_coordinate.with_commas()} of 0"
  }
}

// Returns the box whose left, bottom, front corner is `at`, with this width, height and depth.
pub fn Bounds.new(at: [Int; 3], size: [Int; 3]) -> Bounds fails BadBounds {
  claim succeeds == every i in 0..3 {
    size[i] >= 1 and at[i] >= -max_coordinate and at[i] + size[i] <= max_coordinate
  }

  claim if succeeds {
    result.x.low == at[0]
      and result.y.low == at[1]
      and result.z.low == at[2]
      and result.length(:x) == size[0]
      and result.length(:y) == size[1]
      and result.length(:z) == size[2]
  }

  claim never panics

  x = span_at(at[0], size[0]) else fail BadBounds { at, size }
  y = span_at(at[1], size[1]) else fail BadBounds { at, size }
  z = span_at(at[2], size[2]) else fail BadBounds { at, size }
  Bounds { x, y, z }
}

fn span_at(at: Int, size: Int) -> Span? {
  low = try Coordinate.of(at)
  length = try Length.of(size)
  Span { low, high: try Coordinate.of(low + length) }
}

pub fn Bounds.span(self, axis: Axis) -> Span {
  match axis {
    :x => @x
    :y => @y
    :z => @z
  }
}

pub fn Bounds.length(self, axis: Axis) -> Length { @span(axis).high - @span(axis).low }

// Returns the coordinate where a split that runs toward this face begins.
pub fn origin_of(whole: Bounds, toward: Face) -> Coordinate {
  if toward.is_high { whole.span(toward.axis).low } else { whole.span(toward.axis).high }
}

// Returns the slice of a box that begins `offset` units in, for a split that runs toward a face.
pub fn slice(whole: Bounds, toward: Face, offset: Int, length: Length) -> Bounds {
  require 0 <= offset <= whole.length(toward.axis) - length
  claim same_across(result, whole, toward.axis)
  claim near_end(result, toward) == near_end(whole, toward) + offset
  claim far_end(result, toward) == near_end(result, toward) + length

  outer = whole.span(toward.axis)
  low = if toward.is_high { outer.low + offset } else { outer.high - offset - length }
  span = Span { low, high: low + length }
  match toward.axis {
    :x => Bounds { ..whole, x: span }
    :y => Bounds { ..whole, y: span }
    :z => Bounds { ..whole, z: span }
  }
}

// Where a box begins and ends, counted in the direction of a face.
pub spec fn near_end(bounds: Bounds, toward: Face) -> Int {
  if toward.is_high { bounds.span(toward.axis).low } else { -bounds.span(toward.axis).high }
}

pub spec fn far_end(bounds: Bounds, toward: Face) -> Int {
  if toward.is_high { bounds.span(toward.axis).high } else { -bounds.span(toward.axis).low }
}

pub spec fn same_across(a: Bounds, b: Bounds, axis: Axis) -> Bool {
  (axis == :x or a.x == b.x) and (axis == :y or a.y == b.y) and (axis == :z or a.z == b.z)
}

// The pieces are slices of the whole, and each begins where the last one ended.
pub spec fn are_slices(whole: Bounds, toward: Face, pieces: [Bounds]) -> Bool {
  every i in 0..pieces.size {
    same_across(pieces[i], whole, toward.axis)
      and near_end(pieces[i], toward) == reached(whole, toward, pieces, i)
  }
}

// How far the first `count` pieces reach.
pub spec fn reached(whole: Bounds, toward: Face, pieces: [Bounds], count: Int) -> Int {
  if 0 < count <= pieces.size {
    far_end(pieces[count - 1], toward)
  } else {
    near_end(whole, toward)
  }
}

pub spec fn tile(whole: Bounds, toward: Face, pieces: [Bounds]) -> Bool {
  are_slices(whole, toward, pieces)
    and reached(whole, toward, pieces, pieces.size) == far_end(whole, toward)
}

// Whether `other` covers any of this face. Meeting it along an edge doesn't count.
pub fn is_against(bounds: Bounds, face: Face, other: Bounds) -> Bool {
  own = bounds.span(face.axis)
  beyond = if face.is_high { own.high } else { own.low - 1 }
  other.span(face.axis).low <= beyond < other.span(face.axis).high
    and (face.axis == :x or overlap(bounds.x, other.x))
    and (face.axis == :y or overlap(bounds.y, other.y))
    and (face.axis == :z or overlap(bounds.z, other.z))
}

fn overlap(a: Span, b: Span) -> Bool { a.low < b.high and b.low < a.high }

// Whether two boxes have any point in common. If not, neither can hide a part of the other.
pub fn touch(a: Bounds, b: Bounds) -> Bool { meet(a.x, b.x) and meet(a.y, b.y) and meet(a.z, b.z) }

fn meet(a: Span, b: Span) -> Bool { a.low <= b.high and b.low <= a.high }

// Returns the smallest box that holds both.
pub fn around_both(a: Bounds, b: Bounds) -> Bounds {
  Bounds { x: joined(a.x, b.x), y: joined(a.y, b.y), z: joined(a.z, b.z) }
}

fn joined(a: Span, b: Span) -> Span { Span { low: min(a.low, b.low), high: max(a.high, b.high) } }

pub spec fn is_inside(inner: Bounds, outer: Bounds) -> Bool {
  outer.x.low <= inner.x.low
    and inner.x.high <= outer.x.high
    and outer.y.low <= inner.y.low
    and inner.y.high <= outer.y.high
    and outer.z.low <= inner.z.low
    and inner.z.high <= outer.z.high
}
