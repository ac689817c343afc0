// Finds which boxes are against each other.

import ./geometry { Axis, Bounds, Face, around_both, is_against, is_inside }

// The solid boxes that may hide a part's faces. Any number of starts can touch one part, so they're
// searched when a face is asked about, and never listed.
pub data Neighbors {
  starts: read Crowd,
  own_start: Size,
  pieces: List<Bounds> = [],  // Those of its own tree that touch it, which is at most one a face.
}

pub spec fn Neighbors.boxes(self) -> [Bounds] { @starts.boxes_except(@own_start) + @pieces }

pub fn is_open(bounds: Bounds, face: Face, neighbors: Neighbors) -> Bool {
  claim result == every other in neighbors.boxes() { not is_against(bounds, face, other) }

  not neighbors.pieces.any(other => is_against(bounds, face, other))
    and not neighbors.starts.hides(bounds, face, neighbors.own_start)
}

// Some boxes, in a tree of nested hulls, so that a search visits only those nearby.
pub type Crowd = nobody | one(Member) | halves(Halves)

pub type Halves { hull: Bounds, lower: Crowd, upper: Crowd }
  claim every member in members_of(@lower) { is_inside(member.bounds, @hull) }
  claim every member in members_of(@upper) { is_inside(member.bounds, @hull) }

// A box, and its position in the list that it came from.
pub data Member { index: Size, bounds: Bounds }

pub spec fn members_of(crowd: Crowd) -> [Member] {
  match crowd {
    :nobody => []
    :one(only) => [only]
    :halves(halves) => members_of(halves.lower) + members_of(halves.upper)
  }
}

pub spec fn Crowd.boxes_except(self, skipped: Size) -> [Bounds] {
  claim every member in members_of(self) { member.index == skipped or result.has(member.bounds) }

  members_of(self).filter(member => member.index != skipped).map(member => member.bounds)
}

// Its members are just these boxes, each with its own position.
pub spec fn Crowd.is_of(self, boxes: [Bounds]) -> Bool {
  (every member in members_of(self) { boxes.get(member.index) == member.bounds })
    and every index in 0..boxes.size {
      any member in members_of(self) { member.index == index }
    }
}

pub fn Crowd.of(boxes: [Bounds]) -> Crowd {
  claim result.is_of(boxes)

  gather(List.filled_by(boxes.size, index => Member { index, bounds: boxes[index] }))
}

fn gather(take members: List<Member>) -> Crowd {
  decreases members.size
  claim terminates
  claim every member in old members { members_of(result).has(member) }
  claim every member in members_of(result) { (old members).has(member) }

  [first, ..] = members else return :nobody
  if members.size == 1 { return :one(first) }

  var hull = first.bounds
  for i, member in members {
    invariant every earlier in members[..i] { is_inside(earlier.bounds, hull) }

    hull = around_both(hull, member.bounds)
  }

  (lower, upper) = divide(members)

  // allow(deep-input): after at most two divisions by axis, each one halves the members.
  :halves(Halves { hull, lower: gather(lower), upper: gather(upper) })
}

// Makes two groups whose hulls are small. Only the search's speed depends on who goes where.
fn divide(take members: List<Member>) -> (List<Member>, List<Member>) {
  proved require members.size >= 2
  claim result.0.size < old members.size and result.1.size < old members.size
  claim every member: Member {
    (old members).has(member) == (result.0.has(member) or result.1.has(member))
  }

  // Posts and the beams that cross them have a large hull however few they are, so they part first.
  lengthwise = longest_axis(members[0].bounds)
  if members.any(member => longest_axis(member.bounds) != lengthwise) {
    along = members.filter(member => longest_axis(member.bounds) == lengthwise)
    across = members.filter(member => longest_axis(member.bounds) != lengthwise)
    return (along, across)
  }

  axis = widest_spread(members)
  members.sort_by_int(member => member.bounds.span(axis).low)
  upper = members.split_off(members.size / 2)
  (members, upper)
}

fn longest_axis(bounds: Bounds) -> Axis {
  (x, y, z) = (bounds.length(:x), bounds.length(:y), bounds.length(:z))
  if x >= max(y, z) { :x } else if y >= z { :y } else { :z }
}

// Spread is measured against the boxes' lengths, since long boxes overlap even if they begin far
// apart.
fn widest_spread(members: [Member]) -> Axis {
  Axis.all.max_by(axis => {
    lows = members.map(member => Int(member.bounds.span(axis).low))
    spread = (lows.max() else 0) - (lows.min() else 0)
    F64(spread) / members.sum(member => F64(member.bounds.length(axis)))
  }) else never
}

// Whether any member is against this face, apart from the one whose index is `skipped`.
fn Crowd.hides(self, bounds: Bounds, face: Face, skipped: Size) -> Bool {
  claim result == any other in @boxes_except(skipped) { is_against(bounds, face, other) }

  match self {
    :nobody => false
    :one(member) => member.index != skipped and is_against(bounds, face, member.bounds)
    :halves(Halves { hull, lower, upper }) => is_against(bounds, face, hull)
      and (lower.hides(bounds, face, skipped) or upper.hides(bounds, face, skipped))
  }
}
