// Finds which boxes are against each other.

import ./geometry { Axis, Bounds, Face, around_both, is_against, is_inside, touch }

pub fn is_open(bounds: Bounds, face: Face, neighbors: [Bounds]) -> Bool {
  not neighbors.any(other => is_against(bounds, face, other))
}

// Some boxes, in a tree of nested hulls, so that a search visits only those nearby.
pub type Crowd = nobody | one(Member) | halves(Bounds, Crowd, Crowd)

// A box, and its position in the list that it came from.
pub data Member { index: Size, bounds: Bounds }

// The member is in the crowd, and inside each hull on the way to it.
pub spec fn has_member(crowd: Crowd, member: Member) -> Bool {
  match crowd {
    :nobody => false
    :one(only) => only == member
    :halves(hull, lower, upper) =>
      is_inside(member.bounds, hull) and (has_member(lower, member) or has_member(upper, member))
  }
}

pub spec fn members_of(crowd: Crowd) -> [Member] {
  match crowd {
    :nobody => []
    :one(only) => [only]
    :halves(_, lower, upper) => members_of(lower) + members_of(upper)
  }
}

pub fn Crowd.of(boxes: [Bounds]) -> Crowd {
  claim every index in 0..boxes.size { has_member(result, Member { index, bounds: boxes[index] }) }
  claim every member in members_of(result) { boxes.get(member.index) == member.bounds }

  gather(List.filled_by(boxes.size, index => Member { index, bounds: boxes[index] }))
}

fn gather(take members: List<Member>) -> Crowd {
  decreases members.size
  claim every member in old members { has_member(result, member) }
  claim every member in members_of(result) { (old members).has(member) }

  [first, ..] = members else return :nobody
  if members.size == 1 { return :one(first) }

  var hull = first.bounds
  for member in members { hull = around_both(hull, member.bounds) }

  axis = widest_spread(members)
  members.sort_by_int(member => member.bounds.span(axis).low)
  upper = members.split_off(members.size / 2)
  :halves(hull, gather(members), gather(upper))
}

// The hull's longest axis wouldn't do, since that may only mean that every box is tall.
fn widest_spread(members: [Member]) -> Axis {
  Axis.all.max_by(axis => {
    lows = members.map(member => Int(member.bounds.span(axis).low))
    (lows.max() else 0) - (lows.min() else 0)
  }) else never
}

// Returns the other boxes that touch this member.
pub fn Crowd.neighbors_of(self, member: Member) -> List<Bounds> {
  claim every other: Member {
    if is_neighbor(self, member, other) { result.has(other.bounds) }
  }

  claim every bounds in result { is_another(self, member, bounds) }

  var found = List<Bounds>()
  @add_neighbors(member, edit found)
  found
}

pub spec fn is_neighbor(crowd: Crowd, member: Member, other: Member) -> Bool {
  has_member(crowd, other) and other.index != member.index and touch(member.bounds, other.bounds)
}

// These are the bounds of some other member of the crowd.
pub spec fn is_another(crowd: Crowd, member: Member, bounds: Bounds) -> Bool {
  any other in members_of(crowd) { other.index != member.index and other.bounds == bounds }
}

fn Crowd.add_neighbors(self, member: Member, edit found: List<Bounds>) {
  claim every earlier in old found { found.has(earlier) }
  claim every bounds in found { (old found).has(bounds) or is_another(self, member, bounds) }
  claim every other: Member {
    if is_neighbor(self, member, other) { found.has(other.bounds) }
  }

  match self {
    :nobody => {}
    :one(other) => {
      if other.index != member.index and touch(member.bounds, other.bounds) {
        found.push(other.bounds)
      }
    }
    :halves(hull, lower, upper) => {
      if not touch(member.bounds, hull) { return }
      lower.add_neighbors(member, edit found)
      upper.add_neighbors(member, edit found)
    }
  }
}
