// Finds which boxes are against each other.

import ./geometry { Bounds, Face, is_against, touch }

pub fn is_open(bounds: Bounds, face: Face, neighbors: [Bounds]) -> Bool {
  not neighbors.any(other => is_against(bounds, face, other))
}

// Returns, for each box, the others that touch it.
pub fn neighbors_of_each(boxes: [Bounds]) -> List<List<Bounds>> {
  var neighbors = List.filled(boxes.size, List<Bounds>())
  for i, bounds in boxes {
    for j, other in boxes {
      if i != j and touch(bounds, other) { neighbors[i].push(other) }
    }
  }

  neighbors
}
