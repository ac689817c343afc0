type Small = Int where 1 <= it <= 6

test "the search finds just what comparing every pair would" (shapes: List<[Small; 6]>) {
  boxes = shapes.map(n => Bounds([2 * n[0], 2 * n[1], 2 * n[2]], [n[3], n[4], n[5]]))
  starts = Crowd.of(boxes)
  for own_start, whole in boxes {
    others = boxes[..own_start] + boxes[own_start + 1..]

    // A start reaches past some faces of its own corner, and mustn't hide them.
    corner = Bounds([whole.x.low, whole.y.low, whole.z.low], [1, 1, 1])
    for bounds in [whole, corner] {
      for face in Face.all {
        expect is_open(bounds, face, Neighbors { starts, own_start })
          == others.all(other => not is_against(bounds, face, other))
      }
    }
  }
}
