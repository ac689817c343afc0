type Small = Int where 1 <= it <= 6

fn corners(boxes: [Bounds]) -> List<List<Int>> {
  boxes
    .map(box => Axis.all.flat_map(axis => [Int(box.span(axis).low), box.span(axis).high]))
    .sorted()
}

test "the search finds just what comparing every pair would" (shapes: List<[Small; 6]>) {
  boxes = shapes.map(n => Bounds([2 * n[0], 2 * n[1], 2 * n[2]], [n[3], n[4], n[5]]))
  crowd = Crowd.of(boxes)
  for index, bounds in boxes {
    others = boxes[..index] + boxes[index + 1..]
    expected = others.filter(other => touch(bounds, other))
    expect corners(crowd.neighbors_of(Member { index, bounds })) == corners(expected)
  }
}
