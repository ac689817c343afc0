test "a box is made from a corner and a size" {
  bounds = Bounds([-5, 0, 7], [10, 20, 1])
  expect bounds.x == Span { low: -5, high: 5 }
  expect bounds.length(:y) == 20
  expect bounds.span(:z) == Span { low: 7, high: 8 }
}

test "a box that's flat, inside out or too far away is refused" {
  size = each(0, -1, max_coordinate + 1, Int.max_value(), Int.min_value())
  expect Bounds([0, 0, 0], [1, size, 1]) fails BadBounds { .. }
  expect Bounds([0, 0, Int.max_value()], [1, 1, 1]) fails BadBounds { .. }
}

expect Bounds([-max_coordinate, 0, 0], [2 * max_coordinate, 1, 1]).x.high == max_coordinate

test "a slice is measured from where its split begins" {
  whole = Bounds([10, 0, 0], [10, 5, 5])
  expect slice(whole, :right, 1, 3) == Bounds([11, 0, 0], [3, 5, 5])
  expect slice(whole, :left, 1, 3) == Bounds([16, 0, 0], [3, 5, 5])
  expect slice(whole, :top, 4, 1) == Bounds([10, 4, 0], [10, 1, 5])
  expect slice(whole, :back, 0, 2) == Bounds([10, 0, 0], [10, 5, 2])
}

test "a box beside another is against just one of its faces" {
  face = each(Face.all)
  step = if face.is_high { 1 } else { -1 }
  var at = [0, 0, 0]
  at[Int(face.axis)] = step
  beside = Bounds(at, [1, 1, 1])
  expect Face.all.filter(side => is_against(Bounds([0, 0, 0], [1, 1, 1]), side, beside)) == [face]
}

test "a box that only shares an edge, or is a unit away, isn't against a face" {
  other = Bounds(each([2, 2, 0], [3, 0, 0]), [2, 2, 2])
  expect not is_against(Bounds([0, 0, 0], [2, 2, 2]), each(Face.all), other)
}

test "turning twice moves each face as the combined turn does" {
  (first, second, face) = (each(Facing.all), each(Facing.all), each(Face.all))
  expect outer_face(outer_facing(first, second), face)
    == outer_face(first, outer_face(second, face))
  expect outer_face(first, face).axis == outer_axis(first, face.axis)
  expect outer_face(first, :front).name == first.name
}
