import ./geometry { max_coordinate }

test "stretchy pieces share what the fixed ones leave" {
  expect share_out([fixed(4), stretchy(1), stretchy(2)], 34) == [4, 10, 20]
}

test "fixed pieces alone fill only their exact length" {
  expect share_out([fixed(4), fixed(6)], 10) == [4, 6]
  expect share_out([fixed(4), fixed(6)], each(9, 11)) is none
}

test "spare units are spread evenly along the row" {
  expect share_out(List.filled(5, stretchy(10)), 52) == [10, 11, 10, 11, 10]
}

test "a piece keeps its minimum, and the others give way alike" {
  expect share_out([stretchy(50), stretchy(50), stretchy(50, 50)], 70) == [10, 10, 50]
  expect share_out([stretchy(50), stretchy(50, 50)], 50) is none
}

test "pinning one piece can cramp an earlier one" {
  expect share_out([stretchy(10, 5), stretchy(10), stretchy(10, 10)], 17) == [5, 2, 10]
}

test "the longest lengths don't overflow" {
  longest = 2 * max_coordinate
  expect share_out(List.filled(1000, stretchy(longest)), longest) == List.filled(1000, 2_000_000)
}

type Small = Int where 1 <= it <= 40

test "with room to spare, each share is within a unit of its proportion" (
  ideals: List<Small>,
  spare: u8,
) {
  total = ideals.sum()
  if total == 0 { return }
  length = total + Int(spare)
  lengths = share_out(ideals.map(ideal => stretchy(ideal)), length) else panic("it fits")
  for i, ideal in ideals { expect (lengths[i] * total - ideal * length).abs() < total }
}
