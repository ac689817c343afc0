import ./helpers { along, row }

test "a piece repeats as often as is nearest to its ideal size" {
  expect along(:x, row("split x (repeat(~10 A))", 24)) == "A 0..12, A 12..24"
  expect along(:x, row("split x (repeat(~10 A))", 25)) == "A 0..8, A 8..17, A 17..25"
}

test "a minimum size holds a repeat count down" {
  expect along(:x, row("split x (repeat(~10 min 9 A))", 26)) == "A 0..13, A 13..26"
  expect along(:x, row("split x (repeat(~10 min 9 A))", 27)) == "A 0..9, A 9..18, A 18..27"
}

test "a repeat comes at least once, or doesn't fit" {
  expect along(:x, row("split x (~50 B, repeat(~10 min 3 A))", 4)) == "B 0..1, A 1..4"
  expect along(:x, row("split x (~50 B, repeat(~10 min 3 A))", 3)) == "Root 0..3"
}

test "a group repeats as a whole, between the other pieces" {
  expect along(:x, row("split x (3 C, repeat(1 A, ~5 B), 1 A)", 17))
    == "C 0..3, A 3..4, B 4..10, A 10..11, B 11..16, A 16..17"
}

test "fixed pieces repeat between stretchy margins" {
  expect along(:x, row("split x (~1 B, repeat(4 A), ~1 B)", 12))
    == "B 0..2, A 2..6, A 6..10, B 10..12"
}

test "with nothing to stretch, a repeat has to come out exactly" {
  expect along(:x, row("split x (1 B, repeat(4 A))", 9)) == "B 0..1, A 1..5, A 5..9"
  expect along(:x, row("split x (1 B, repeat(4 A))", 10)) == "Root 0..10"
  expect along(:x, row("split x (repeat(2 A))", 999_999_999)) == "Root 0..999999999"
}

test "a repeat that would use up memory is refused before it's built" {
  expect row("split x (repeat(1 A))", 1_000_000_000) fails :too_many_parts(10_000_000)
}
