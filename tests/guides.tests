// Where a cut moves to. repeats_among_lines.tests has how lines change the number of repeats.

import boxsplit { Options }
import ./helpers { along, cuts, grown, lines_across, row }

test "a cut moves to the nearest line that's in reach" {
  expect cuts(:x, row("split x (~1 A snap g, ~1 A)", 40, [16, 23])) == [23]
  expect cuts(:x, row("split x (~1 A snap g, ~1 A)", 40, [15])) == [15]
  expect cuts(:x, row("split x (~1 A snap g, ~1 A)", 40, [14, 26])) == [20]
  expect cuts(:x, row("split x (~1 A, ~1 A)", 40, [21])) == [20]
}

test "each guide has its own reach, on both sides of a cut" {
  near_and_far = "guide near within 2  guide far within 6"
  guides = each(near_and_far, "guide far within 6  guide near within 2")
  (guide, reach) = each(("near", 2), ("far", 6))
  rules = "{guides}  part A  part Root -> split x (~1 A snap {guide}, ~1 A)"

  away = each(-7..8)
  options = Options { guide_lines: lines_across(:x, [20 + away], guide) }
  expect grown(rules, [40, 1, 1], options).children[1].bounds.x.low
    == if away.abs() <= reach { 20 + away } else { 20 }
}

test "a split at any level of detail sees the caller's lines" {
  rules =
    "guide g within 5  part A  part Root detail {each(0, 1, 7)} -> split x (~1 A snap g, ~1 A)"
  options = Options { guide_lines: lines_across(:x, [23]) }
  expect along(:x, grown(rules, [40, 1, 1], options)) == "A 0..23, A 23..40"
}

test "the pieces on each side of a snapped cut share the change" {
  expect cuts(:x, row("split x (~1 A, ~1 A snap g, ~1 A, ~1 A)", 40, [24])) == [12, 24, 32]
}

test "a fixed piece slides to a line, and keeps its size" {
  expect cuts(:x, row("split x (~1 A, 10 A snap g, ~1 A)", 40, [28])) == [18, 28]
  expect cuts(:x, row("split x (10 A snap g, ~1 A)", 40, [12])) == [10]
  expect cuts(:x, row("split x (~1 A snap g, 10 A)", 40, [28])) == [30]
}

test "a minimum size wins over a line, and a farther line may do instead" {
  expect cuts(:x, row("split x (~20 min 20 A snap g, ~20 A)", 40, [19])) == [20]
  expect cuts(:x, row("split x (~20 min 20 A snap g, ~20 A)", 40, [19, 24])) == [24]
  expect cuts(:x, row("split x (~20 A snap g, ~20 min 20 A)", 40, [21])) == [20]
}

test "two cuts never share a line, and none lands on the box's edge" {
  expect cuts(:x, row("split x (~1 A snap g, ~1 A snap g, ~1 A)", 9, [0, 4, 9])) == [4, 7]
}

test "a repeat follows the lines as far as they go, and is even after that" {
  expect cuts(:x, row("split x (repeat(~10 A snap g))", 52, [12, 24])) == [12, 24, 33, 43]
}

test "a line holds only for its own guide and axis" {
  rules = "guide g within 5  guide h within 5  part A  part Root -> split x (~1 A snap g, ~1 A)"
  guide_lines = each(lines_across(:x, [7], "h"), lines_across(:y, [7], "g"))
  expect along(:x, grown(rules, [10, 10, 1], Options { guide_lines })) == "A 0..5, A 5..10"
}

test "a front and a back break a tie between lines the same way" {
  rules = """
    guide g within 5
    part Root -> split z (1 Side, 1 Side facing back)
    part Side -> split x (~1 A snap g, ~1 A)
    part A
    """

  tree = grown(rules, [20, 1, 2], Options { guide_lines: lines_across(:x, [8, 12]) })
  expect along(:x, tree) == "A 0..8, A 8..20, A 8..20, A 0..8"
}

test "a line of a guide that the grammar lacks is refused" {
  options = Options { guide_lines: lines_across(:x, [0]) }
  expect grown("part Root", [1, 1, 1], options) fails :unknown_guide("g")
}
