import boxsplit { GuideLine, Options }
import ./helpers { along, grown }

fn lines_across_x(lines: [Int]) -> Options {
  Options { guide_lines: lines.map(at => GuideLine { guide: "g", axis: :x, at }) }
}

// Returns the cuts that a split makes across x, with these lines in a guide that reaches 5.
fn cuts(pieces: Str, width: Int, lines: [Int]) -> List<Int> {
  rules = "guide g within 5  part A  part Root -> split x ({pieces})"
  tree = grown(rules, [width, 1, 1], lines_across_x(lines))
  tree.children[1..].map(part => part.bounds.x.low)
}

test "a cut moves to the nearest line that's in reach" {
  expect cuts("~1 A snap g, ~1 A", 40, [16, 23]) == [23]
  expect cuts("~1 A snap g, ~1 A", 40, [15]) == [15]
  expect cuts("~1 A snap g, ~1 A", 40, [14, 26]) == [20]
  expect cuts("~1 A, ~1 A", 40, [21]) == [20]
}

test "each guide has its own reach, on both sides of a cut" {
  near_and_far = "guide near within 2  guide far within 6"
  guides = each(near_and_far, "guide far within 6  guide near within 2")
  (guide, reach) = each(("near", 2), ("far", 6))
  rules = "{guides}  part A  part Root -> split x (~1 A snap {guide}, ~1 A)"

  away = each(-7..8)
  options = Options { guide_lines: [GuideLine { guide, axis: :x, at: 20 + away }] }
  expect grown(rules, [40, 1, 1], options).children[1].bounds.x.low
    == if away.abs() <= reach { 20 + away } else { 20 }
}

test "a split at any level of detail sees the caller's lines" {
  rules =
    "guide g within 5  part A  part Root detail {each(0, 1, 7)} -> split x (~1 A snap g, ~1 A)"
  expect along(:x, grown(rules, [40, 1, 1], lines_across_x([23]))) == "A 0..23, A 23..40"
}

test "the pieces on each side of a snapped cut share the change" {
  expect cuts("~1 A, ~1 A snap g, ~1 A, ~1 A", 40, [24]) == [12, 24, 32]
}

test "a fixed piece slides to a line, and keeps its size" {
  expect cuts("~1 A, 10 A snap g, ~1 A", 40, [28]) == [18, 28]
  expect cuts("10 A snap g, ~1 A", 40, [12]) == [10]
  expect cuts("~1 A snap g, 10 A", 40, [28]) == [30]
}

test "a minimum size wins over a line, and a farther line may do instead" {
  expect cuts("~20 min 20 A snap g, ~20 A", 40, [19]) == [20]
  expect cuts("~20 min 20 A snap g, ~20 A", 40, [19, 24]) == [24]
  expect cuts("~20 A snap g, ~20 min 20 A", 40, [21]) == [20]
}

test "two cuts never share a line, and none lands on the box's edge" {
  expect cuts("~1 A snap g, ~1 A snap g, ~1 A", 9, [0, 4, 9]) == [4, 7]
}

test "a repeat follows the lines as far as they go, and is even after that" {
  expect cuts("repeat(~10 A snap g)", 52, [12, 24]) == [12, 24, 33, 43]
}

test "a repeat comes once more or less if that suits the lines" {
  expect cuts("repeat(~30 A snap g)", 100, []) == [33, 67]
  expect cuts("repeat(~30 A snap g)", 100, [25, 50, 75]) == [25, 50, 75]
  expect cuts("repeat(~30 A snap g)", 100, [50]) == [50]
  expect cuts("repeat(~30 min 26 A snap g)", 100, [25, 75]) == [33, 67]
}

test "the count doesn't change just to get away from a line" {
  expect cuts("repeat(~30 min 28 A snap g)", 60, [26]) == [30]
}

test "a fine grid of lines doesn't change the count" {
  expect cuts("repeat(~30 A snap g), 2 A", 96, List.filled_by(20, i => 5 * i)) == [30, 65, 94]
}

test "a line holds only for its own guide and axis" {
  rules = "guide g within 5  guide h within 5  part A  part Root -> split x (~1 A snap g, ~1 A)"
  line = each(GuideLine { guide: "h", axis: :x, at: 7 }, GuideLine { guide: "g", axis: :y, at: 7 })
  expect along(:x, grown(rules, [10, 10, 1], Options { guide_lines: [line] })) == "A 0..5, A 5..10"
}

test "a front and a back break a tie between lines the same way" {
  rules = """
    guide g within 5
    part Root -> split z (1 Side, 1 Side facing back)
    part Side -> split x (~1 A snap g, ~1 A)
    part A
    """

  tree = grown(rules, [20, 1, 2], lines_across_x([8, 12]))
  expect along(:x, tree) == "A 0..8, A 8..20, A 8..20, A 0..8"
}

test "a line of a guide that the grammar lacks is refused" {
  expect grown("part Root", [1, 1, 1], lines_across_x([0])) fails :unknown_guide("g")
}

test "a single split is held to max_parts before the lines shorten it" {
  rules = "guide g within 5  part A  part Root -> split x (repeat(1 A, ~29 A snap g))"
  options = lines_across_x([50])
  expect grown(rules, [100, 1, 1], Options { ..options, max_parts: 6 }).children.size == 4
  expect grown(rules, [100, 1, 1], Options { ..options, max_parts: 5 }) fails :too_many_parts(5)
}
