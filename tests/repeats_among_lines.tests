// How many times a repeat comes, when its cuts snap to guide lines.

import boxsplit { Options }
import random
import ./helpers { cuts, grown, lengths, lines_across, root_rules, row, start, trees_of }

test "a repeat comes once more or less if that suits the lines" {
  expect cuts(:x, row("split x (repeat(~30 A snap g))", 100, [])) == [33, 67]
  expect cuts(:x, row("split x (repeat(~30 A snap g))", 100, [25, 50, 75])) == [25, 50, 75]
  expect cuts(:x, row("split x (repeat(~30 A snap g))", 100, [50])) == [50]
  expect cuts(:x, row("split x (repeat(~30 min 26 A snap g))", 100, [25, 75])) == [33, 67]
}

test "a repeat count doesn't change just to get away from a line" {
  expect cuts(:x, row("split x (repeat(~30 min 28 A snap g))", 60, [26])) == [30]
}

test "a fine grid of lines doesn't change a repeat count" {
  expect cuts(:x, row("split x (repeat(~30 A snap g), 2 A)", 96, List.filled_by(20, i => 5 * i)))
    == [30, 65, 94]
}

const floor_rules = """
  guide floors within 10
  part Hall -> split y (repeat(40 Floor mark floors))
  part Tower -> split y (repeat(~30 min 15 Floor snap floors))
  part Floor
  """

fn tower_floors(height: Int, lines: [Int]) -> List<Int> {
  options = Options { guide_lines: lines_across(:y, lines, "floors") }
  lengths(:y, trees_of(floor_rules, [start("Tower", [0, 0, 0], [10, height, 1])], options)[0])
}

test "a tower has the floors of the hall beside it" {
  starts = [start("Hall", [0, 0, 0], [10, 120, 1]), start("Tower", [10, 0, 0], [10, 120, 1])]
  expect lengths(:y, trees_of(floor_rules, starts)[1]) == [40, 40, 40]
}

test "of two counts that meet the same lines, the one with no stray cut wins" {
  expect tower_floors(108, [36, 72]) == [36, 36, 36]
  expect tower_floors(75, [45]) == [45, 30]
}

test "the usual count wins a tie if every count has a stray cut" {
  expect tower_floors(108, [36]) == [36, 24, 24, 24]
  expect tower_floors(108, []) == [27, 27, 27, 27]
}

test "a count doesn't win just by having no cuts" { expect tower_floors(50, []) == [25, 25] }

test "one more repeat is used if it meets a line that the usual count skips" {
  expect tower_floors(100, [25, 50, 75]) == [25, 25, 25, 25]
  expect tower_floors(70, [28, 49]) == [28, 21, 21]
}

test "no repeat is added if that would lose a line, or leave a cut off one" {
  expect tower_floors(120, List.filled_by(25, i => 5 * i)) == [30, 30, 30, 30]
  expect tower_floors(120, [30, 45, 60, 90]) == [30, 30, 30, 30]
  expect tower_floors(74, [30]) == [30, 44]
}

test "no repeat is added if the usual count has no free cut" {
  expect tower_floors(44, [22]) == [44]
}

// This says nothing of scores, so it doesn't share the rule's mistakes as the model would.
test "no cut is off a line if a count within one of the usual matches a neighbor's floors" {
  (count, spacing) = (each(2..8), each(15..70))
  usual = tower_floors(count * spacing, []).size
  if (usual - count).abs() <= 1 {
    lines = List.filled_by(count, i => i * spacing)
    expect tower_floors(count * spacing, lines).all(height => height % spacing == 0)
  }
}

test "no line of a neighbor within one of the usual count is skipped, if that count has a cut" {
  (count, spacing) = (each(2..8), each(15..70))
  usual = tower_floors(count * spacing, []).size
  if usual > 1 and (usual - count).abs() <= 1 {
    lines = List.filled_by(count, i => i * spacing)
    expect tower_floors(count * spacing, lines) == List.filled(count, spacing)
  }
}

// The usual count is written out with no `repeat`, to see where its cuts would be.
test "a repeat that's added loses no line that was met, and leaves no cut off a line" {
  piece = "~30 min 15 A snap g"
  var added = 0
  for seed in 0..5000 {
    var rng = random.new(seed)
    width = rng.between(45, 150)
    lines = List.filled_by(rng.between(1, 8), _ => rng.between(1, width - 1))
    repeated = "split x (repeat({piece}))"
    written_out = "split x ({"{piece}, ".repeat(row(repeated, width).children.size)})"
    usual = cuts(:x, row(written_out, width, lines, reach: 10))
    if not usual.all(cut => lines.has(cut)) { continue }

    chosen = cuts(:x, row(repeated, width, lines, reach: 10))
    expect usual.all(cut => chosen.has(cut)) and chosen.all(cut => lines.has(cut))
    if chosen != usual { added += 1 }
  }

  expect added > 100
}

test "a cut doesn't keep another guide's line by being in the same place" {
  pair = """
    guide g within 10  guide h within 10  part A
    part Root -> split y (repeat(~30 A snap g), ~30 A snap h, ~30 A)
    """

  // Three pieces meet h at 60, and four would only meet g there.
  guide_lines = lines_across(:y, [25, 60], "g") + lines_across(:y, [60, 75], "h")
  expect lengths(:y, grown(pair, [10, 100, 1], Options { guide_lines })) == [25, 35, 40]
}

test "a single split is held to max_parts before the lines shorten it" {
  rules = root_rules("split x (repeat(1 A, ~29 A snap g))")
  options = Options { guide_lines: lines_across(:x, [50]) }
  expect grown(rules, [100, 1, 1], Options { ..options, max_parts: 6 }).children.size == 4
  expect grown(rules, [100, 1, 1], Options { ..options, max_parts: 5 }) fails :too_many_parts(5)
}
