// How many times a repeat comes, when its cuts snap to guide lines.

import boxsplit { Grammar, GuideLine, Options, Part }
import random
import ./helpers { grown, start }

const rules = """
  guide floors within 10
  part Hall -> split y (repeat(40 Floor mark floors))
  part Tower -> split y (repeat(~30 min 15 Floor snap floors))
  part Floor
  """

fn floors_of(tree: Part) -> List<Int> { tree.children.map(floor => floor.bounds.length(:y)) }

fn tower_floors(height: Int, lines: [Int]) -> List<Int> {
  guide_lines = lines.map(at => GuideLine { guide: "floors", axis: :y, at })
  starts = [start("Tower", [0, 0, 0], [10, height, 1])]
  floors_of(boxsplit.apply(Grammar.parse(rules), starts, Options { guide_lines })[0])
}

test "a tower has the floors of the hall beside it" {
  starts = [start("Hall", [0, 0, 0], [10, 120, 1]), start("Tower", [10, 0, 0], [10, 120, 1])]
  expect floors_of(boxsplit.apply(Grammar.parse(rules), starts)[1]) == [40, 40, 40]
}

test "of two counts that meet the same lines, the one with no stray cut wins" {
  expect tower_floors(108, [36, 72]) == [36, 36, 36]
  expect tower_floors(75, [45]) == [45, 30]
}

test "the usual count wins a tie if every count has a stray cut" {
  expect tower_floors(108, [36]) == [36, 24, 24, 24]
  expect tower_floors(108, []) == [27, 27, 27, 27]
}

test "a count doesn't win just by having no cuts" { expect tower_floors(50, []) == [25, 25] }

test "one more repeat is used if it meets a line that the usual count skips" {
  expect tower_floors(100, [25, 50, 75]) == [25, 25, 25, 25]
  expect tower_floors(70, [28, 49]) == [28, 21, 21]
}

test "but not if it would lose a line, or leave a cut off one" {
  expect tower_floors(120, List.filled_by(25, i => 5 * i)) == [30, 30, 30, 30]
  expect tower_floors(120, [30, 45, 60, 90]) == [30, 30, 30, 30]
  expect tower_floors(74, [30]) == [30, 44]
}

test "nor if the usual count has no free cut" { expect tower_floors(44, [22]) == [44] }

// This says nothing of scores, so it doesn't share the rule's mistakes as the model would.
test "no cut is off a line if a count within one of the usual matches a neighbor's floors" {
  (count, spacing) = (each(2..8), each(15..70))
  usual = tower_floors(count * spacing, []).size
  if (usual - count).abs() <= 1 {
    lines = List.filled_by(count, i => i * spacing)
    expect tower_floors(count * spacing, lines).all(height => height % spacing == 0)
  }
}

test "nor is one of the neighbor's lines skipped, unless the usual count has no cut" {
  (count, spacing) = (each(2..8), each(15..70))
  usual = tower_floors(count * spacing, []).size
  if usual > 1 and (usual - count).abs() <= 1 {
    lines = List.filled_by(count, i => i * spacing)
    expect tower_floors(count * spacing, lines) == List.filled(count, spacing)
  }
}

fn cuts_of(pieces: Str, height: Int, lines: [Int]) -> List<Int> {
  guide_lines = lines.map(at => GuideLine { guide: "floors", axis: :y, at })
  tree = grown("{rules} part Root -> split y ({pieces})", [10, height, 1], Options { guide_lines })
  tree.children[1..].map(floor => floor.bounds.y.low)
}

// The usual count is written out with no `repeat`, to see where its cuts would be.
test "a repeat that's added loses no line that was met, and leaves no cut off a line" {
  floor = "~30 min 15 Floor snap floors"
  var added = 0
  for seed in 0..5000 {
    var rng = random.new(seed)
    height = rng.between(45, 150)
    lines = List.filled_by(rng.between(1, 8), _ => rng.between(1, height - 1))
    usual = cuts_of("{floor}, ".repeat(tower_floors(height, []).size), height, lines)
    if not usual.all(cut => lines.has(cut)) { continue }

    cuts = cuts_of("repeat({floor})", height, lines)
    expect usual.all(cut => cuts.has(cut)) and cuts.all(cut => lines.has(cut))
    if cuts != usual { added += 1 }
  }

  expect added > 100
}

test "a cut doesn't keep another guide's line by being in the same place" {
  pair = """
    guide g within 10  guide h within 10  part A
    part Root -> split y (repeat(~30 A snap g), ~30 A snap h, ~30 A)
    """

  // Three pieces meet h at 60, and four would only meet g there.
  guide_lines = [("g", 25), ("g", 60), ("h", 60), ("h", 75)].map(((guide, at)) => GuideLine {
    guide,
    axis: :y,
    at,
  })

  expect floors_of(grown(pair, [10, 100, 1], Options { guide_lines })) == [25, 35, 40]
}
