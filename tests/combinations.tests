// Mirrors, steps, guide lines and limits, where several of them meet in one split.

import boxsplit { Options, Start }
import ./helpers {
  along, described, grown, lengths, lines_across, root, root_rules, row, start, trees_of,
}

const snapping_mirror = "mirror x (repeat(~30 min 15 A snap g)) around 10 B"

test "a mirror's first half adds a repeat for its own lines, and not for its twins'" {
  expect lengths(:x, row(snapping_mirror, 210, [25, 50, 75], reach: 10))
    == [25, 25, 25, 25, 10, 25, 25, 25, 25]
  expect lengths(:x, row(snapping_mirror, 210, [135, 160, 185], reach: 10))
    == [33, 34, 33, 10, 33, 34, 33]
}

test "a repeat that's added to a mirror counts toward max_parts in both halves" {
  rules = root_rules(snapping_mirror, reach: 10)
  guide_lines = lines_across(:x, [25, 50, 75])
  expect grown(rules, [210, 30, 4], Options { guide_lines, max_parts: 10 }).children.size == 9

  too_few = Options { guide_lines, max_parts: 9 }
  expect grown(rules, [210, 30, 4], too_few) fails :too_many_parts(9)
}

test "a mirrored part adds a repeat from its own left" {
  rules = root_rules("split x (repeat(~30 min 15 A snap g))", reach: 10)
  options = Options { guide_lines: lines_across(:x, [21, 42]) }
  expect along(:x, trees_of(rules, [root([70, 30, 4], mirrored: true)], options)[0])
    == "A* 42..70, A* 21..42, A* 0..21"
}

test "a repeat that's added for a line changes the stepped sizes" {
  pairs = "split x (repeat(~24 step 4 A, ~6 B snap g))"
  expect lengths(:x, row(pairs, 100, [25, 75], reach: 10)) == [24, 1, 24, 26, 24, 1]
  expect lengths(:x, row(pairs, 100, [25, 50, 75], reach: 10)) == [20, 5, 20, 5, 20, 5, 20, 5]
}

test "a repeat that's added counts toward max_rejected" {
  rules = """
    guide g within 10
    part Root -> split x (repeat(~30 min 15 Vent snap g)) -> Wall
    part Vent needs open left
    part Wall
    """

  guide_lines = lines_across(:x, [25, 50, 75])
  enough = Options { guide_lines, max_rejected: 4 }
  expect along(:x, grown(rules, [100, 30, 4], enough)) == "Wall 0..100"

  too_few = Options { guide_lines, max_rejected: 3 }
  expect grown(rules, [100, 30, 4], too_few) fails :too_many_rejected(3)
}

const stepped_mirror = """
  guide g within 10
  part Root -> mirror x (~1 Filler, ~10 step 8 Bay) around ~20 Door mark g
  part Upper -> split x (~1 A snap g, ~1 A snap g, ~1 A)
  part Filler, Bay, Door, A
  """

test "a middle that gave way to steps marks its ends where they came to be" {
  trees = trees_of(stepped_mirror, [root([30, 30, 4]), start("Upper", [0, 30, 0], [30, 30, 4])])
  expect trees.map(tree => lengths(:x, tree)) == [[1, 8, 12, 8, 1], [9, 12, 9]]
}

test "a turned mirror with steps runs along its own x" {
  pieces = trees_of(stepped_mirror, [Start { ..root([4, 30, 31]), facing: :left }])[0].children
  expect described(:z, pieces) == "Filler 30..31, Bay 22..30, Door 9..22, Bay* 1..9, Filler* 0..1"
  expect pieces.all(piece => piece.facing == :left)
}
