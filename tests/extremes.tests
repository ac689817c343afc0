// Splits whose sizes, reaches and coordinates are as large or as small as they can be.

import boxsplit { Facing, GuideLine, Options, Part, Problem, Start }
import random
import ./helpers { lengths, lines_across, start, trees_of }

const billion = 1_000_000_000
const extremes = [1, 2, 7, 300_000_000, billion - 1, billion, 2 * billion - 1, 2 * billion]

fn extreme_lengths(seed: Int, count: Size) -> List<Int> {
  var rng = random.new(seed)
  List.filled_by(count, _ => extremes[rng.below(extremes.size)])
}

// A Root of this width and depth, in a far corner of the coordinates.
fn far_root(length: Int, facing: Facing = :front, mirrored: Bool = false) -> Start {
  corner = [-billion, billion - 1, billion - length]
  Start { ..start("Root", corner, [length, 1, length]), facing, mirrored }
}

// Returns none if the call fails, which it may only do for having too many parts.
fn small_trees(rules: Str, starts: [Start], guide_lines: [GuideLine] = []) -> List<Part>? {
  trees_of(rules, starts, Options { guide_lines, max_parts: 200 }) catch Problem(problem) {
    expect problem == :too_many_parts(200)
    return none
  }
}

// The pieces add up to the length, or there are none because the minimums need more.
fn is_filled_or_too_short(tree: Part, length: Int, needed: Int) -> Bool {
  :split(choice) = tree.outcome else return needed > length
  lengths(choice.toward.axis, tree).sum() == length
}

test "the largest sizes and coordinates give a full split or a clear failure" (seed: Int) {
  [reach, first, a, b, filler, fixed, last, length] =
    extreme_lengths(seed, 8) else panic("one for each")
  (ideal, minimum) = (max(a, b), min(a, b))
  rules = """
    guide g within {reach}
    part A
    part Root -> split x (
      ~{first} A snap g,
      repeat(~{ideal} min {minimum} A snap g mark g, ~{filler} A),
      {fixed} A snap g, ~{last} A)
    """

  starts = Facing.all.map(facing => far_root(length, facing))
  places = [-billion, 1 - billion, 0, billion]
  trees =
    small_trees(rules, starts, lines_across(:x, places) + lines_across(:z, places)) else return
  for tree in trees {
    expect is_filled_or_too_short(tree, length, needed: 3 + minimum + fixed)
  }
}

test "a mirror with a stretchy middle fills any length that its minimums fit, however large" {
  [reach, first, a, b, filler, middle, length] =
    extreme_lengths(each(0..3000), 7) else panic("one for each")
  (ideal, minimum) = (max(a, b), min(a, b))
  rules = """
    guide g within {reach}
    part A
    part Root -> mirror x (
      ~{first} A snap g mark g, repeat(~{ideal} min {minimum} A snap g, ~{filler} A)
    ) around ~{middle} A mark g
    """

  starts = Facing.all.map(facing => far_root(length, facing, mirrored: true))
  trees = small_trees(rules, starts) else return
  for tree in trees {
    expect is_filled_or_too_short(tree, length, needed: 2 * (2 + minimum) + 1)
  }
}

test "a split with a step fills any length that its minimums fit in whole steps, however large" {
  [a, b, step, length, reach, first] = extreme_lengths(each(0..5000), 6) else panic("one for each")
  (ideal, minimum) = (max(a, b), min(a, b))
  rules = """
    guide g within {reach}
    part A, B
    part Root -> split x (~{first} A, repeat(~{ideal} min {minimum} step {step} B snap g), ~1 A)
    """

  trees = small_trees(rules, [far_root(length)], lines_across(:x, [0])) else return
  expect (trees[0].outcome == :no_fit) == (minimum.ceil_div(step) * step + 2 > length)
  sizes = trees[0].children.filter(part => part.label == "B").map(part => part.bounds.length(:x))
  expect sizes.all(size => size == sizes[0] and size >= minimum and size % step == 0)
}

test "a mirror with a step and a stretchy middle fits just when its minimums do, however large" {
  [a, b, step, c, d, length, first] = extreme_lengths(each(0..5000), 7) else panic("one for each")
  (ideal, minimum) = (max(a, b), min(a, b))
  (middle, middle_minimum) = (max(c, d), min(c, d))
  rules = """
    part A
    part Root -> mirror x (~{first} A, repeat(~{ideal} min {minimum} step {step} A))
      around ~{middle} min {middle_minimum} A
    """

  // Only a mirror that fits can have too many parts.
  is_passed_over =
    small_trees(rules, [far_root(length)]) is some(trees) and trees[0].outcome == :no_fit
  expect is_passed_over == (2 * (1 + minimum.ceil_div(step) * step) + middle_minimum > length)
}
