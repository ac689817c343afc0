import boxsplit { Bounds, Facing, Grammar, GuideLine, Options, Start }
import random

const billion = 1_000_000_000
const lengths = [1, 2, 7, 300_000_000, billion - 1, billion, 2 * billion - 1, 2 * billion]

test "the largest sizes and coordinates give a full split or a clear failure" (seed: Int) {
  var rng = random.new(seed)
  n = List.filled_by(8, _ => lengths[rng.below(lengths.size)])
  grammar = Grammar.parse("""
    guide g within {n[0]}
    part A
    part Root -> split x (
      ~{n[1]} A snap g,
      repeat(~{max(n[2], n[3])} min {min(n[2], n[3])} A snap g mark g, ~{n[4]} A),
      {n[5]} A snap g, ~{n[6]} A)
    """)

  bounds = Bounds([-billion, billion - 1, billion - n[7]], [n[7], 1, n[7]])
  starts = Facing.all.map(facing => Start { label: "Root", bounds, facing })
  guide_lines = [-billion, 1 - billion, 0, billion].flat_map(at => [
    GuideLine { guide: "g", axis: :x, at },
    GuideLine { guide: "g", axis: :z, at },
  ])

  trees = boxsplit.apply(grammar, starts, Options { guide_lines, max_parts: 200 }) catch problem {
    expect problem == :too_many_parts(200)
    return
  }

  for tree in trees {
    match tree.outcome {
      :split(choice) =>
        expect tree.children.sum(part => part.bounds.length(choice.toward.axis)) == n[7]
      else => expect 3 + min(n[2], n[3]) + n[5] > n[7]
    }
  }
}

test "a mirror with a stretchy middle fills any length that its minimums fit, however large" {
  var rng = random.new(each(0..3000))
  n = List.filled_by(7, _ => lengths[rng.below(lengths.size)])
  grammar = Grammar.parse("""
    guide g within {n[0]}
    part A
    part Root -> mirror x (
      ~{n[1]} A snap g mark g, repeat(~{max(n[2], n[3])} min {min(n[2], n[3])} A snap g, ~{n[4]} A)
    ) around ~{n[5]} A mark g
    """)

  bounds = Bounds([-billion, billion - 1, billion - n[6]], [n[6], 1, n[6]])
  starts = Facing.all.map(facing => Start { label: "Root", bounds, facing, mirrored: true })
  trees = boxsplit.apply(grammar, starts, Options { max_parts: 200 }) catch problem {
    expect problem == :too_many_parts(200)
    return
  }

  for tree in trees {
    match tree.outcome {
      :split(choice) =>
        expect tree.children.sum(part => part.bounds.length(choice.toward.axis)) == n[6]
      else => expect 2 * (2 + min(n[2], n[3])) + 1 > n[6]
    }
  }
}

test "a split with a step fills any length that its minimums fit in whole steps, however large" {
  var rng = random.new(each(0..5000))
  n = List.filled_by(6, _ => lengths[rng.below(lengths.size)])
  (minimum, step, length) = (min(n[0], n[1]), n[2], n[3])
  grammar = Grammar.parse("""
    guide g within {n[4]}
    part A, B
    part Root -> split x (~{n[5]} A, repeat(~{max(n[0], n[1])} min {minimum} step {step} B snap g), ~1 A)
    """)

  starts = [Start { label: "Root", bounds: Bounds([-billion, 0, 0], [length, 1, 1]) }]
  guide_lines = [GuideLine { guide: "g", axis: :x, at: 0 }]
  trees = boxsplit.apply(grammar, starts, Options { guide_lines, max_parts: 200 }) catch problem {
    expect problem == :too_many_parts(200)
    return
  }

  expect (trees[0].outcome == :no_fit) == (minimum.ceil_div(step) * step + 2 > length)
  sizes = trees[0].children.filter(part => part.label == "B").map(part => part.bounds.length(:x))
  expect sizes.all(size => size == sizes[0] and size >= minimum and size % step == 0)
}

test "so does a mirror with a step and a stretchy middle" {
  var rng = random.new(each(0..5000))
  n = List.filled_by(7, _ => lengths[rng.below(lengths.size)])
  (minimum, step, least_middle, length) = (min(n[0], n[1]), n[2], min(n[3], n[4]), n[5])
  grammar = Grammar.parse("""
    part A
    part Root -> mirror x (~{n[6]} A, repeat(~{max(n[0], n[1])} min {minimum} step {step} A))
      around ~{max(n[3], n[4])} min {least_middle} A
    """)

  fits = 2 * (1 + minimum.ceil_div(step) * step) + least_middle <= length
  starts = [Start { label: "Root", bounds: Bounds([-billion, 0, 0], [length, 1, 1]) }]
  trees = boxsplit.apply(grammar, starts, Options { max_parts: 200 }) catch problem {
    expect fits and problem == :too_many_parts(200)
    return
  }

  expect (trees[0].outcome != :no_fit) == fits
}
