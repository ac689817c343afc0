import boxsplit { Options, Start }
import ./helpers { along, grown, lines_across, start, trees_of }

// Behind the porch, each of the two Fronts rejects 0 + 0 + 20 + 1 pieces.
fn fronts_beside(others: [Start], options: Options) -> List<Text> {
  rules = """
    part Front
      -> split x (repeat(1 Window)) if height >= 99
      -> split x (repeat(7 Window))
      -> split x (repeat(10 Window))
      -> Window
      -> Wall
    part Window needs open front
    part Wall
    """

  fronts = [0, 30].map(y => start("Front", [0, y, 0], [200, 30, 4]))
  trees = trees_of(rules, fronts + others, options)
  trees[..2].flat_map(tree => tree.solids()).map(part => part.label)
}

fn porch() -> Start { start("Wall", [0, 0, -10], [10, 60, 10]) }

test "max_rejected is shared by all the starts, and may be reached exactly" {
  expect fronts_beside([porch()], Options { max_rejected: 42 }) == ["Wall", "Wall"]
  expect fronts_beside([porch()], Options { max_rejected: 41 }) fails :too_many_rejected(41)
}

test "a split of over max_parts pieces fails before it can be rejected" {
  options = Options { max_parts: 19, max_rejected: 0 }
  expect fronts_beside([porch()], options) fails :too_many_parts(19)
}

test "an alternative that's chosen, has a false condition or doesn't fit counts nothing" {
  expect fronts_beside([], Options { max_rejected: 0 }) == List.filled(40, "Window")
}

test "a call stops at the column that takes it over max_rejected" {
  // The twelfth column would fail in another way.
  rules = """
    part Root -> split x (repeat(1 B), 1 Endless)
    part B -> split y (repeat(1 W)) -> Wall
    part W needs open top
    part Wall
    part Endless -> Endless
    """

  expect grown(rules, [12, 10, 1], Options { max_rejected: 100 }) fails :too_many_rejected(100)
  expect grown(rules, [12, 10, 1], Options { max_rejected: 110 }) fails :too_deep("Endless")
}

test "empty pieces are rejected too, and count even if the box then stays whole" {
  rules = "part Root -> split y (1 Vent, 1 Vent, 1 empty)  part Vent needs open top"
  expect grown(rules, [1, 3, 1], Options { max_rejected: 3 }).outcome == :no_fit
  expect grown(rules, [1, 3, 1], Options { max_rejected: 2 }) fails :too_many_rejected(2)
}

test "rejected pieces are counted after the repeat is fitted to guide lines" {
  rules = """
    guide g within 5
    part Root -> split x (repeat(~30 Vent snap g)) -> Wall
    part Vent needs open left
    part Wall
    """

  // The usual count is 3.
  count = each(2, 4)
  guide_lines = lines_across(:x, List.filled_by(count, i => i * 100 / count))
  enough = Options { guide_lines, max_rejected: count }
  expect along(:x, grown(rules, [100, 1, 1], enough)) == "Wall 0..100"

  too_few = Options { guide_lines, max_rejected: count - 1 }
  expect grown(rules, [100, 1, 1], too_few) fails :too_many_rejected(_)
}
