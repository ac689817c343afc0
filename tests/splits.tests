import boxsplit { Bounds, Choice, Options }
import ./helpers { along, grown, start, trees_of }

const door = """
  part Root
    -> split x (~1 Wall, 10 Door, ~1 Wall)
    -> split x (~6 min 6 Door)
  part Door -> split y (20 Leaf, ~1 Wall)
  part Wall, Leaf
  """

test "pieces are split in turn, by their own rules" {
  tree = grown(door, [30, 25, 2])
  expect tree.children.map(part => part.label) == ["Wall", "Door", "Wall"]
  expect along(:x, tree) == "Wall 0..10, Leaf 10..20, Wall 10..20, Wall 20..30"
  expect tree.children[1].children[0].bounds == Bounds([10, 0, 0], [10, 20, 2])
  expect tree.children[0].outcome == :finished
}

test "the first alternative that fits is chosen" {
  expect grown(door, [12, 25, 2]).outcome == :split(Choice { alternative: 0, toward: :right })
  expect grown(door, [each(11, 6), 25, 2]).outcome
    == :split(Choice { alternative: 1, toward: :right })
}

test "a box that no alternative fits stays whole, and says so" {
  tree = grown(door, [5, 25, 2])
  expect tree.outcome == :no_fit and along(:x, tree) == "Root 0..5"
}

test "an empty piece is in the tree, but isn't solid" {
  tree = grown("part Root -> split z (2 empty, ~1 Glass) part Glass", [1, 1, 5])
  expect tree.children.map(part => part.is_empty()) == [true, false]
  expect along(:z, tree) == "Glass 2..5"
}

test "a rule can use itself until it no longer fits" {
  halves = "part Root -> split x (~2 min 2 Root, ~2 min 2 Root)"
  expect along(:x, grown(halves, [9, 1, 1])) == "Root 0..3, Root 3..5, Root 5..7, Root 7..9"
}

test "a tree can be 1,000 levels deep, and a rule that never stops is reported" {
  peel = "part Root -> split x (1 Slat, ~1 Root) part Slat"
  expect grown(peel, [1000, 1, 1]).solids().size == 1000
  expect grown(peel, [1001, 1, 1]) fails :too_deep("Slat")
  expect grown("part Root -> Root", [1, 1, 1]) fails :too_deep("Root")
}

test "max_parts counts every part of the tree" {
  expect grown(door, [30, 25, 2], Options { max_parts: 6 }).solids().size == 4
  expect grown(door, [30, 25, 2], Options { max_parts: 5 }) fails :too_many_parts(5)
}

test "max_parts is shared by all the starts, and counts each of them" {
  starts = List.filled_by(2, i => start("Root", [40 * i, 0, 0], [30, 25, 2]))
  expect trees_of(door, starts, Options { max_parts: 12 }).size == 2
  expect trees_of(door, starts, Options { max_parts: 11 }) fails :too_many_parts(11)
}

test "an alternative that's passed over only counts if it's more than max_parts by itself" {
  rules = "part Root -> split x (repeat(1 Vent)) -> Wall  part Vent needs open left  part Wall"
  expect along(:x, grown(rules, [5, 1, 1], Options { max_parts: 5 })) == "Wall 0..5"
  expect grown(rules, [6, 1, 1], Options { max_parts: 5 }) fails :too_many_parts(5)
}

test "each start gets a tree, and needs a label that the grammar has" {
  starts = [start("Wall", [-9, 0, 0], [1, 1, 1]), start("Root", [-5, 0, 0], [6, 1, 1])]
  expect trees_of(door, starts).map(tree => along(:x, tree)) == ["Wall -9..-8", "Door -5..1"]
  expect trees_of(door, []).is_empty()
  expect trees_of(door, [start("Roof", [0, 0, 0], [1, 1, 1])]) fails :unknown_label("Roof")
}

test "rules whose lines end in a lone CR are applied past their first comment" {
  rules = "part Wall\rpart Front # a comment\r-> split x (~1 Wall, ~1 Wall)"
  front = trees_of(rules, [start("Front", [0, 0, 0], [10, 30, 4])])[0]
  expect along(:x, front) == "Wall 0..5, Wall 5..10"
}
