import boxsplit { Part }
import ./helpers { along, root, start, trees_of }

fn leaf_split_in(axis: Str) -> Part {
  rules = "part Root -> split {axis} (1 Hinge, ~1 Panel, 2 Grip)  part Hinge, Panel, Grip"
  trees_of(rules, [root([20, 30, 4], mirrored: true)])[0]
}

test "a mirrored start splits x from the other end, and y and z as usual" {
  expect along(:x, leaf_split_in("x")) == "Hinge* 19..20, Panel* 2..19, Grip* 0..2"
  expect along(:y, leaf_split_in("y")) == "Hinge* 0..1, Panel* 1..28, Grip* 28..30"
  expect along(:z, leaf_split_in("z")) == "Hinge* 0..1, Panel* 1..2, Grip* 2..4"
}

test "a mirrored part's conditions swap left and right, and no other faces" {
  (wall_at, covered) =
    each(([1, 0, 0], "left"), ([-1, 0, 0], "right"), ([0, 1, 0], "top"), ([0, 0, -1], "front"))

  (word, face) = (each("open", "hidden"), each("left", "right", "bottom", "top", "front", "back"))
  rules = "part Root -> Yes if {word} {face} -> No  part Yes, No, Wall"
  trees = trees_of(rules, [root([1, 1, 1], mirrored: true), start("Wall", wall_at, [1, 1, 1])])
  holds = (word == "hidden") == (face == covered)
  expect trees[0].children[0].label == if holds { "Yes" } else { "No" }
}

test "a mirrored start needs its own left open, and is refused in its rule's words" {
  rules = "part Root needs open left  part Wall"
  mirrored = root([1, 1, 1], mirrored: true)
  expect trees_of(rules, [mirrored, start("Wall", [-1, 0, 0], [1, 1, 1])])[0].mirrored

  blocked = [mirrored, start("Wall", [1, 0, 0], [1, 1, 1])]
  expect trees_of(rules, blocked) fails :hidden_start(0, :left)
}

test "a mirrored part's pieces turn the other way" {
  (written, seen) = each(("left", "right"), ("right", "left"), ("front", "front"), ("back", "back"))
  trees = trees_of("part Root -> A facing {written}  part A", [root([1, 1, 1], mirrored: true)])
  expect trees[0].children[0].facing.name == seen
}

test "a mirrored part that's given another label marks its own right end" {
  rules = "guide g within 9  part Root -> A mark g  part Row -> split x (~1 A snap g, ~1 A)  part A"
  trees = trees_of(rules, [root([4, 1, 1], mirrored: true), start("Row", [-3, 1, 0], [12, 1, 1])])
  expect along(:x, trees[1]) == "A -3..0, A 0..9"
}
