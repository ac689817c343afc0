import boxsplit { Bounds, Facing, Start }
import ./helpers { along, grown, start, trees_of }

// Returns the bounds of what's at the left end of a front, in a box of 10 by 1 by 20.
fn sign_on(facing: Facing) -> Bounds {
  rules = """
    part Root -> split z (1 Front, ~1 empty)
    part Front -> split x (3 Sign, ~1 empty)
    part Sign
    """

  start = Start { label: "Root", bounds: Bounds([0, 0, 0], [10, 1, 20]), facing }
  trees_of(rules, [start])[0].solids()[0].bounds
}

test "a rule reads from left to right for someone who stands in front of its box" {
  expect sign_on(:front) == Bounds([0, 0, 0], [3, 1, 1])
  expect sign_on(:right) == Bounds([9, 0, 0], [1, 1, 3])
  expect sign_on(:back) == Bounds([7, 0, 19], [3, 1, 1])
  expect sign_on(:left) == Bounds([0, 0, 17], [1, 1, 3])
}

test "a turned piece has its own front and its own width" {
  rules = """
    part Root -> split x (1 Side facing left, 1 Side facing left, 1 Side facing right)
    part Side -> Window if width >= 5 -> Wall
    part Window needs open front
    part Wall
    """

  expect along(:x, grown(rules, [3, 1, 5])) == "Window 0..1, Wall 1..2, Window 2..3"
  expect along(:x, grown(rules, [3, 1, 4])) == "Wall 0..1, Wall 1..2, Wall 2..3"
}

test "turns add up" {
  tree = grown("part Root -> A facing right  part A -> B facing back  part B", [1, 1, 1])
  expect tree.solids()[0].facing == :left
}

test "`open` and `hidden` ask about a turned part's own faces" {
  // A wall is against the side that looks toward -z. This is which of the part's faces that is.
  (facing, covered) = each(
    (Facing.front, "front"),
    (Facing.right, "left"),
    (Facing.back, "back"),
    (Facing.left, "right"),
  )

  (word, face) = (each("open", "hidden"), each("left", "right", "bottom", "top", "front", "back"))
  rules = "part Root -> Yes if {word} {face} -> No  part Yes, No, Wall"
  starts = [
    Start { label: "Root", bounds: Bounds([0, 0, 0], [1, 1, 1]), facing },
    start("Wall", [0, 0, -1], [1, 1, 1]),
  ]

  holds = (word == "hidden") == (face == covered)
  expect trees_of(rules, starts)[0].children[0].label == if holds { "Yes" } else { "No" }
}
