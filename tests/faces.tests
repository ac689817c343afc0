import ./helpers { along, grown, start, trees_of }

const terrace = """
  part Root -> split x (repeat(10 Bay))
  part Bay -> Window -> Wall
  part Window needs open front
  part Wall
  """

// Describes a front of three bays, with another box of this size somewhere near it.
fn front_beside(at: [Int; 3], size: [Int; 3]) -> Text {
  starts = [start("Root", [0, 0, 0], [30, 10, 5]), start("Wall", at, size)]
  tree = trees_of(terrace, starts)[0]
  tree.solids().map(part => part.label).join(" ")
}

test "a window gives way to wall where another start is against it" {
  expect front_beside([10, 0, -5], [10, 10, 5]) == "Window Wall Window"
}

test "covering one unit of a face hides it" {
  expect front_beside([19, 9, -1], [2, 5, 1]) == "Window Wall Wall"
}

test "a box that's a unit away, above or behind hides no front" {
  expect front_beside(each([0, 0, -6], [0, 10, -5], [0, 0, 5]), [30, 10, 5])
    == "Window Window Window"
}

test "a start that overlaps another hides the faces that it reaches past" {
  expect front_beside([0, 0, -1], [10, 10, 3]) == "Wall Window Window"
  expect front_beside([0, 0, 0], [10, 10, 3]) == "Window Window Window"
}

test "a start that's called `empty` hides a face as any start does" {
  starts = [start("Bay", [0, 0, 0], [1, 1, 1]), start("empty", [0, 0, -1], [1, 1, 1])]
  trees = trees_of(terrace, starts)
  expect trees.map(tree => along(:z, tree)) == ["Wall 0..1", ""]
}

test "another piece of the same start can hide a face" {
  rules = """
    part Root -> split z (1 Layer, 1 Layer)
    part Layer -> Window -> Wall
    part Window needs open front
    part Wall
    """

  expect along(:z, grown(rules, [1, 1, 2])) == "Window 0..1, Wall 1..2"
}

test "an empty piece leaves the face behind it open" {
  rules = """
    part Root
      -> split z (2 Wall, ~1 Window)
      -> split z (2 empty, ~1 Window)
    part Window needs open front and open top
    part Wall
    """

  expect along(:z, grown(rules, [1, 1, 5])) == "Window 2..5"
}

test "a box stays whole if every alternative would hide a face that's needed" {
  tree = grown("part Root -> split y (1 Vent, 1 Vent) part Vent needs open top", [1, 2, 1])
  expect tree.outcome == :no_fit
}

test "a start can't be given a label whose face is hidden" {
  starts = [start("Wall", [0, 0, 0], [1, 1, 1]), start("Window", [0, 0, 1], [1, 1, 1])]
  expect trees_of(terrace, starts) fails :hidden_start(1, :front)
}

test "an alternative can ask whether a face is open or hidden" {
  rules = """
    part Root -> split x (repeat(1 Post))
    part Post
      -> Middle if hidden left and hidden right
      -> First if open left
      -> Last
    part First, Middle, Last
    """

  expect along(:x, grown(rules, [3, 1, 1])) == "First 0..1, Middle 1..2, Last 2..3"
}

test "an alternative can ask for a minimum size on any axis" {
  rules = "part Root -> Big if width >= 2 and height >= 3 and depth >= 4 -> Small  part Big, Small"
  expect grown(rules, [2, 3, 4]).children[0].label == "Big"
  expect grown(rules, each([1, 3, 4], [2, 2, 4], [2, 3, 3])).children[0].label == "Small"
}
