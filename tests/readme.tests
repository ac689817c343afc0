import boxsplit { Options }
import ./helpers { along, start, trees_of }

test "README.md's first program has a wall in place of the window behind the porch" {
  rules = """
    part Front -> split x (2 Wall, repeat(~20 min 16 Bay), 2 Wall)
    part Bay detail 1
      -> split x (~1 Wall, 10 Window, ~1 Wall)
      -> Wall
    part Window needs open front
    part Wall
    """

  starts = [start("Front", [0, 0, 0], [48, 30, 4]), start("Wall", [30, 0, -10], [18, 30, 10])]
  expect along(:x, trees_of(rules, starts, Options { detail: 1 })[0])
    == "Wall 0..2, Wall 2..8, Window 8..18, Wall 18..24, Wall 24..46, Wall 46..48"
}
