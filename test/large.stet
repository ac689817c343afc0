// Runs inputs that are large enough for anything quadratic to show, and prints how long each took.
// Each should take about a second at most.

import boxsplit { Bounds, Grammar, Part, Start }

const rules = """
  guide g within 2
  part Row -> split x (repeat(~3 Block snap g mark g))
  part Wings -> mirror x (repeat(~3 Block snap g mark g)) around ~3 Wall mark g
  part Bricks -> split x (repeat(~5 step 2 Wall, ~2 Wall snap g mark g))
  part Infill -> split x (repeat(~3 Wall snap g), ~5 Wall)
  part Block -> Window -> Wall
  part Window needs open front
  part Wall
  part Peel -> split x (1 Wall, ~1 Peel)
  """

const time_limit = 15s

fn timed(name: Str, starts: [Start]) -> List<Part> {
  began = Clock.monotonic()
  trees = boxsplit.apply(Grammar.parse(rules), starts)
  took = Clock.monotonic() - began
  Console.print("{name}: {took}")
  if took > time_limit { panic("that's over {time_limit}") }
  trees
}

fn windows_in(trees: [Part]) -> Int {
  trees.sum(tree => tree.solids().count(part => part.label == "Window"))
}

fn main() {
  towers = List.filled_by(100_000, i => {
    Start { label: "Block", bounds: Bounds([i % 400, 0, i / 400], [1, 1000, 1]) }
  })

  if windows_in(timed("100,000 starts that touch", towers)) != 400 {
    panic("only the front row should have windows")
  }

  rows = timed("two rows of 300,000 pieces, lined up", [
    Start { label: "Row", bounds: Bounds([0, 0, 0], [900_000, 1, 1]) },
    Start { label: "Row", bounds: Bounds([0, 1, 0], [900_001, 1, 1]) },
  ])

  if rows[1].children.any(block => block.bounds.x.low % 3 != 0) { panic("a cut missed its line") }

  infill = timed("a row of 300,000 pieces, whose usual count skips a line", [
    Start { label: "Row", bounds: Bounds([0, 0, 0], [900_000, 1, 1]) },
    Start { label: "Infill", bounds: Bounds([0, 1, 0], [900_000, 1, 1]) },
  ])

  if infill[1].children.size != 300_000 { panic("a line was skipped") }

  wings = timed("a mirror of 600,001 pieces", [
    Start { label: "Wings", bounds: Bounds([0, 0, 0], [1_800_004, 1, 1]) },
  ])

  if wings[0].children.count(block => block.mirrored) != 300_000 { panic("a twin is missing") }

  bricks = timed("two rows of 300,000 pieces, half of them in steps", [
    Start { label: "Bricks", bounds: Bounds([0, 0, 0], [1_050_000, 1, 1]) },
    Start { label: "Bricks", bounds: Bounds([0, 1, 0], [1_050_001, 1, 1]) },
  ])

  if bricks[1].children.chunks(2).any(pair => pair[0].bounds.length(:x) != 4) {
    panic("each brick should be two steps")
  }

  // Every other block of the row has a porch in front of it.
  porches = List.filled_by(200_000, i => {
    Start { label: "Wall", bounds: Bounds([6 * i, 0, -1], [3, 1, 1]) }
  })

  terrace = Start { label: "Row", bounds: Bounds([0, 0, 0], [1_200_000, 1, 1]) }
  if windows_in(timed("a row that 200,000 starts touch", [terrace] + porches)) != 200_000 {
    panic("only the blocks without a porch should have windows")
  }

  planks = List.filled_by(100_000, i => {
    at = [i * 618_033 % 1_000_000, 2 * (i % 300), 2 * (i / 300)]
    Start { label: "Block", bounds: Bounds(at, [1_000_000, 1, 1]) }
  })

  if windows_in(timed("100,000 long starts with staggered ends", planks)) != 100_000 {
    panic("no plank touches another")
  }

  // The proofs leave out the stack, so this goes as deep as a tree can.
  deep = timed("a tree of 1,000 levels", [
    Start { label: "Peel", bounds: Bounds([0, 0, 0], [1000, 1, 1]) },
  ])
  if deep[0].solids().size != 1000 { panic("a level is missing") }
}
