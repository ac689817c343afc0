// Runs inputs that are large enough for anything quadratic to show, and prints how long each took.

import boxsplit { Bounds, Grammar, Part, Start }

const rules = """
  guide g within 2
  part Row -> split x (repeat(~3 Block snap g mark g))
  part Block -> Window -> Wall
  part Window needs open front
  part Wall
  part Peel -> split x (1 Wall, ~1 Peel)
  """

fn timed(name: Str, starts: [Start]) -> List<Part> {
  began = Clock.monotonic()
  trees = boxsplit.apply(Grammar.parse(rules), starts)
  Console.print("{name}: {Clock.monotonic() - began}")
  trees
}

fn windows_in(trees: [Part]) -> Int {
  trees.sum(tree => tree.solids().count(part => part.label == "Window"))
}

fn main() {
  towers = List.filled_by(100_000, i => {
    Start { label: "Block", bounds: Bounds([i % 400, 0, i / 400], [1, 1000, 1]) }
  })

  if windows_in(timed("100,000 starts that touch", towers)) != 400 {
    panic("only the front row should have windows")
  }

  rows = timed("two rows of 300,000 pieces, lined up", [
    Start { label: "Row", bounds: Bounds([0, 0, 0], [900_000, 1, 1]) },
    Start { label: "Row", bounds: Bounds([0, 1, 0], [900_001, 1, 1]) },
  ])

  if rows[1].children.any(block => block.bounds.x.low % 3 != 0) { panic("a cut missed its line") }

  // The proofs leave out the stack, so this goes as deep as a tree can.
  deep = timed("a tree of 1,000 levels", [
    Start { label: "Peel", bounds: Bounds([0, 0, 0], [1000, 1, 1]) },
  ])
  if deep[0].solids().size != 1000 { panic("a level is missing") }
}
