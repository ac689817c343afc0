import boxsplit { Axis, Bounds, Grammar, Options, Part, Start }

pub fn start(label: Str, at: [Int; 3], size: [Int; 3]) -> Start {
  Start { label, bounds: Bounds(at, size) }
}

// Applies the rules to one box at the origin, which has the label Root.
pub fn grown(rules: Str, size: [Int; 3], options: Options = Options {}) -> Part {
  boxsplit.apply(Grammar.parse(rules), [start("Root", [0, 0, 0], size)], options)[0]
}

// Describes a tree's solid parts along one axis, as in "Wall 0..2, Door 2..10".
pub fn along(axis: Axis, tree: Part) -> Text {
  tree.solids()
    .map(part => "{part.label} {part.bounds.span(axis).low}..{part.bounds.span(axis).high}")
    .join(", ")
}
