import boxsplit { Axis, Bounds, Grammar, Options, Part, Start }

pub fn start(label: Str, at: [Int; 3], size: [Int; 3]) -> Start {
  Start { label, bounds: Bounds(at, size) }
}

// Applies the rules to one box at the origin, which has the label Root.
pub fn grown(rules: Str, size: [Int; 3], options: Options = Options {}) -> Part {
  boxsplit.apply(Grammar.parse(rules), [start("Root", [0, 0, 0], size)], options)[0]
}

// Describes a tree's solid parts along one axis, as in "Wall 0..2, Door 2..10".
pub fn along(axis: Axis, tree: Part) -> Text { described(axis, tree.solids()) }

// A mirrored part has a star, as in "Door* 2..10".
pub fn described(axis: Axis, parts: [Part]) -> Text {
  parts
    .map(part => {
      span = part.bounds.span(axis)
      "{part.label}{if part.mirrored { "*" } else { "" }} {span.low}..{span.high}"
    })
    .join(", ")
}
