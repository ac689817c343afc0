// The ways to apply rules and to read trees that the tests share.

import boxsplit { Axis, Bounds, Grammar, GuideLine, Options, Part, Start }

pub fn start(label: Str, at: [Int; 3], size: [Int; 3]) -> Start {
  Start { label, bounds: Bounds(at, size) }
}

// A start at the origin, which has the label Root.
pub fn root(size: [Int; 3], mirrored: Bool = false) -> Start {
  Start { ..start("Root", [0, 0, 0], size), mirrored }
}

pub fn lines_across(axis: Axis, places: [Int], guide: Str = "g") -> List<GuideLine> {
  places.map(at => GuideLine { guide, axis, at })
}

pub fn trees_of(rules: Str, starts: [Start], options: Options = Options {}) -> List<Part> {
  boxsplit.apply(Grammar.parse(rules), starts, options)
}

// Applies the rules to just a Root of this size.
pub fn grown(rules: Str, size: [Int; 3], options: Options = Options {}) -> Part {
  trees_of(rules, [root(size)], options)[0]
}

// Returns rules that give Root these alternatives, with a guide g and some finished parts to use.
pub fn root_rules(alternatives: Str, reach: Int = 5) -> Text {
  "guide g within {reach}  part A, B, C, Bay, Door, Filler  part Root -> {alternatives}"
}

// Applies those rules to a Root of this width, with lines of g across x at these places.
pub fn row(alternatives: Str, width: Int, lines: [Int] = [], reach: Int = 5) -> Part {
  options = Options { guide_lines: lines_across(:x, lines) }
  grown(root_rules(alternatives, reach), [width, 30, 4], options)
}

// Returns how long each of a part's pieces is.
pub fn lengths(axis: Axis, part: Part) -> List<Int> {
  part.children.map(child => child.bounds.length(axis))
}

// Returns the coordinates where a part's pieces meet, if they run from low to high.
pub fn cuts(axis: Axis, part: Part) -> List<Int> {
  part.children[1..].map(child => child.bounds.span(axis).low)
}

// Describes a tree's solid parts along one axis, as in "Wall 0..2, Door 2..10".
pub fn along(axis: Axis, tree: Part) -> Text { described(axis, tree.solids()) }

// A mirrored part has a star, as in "Door* 2..10".
pub fn described(axis: Axis, parts: [Part]) -> Text {
  parts
    .map(part => {
      span = part.bounds.span(axis)
      "{part.label}{if part.mirrored { "*" } else { "" }} {span.low}..{span.high}"
    })
    .join(", ")
}
