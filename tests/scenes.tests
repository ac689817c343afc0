// Random grammars and boxes, kept as data, so that a check needn't trust the package's parser or
// its geometry.

import boxsplit { Axis, Bounds, Face, Facing, Grammar, GuideLine, Options, Part, Span, Start }
import random { Rng }

// Label n only uses higher ones, so every grammar ends. The number after the last is `empty`.
pub const label_count = 6

const guide_names: List<Text> = ["g", "h"]

pub data Piece {
  label: Int,
  minimum: Int,
  ideal: Int,
  stretches: Bool,
  step: Int? = none,
  facing: Facing,
  snap: Text?,
  mark: Text?,
}

pub type Condition = at_least(Axis, Int) | open(Face) | hidden(Face)

pub data Alternative {
  axis: Axis,
  before: List<Piece>,
  repeated: List<Piece>,
  after: List<Piece>,
  conditions: List<Condition>,
  is_mirror: Bool = false,
  middle: Piece? = none,
}

pub data Rule { needs: List<Face>, detail: Int, alternatives: List<Alternative> }

pub data Scene {
  rules: List<Rule>,
  reaches: Map<Text, Int>,
  starts: List<Start>,
  lines: List<GuideLine>,
}

fn pick<T: Copy>(edit rng: Rng, choices: [T]) -> T { choices[rng.below(choices.size)] }

pub fn name_of(label: Int) -> Text {
  if label == label_count { "empty" } else { "L{label}" }
}

fn random_pieces(edit rng: Rng, parent: Int, count: Int) -> List<Piece> {
  List.filled_by(count, _ => {
    (minimum, stretches) = (pick(edit rng, [1, 1, 1, 2, 3]), rng.chance(0.7))
    Piece {
      label: if rng.chance(0.5) { parent + 1 } else { rng.between(parent + 1, label_count) },
      minimum,
      ideal: if stretches { minimum + rng.below(4) } else { minimum },
      stretches,
      facing: pick(edit rng, Facing.all),
      snap: if rng.chance(0.5) { some(pick(edit rng, guide_names)) } else { none },
      mark: if rng.chance(0.5) { some(pick(edit rng, guide_names)) } else { none },
    }
  })
}

fn random_condition(edit rng: Rng) -> Condition {
  match rng.below(3) {
    0 => :at_least(pick(edit rng, Axis.all), rng.between(2, 4))
    1 => :open(pick(edit rng, Face.all))
    else => :hidden(pick(edit rng, Face.all))
  }
}

fn as_mirror(edit rng: Rng, parent: Int, half: Alternative) -> Alternative {
  piece = Piece { ..random_pieces(edit rng, parent, 1)[0], snap: none }
  middle = if rng.chance(0.7) { some(piece) } else { none }
  Alternative { ..half, axis: :x, is_mirror: true, middle }
}

fn random_rule(edit rng: Rng, label: Int) -> Rule {
  alternatives = List.filled_by(if label < label_count - 1 { rng.between(3, 6) } else { 0 }, _ => {
    repeated = random_pieces(edit rng, label, rng.below(3))
    alternative = Alternative {
      axis: pick(edit rng, Axis.all),
      before: random_pieces(
        edit rng,
        label,
        rng.between(if repeated.is_empty() { 1 } else { 0 }, 2),
      ),
      repeated,
      after: random_pieces(edit rng, label, rng.below(2)),
      conditions: List.filled_by(pick(edit rng, [0, 0, 1, 1, 2]), _ => random_condition(edit rng)),
    }

    if rng.chance(0.3) { as_mirror(edit rng, label, alternative) } else { alternative }
  })

  need_count = if label > 0 { pick(edit rng, [0, 0, 0, 1, 1, 2]) } else { 0 }
  needs = List.filled_by(need_count, _ => pick(edit rng, Face.all))
  Rule { needs, detail: rng.below(3), alternatives }
}

// The starts are on a coarse grid, so they often touch or overlap.
pub fn random_scene(seed: Int) -> Scene {
  var rng = random.new(seed)
  rules = List.filled_by(label_count, label => random_rule(edit rng, label))
  reaches = Map.of(guide_names, name => (name, rng.between(1, 4)))
  starts = List.filled_by(rng.between(1, 3), _ => {
    at = [4 * rng.between(-1, 1), 4 * rng.between(-1, 1), 4 * rng.between(-1, 1)]
    size = [pick(edit rng, [4, 8, 13]), pick(edit rng, [3, 8, 12]), pick(edit rng, [1, 4, 8])]
    Start {
      label: "L0",
      bounds: Bounds(at, size) catch e { panic("{e}") },
      facing: pick(edit rng, Facing.all),
      mirrored: rng.chance(0.3),
    }
  })

  lines = List.filled_by(rng.below(12), _ => {
    guide = pick(edit rng, guide_names)
    GuideLine { guide, axis: pick(edit rng, Axis.all), at: rng.between(-4, 16) }
  })

  Scene { rules, reaches, starts, lines }
}

// One repeat among many lines, where two counts often have the same score.
pub fn random_row(seed: Int) -> Scene {
  var rng = random.new(seed)
  row = Alternative {
    axis: :x,
    before: random_pieces(edit rng, 0, rng.below(3)),
    repeated: random_pieces(edit rng, 0, rng.between(1, 2)),
    after: random_pieces(edit rng, 0, rng.below(3)),
    conditions: [],
  }

  rules = List.filled_by(label_count, label => {
    Rule { needs: [], detail: 0, alternatives: if label == 0 { [row] } else { [] } }
  })

  width = rng.between(6, 24)
  bounds = Bounds([0, 0, 0], [width, 1, 1]) catch e { panic("{e}") }
  lines = List.filled_by(rng.below(10), _ => {
    GuideLine { guide: pick(edit rng, guide_names), axis: :x, at: rng.between(0, width) }
  })

  reaches = Map.of(guide_names, name => (name, rng.between(1, 3)))
  Scene { rules, reaches, starts: [Start { label: "L0", bounds }], lines }
}

// The same, as the first half of a mirror.
pub fn random_mirror(seed: Int) -> Scene {
  var scene = random_row(seed), rng = random.new(~seed)
  scene.rules[0].alternatives = [as_mirror(edit rng, 0, scene.rules[0].alternatives[0])]
  scene.starts[0].bounds.x = Span { low: 0, high: rng.between(6, 48) }
  scene
}

// Gives steps to some of the stretchy pieces, and leaves one in each pair of brackets with none.
// This comes afterward, so a seed's scene without steps is what it always was.
pub fn with_steps(take scene: Scene, seed: Int) -> Scene {
  var rng = random.new(seed +% 1_000_003)
  for edit rule in scene.rules {
    for edit alternative in rule.alternatives {
      var left = alternative.row(1).count(piece => piece.stretches)
      add_steps(edit rng, edit alternative.repeated, edit left)
      add_steps(edit rng, edit alternative.after, edit left)
      add_steps(edit rng, edit alternative.before, edit left)
    }
  }

  scene
}

// `left` counts the split's stretchy pieces that have no step.
fn add_steps(edit rng: Rng, edit pieces: List<Piece>, edit left: Int) {
  for edit piece in pieces {
    if piece.stretches and left > 1 and rng.chance(0.6) {
      piece.step = pick(edit rng, [1, 2, 2, 3, 4])
      left -= 1
    }
  }
}

fn Piece.text(self) -> Text {
  var size = if @stretches { "~{@ideal} min {@minimum}" } else { "{@minimum}" }
  if @step is some(step) { size.add(" step {step}") }
  var text = "{size} {name_of(@label)} facing {@facing.name}"
  if @snap is some(guide) { text.add(" snap {guide}") }
  if @mark is some(guide) { text.add(" mark {guide}") }
  text
}

fn Condition.text(self) -> Text {
  match self {
    :at_least(:x, length) => "width >= {length}"
    :at_least(:y, length) => "height >= {length}"
    :at_least(:z, length) => "depth >= {length}"
    :open(face) => "open {face.name}"
    :hidden(face) => "hidden {face.name}"
  }
}

fn clause(keyword: Str, terms: [Text]) -> Text {
  if terms.is_empty() { "" } else { "{keyword} {terms.join(" and ")}" }
}

fn Scene.text(self) -> Text {
  var text = ""
  for name, reach in @reaches { text.add("guide {name} within {reach}\n") }
  for label, rule in @rules {
    needs = clause("needs", rule.needs.map(face => "open {face.name}"))
    text.add("part {name_of(label)} {needs} detail {rule.detail}\n")
    for alternative in rule.alternatives {
      var items = alternative.before.map(piece => piece.text())
      group = alternative.repeated.map(piece => piece.text()).join(", ")
      if not group.is_empty() { items.push("repeat({group})") }
      items.append(alternative.after.map(piece => piece.text()))
      conditions = clause("if", alternative.conditions.map(condition => condition.text()))
      kind = if alternative.is_mirror { "mirror" } else { "split" }
      middle = alternative.middle.map(piece => "around {piece.text()}") else ""
      text.add("  -> {kind} {alternative.axis.name} ({items.join(", ")}) {middle} {conditions}\n")
    }
  }

  text
}

pub fn Scene.trees(self, detail: Size = 2) -> List<Part> { @trees_with(Options { detail }) }

pub fn Scene.trees_with(self, options: Options) -> List<Part> {
  grammar = Grammar.parse(@text()) catch e { panic("{e}") }
  boxsplit.apply(grammar, @starts, Options { ..options, guide_lines: @lines })
}

pub fn Scene.rule_of(self, part: Part) -> read Rule? {
  try @rules.get(try part.label[1..].to_int())
}

// The pieces in the alternative's brackets, with this many repeats.
pub fn Alternative.row(self, repeats: Size) -> List<Piece> {
  @before + List.filled(repeats, @repeated).flat_map(group => group) + @after
}

// The same, and the rest of a mirror's pieces.
pub fn Alternative.whole_row(self, repeats: Size) -> List<Piece> {
  half = @row(repeats)
  if @middle is some(middle) { return half + [middle] + half.reversed() }
  if @is_mirror { half + half.reversed() } else { half }
}

pub fn all_parts(tree: Part) -> List<Part> {
  [tree] + tree.children.flat_map(child => all_parts(child))
}

pub fn cells(bounds: Bounds) -> List<(Int, Int, Int)> {
  var found = List<(Int, Int, Int)>()
  for x in bounds.x.low..bounds.x.high {
    for y in bounds.y.low..bounds.y.high {
      for z in bounds.z.low..bounds.z.high { found.push((x, y, z)) }
    }
  }

  found
}

// The direction that leads out through a turned or mirrored box's own face.
pub fn outward(facing: Facing, mirrored: Bool, face: Face) -> (Int, Int, Int) {
  var direction = match face {
    :left => (-1, 0, 0)
    :right => (1, 0, 0)
    :bottom => (0, -1, 0)
    :top => (0, 1, 0)
    :front => (0, 0, -1)
    :back => (0, 0, 1)
  }

  if mirrored { direction = (-direction.0, direction.1, direction.2) }
  for _ in 0..Int(facing) { direction = (-direction.2, direction.1, direction.0) }
  direction
}

// Where a turned or mirrored box's own axis points, as seen from outside it.
pub fn direction_of(facing: Facing, mirrored: Bool, axis: Axis) -> Face {
  direction = outward(facing, mirrored, match axis {
    :x => :right
    :y => :top
    :z => :back
  })

  Face.all.first_where(face => outward(:front, false, face) == direction)
    else panic("it's one of the six")
}
