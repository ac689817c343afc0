// Tries the rules in NOTES.md on random grammars. The checks work unit by unit, from what the
// generator wrote, and share no code with the package.

import boxsplit { Axis, Bounds, Face, Facing, Grammar, GuideLine, Options, Part, Start }
import random { Rng }

// Label n only uses higher ones, so every grammar ends. The number after the last is `empty`.
const label_count = 6

data Piece { label: Int, minimum: Int, stretches: Bool, text: Text }

data Alternative {
  axis: Axis,
  before: List<Piece>,
  repeated: List<Piece>,
  after: List<Piece>,
  min_height: Int,
}

data Rule { needs: Face?, detail: Int, alternatives: List<Alternative> }
data Scene { rules: List<Rule>, starts: List<Start>, lines: List<GuideLine> }

fn pick<T: Copy>(edit rng: Rng, choices: [T]) -> T { choices[rng.below(choices.size)] }

fn name_of(label: Int) -> Text {
  if label == label_count { "empty" } else { "L{label}" }
}

fn random_pieces(edit rng: Rng, parent: Int, count: Int) -> List<Piece> {
  List.filled_by(count, _ => {
    label = if rng.chance(0.5) { parent + 1 } else { rng.between(parent + 1, label_count) }
    (minimum, stretches) = (pick(edit rng, [1, 1, 1, 2, 3]), rng.chance(0.7))
    size = if stretches { "~{minimum + rng.below(3)} min {minimum}" } else { "{minimum}" }
    guides = pick(edit rng, ["", "snap g", "mark g", "snap g mark g"])
    text = "{size} {name_of(label)} facing {pick(edit rng, Facing.all).name} {guides}"
    Piece { label, minimum, stretches, text }
  })
}

fn random_rule(edit rng: Rng, label: Int) -> Rule {
  alternatives = List.filled_by(if label < label_count - 1 { rng.between(2, 4) } else { 0 }, _ => {
    repeated = random_pieces(edit rng, label, rng.below(3))
    Alternative {
      axis: pick(edit rng, Axis.all),
      before: random_pieces(
        edit rng,
        label,
        rng.between(if repeated.is_empty() { 1 } else { 0 }, 2),
      ),
      repeated,
      after: random_pieces(edit rng, label, rng.below(2)),
      min_height: pick(edit rng, [1, 1, 4]),
    }
  })

  needs = if label > 0 and rng.chance(0.4) { some(pick(edit rng, Face.all)) } else { none }
  Rule { needs, detail: rng.below(3), alternatives }
}

// The starts are on a coarse grid, so they often touch or overlap.
fn random_scene(seed: Int) -> Scene {
  var rng = random.new(seed)
  rules = List.filled_by(label_count, label => random_rule(edit rng, label))
  starts = List.filled_by(rng.between(1, 3), _ => {
    at = [4 * rng.between(-1, 1), 4 * rng.between(-1, 1), 4 * rng.between(-1, 1)]
    size = [pick(edit rng, [4, 8, 13]), pick(edit rng, [3, 8, 12]), pick(edit rng, [1, 4, 8])]
    Start {
      label: "L0",
      bounds: Bounds(at, size) catch e { panic("{e}") },
      facing: pick(edit rng, Facing.all),
    }
  })

  lines = List.filled_by(rng.below(6), _ => {
    GuideLine { guide: "g", axis: pick(edit rng, Axis.all), at: rng.between(-4, 16) }
  })

  Scene { rules, starts, lines }
}

fn Scene.text(self) -> Text {
  var text = "guide g within 2\n"
  for label, rule in @rules {
    needs = if rule.needs is some(face) { "needs open {face.name}" } else { "" }
    text.add("part {name_of(label)} {needs} detail {rule.detail}\n")
    for option in rule.alternatives {
      var items = option.before.map(piece => piece.text)
      group = option.repeated.map(piece => piece.text).join(", ")
      if not group.is_empty() { items.push("repeat({group})") }
      items.append(option.after.map(piece => piece.text))
      text.add(
        "  -> split {option.axis.name} ({items.join(", ")}) if height >= {option.min_height}\n"
      )
    }
  }

  text
}

fn Scene.trees(self, detail: Size = 2) -> List<Part> {
  boxsplit.apply(Grammar.parse(@text()), @starts, Options { detail, guide_lines: @lines })
}

fn Scene.rule_of(self, part: Part) -> read Rule? { try @rules.get(try part.label[1..].to_int()) }

fn all_parts(tree: Part) -> List<Part> {
  [tree] + tree.children.flat_map(child => all_parts(child))
}

fn cells(bounds: Bounds) -> List<(Int, Int, Int)> {
  var found = List<(Int, Int, Int)>()
  for x in bounds.x.low..bounds.x.high {
    for y in bounds.y.low..bounds.y.high {
      for z in bounds.z.low..bounds.z.high { found.push((x, y, z)) }
    }
  }

  found
}

// The step that leads out through a part's own face.
fn step_out(part: Part, face: Face) -> (Int, Int, Int) {
  var step = match face {
    :left => (-1, 0, 0)
    :right => (1, 0, 0)
    :bottom => (0, -1, 0)
    :top => (0, 1, 0)
    :front => (0, 0, -1)
    :back => (0, 0, 1)
  }

  for _ in 0..Int(part.facing) { step = (-step.2, step.1, step.0) }
  step
}

fn own_length(part: Part, axis: Axis) -> Int {
  step = step_out(part, match axis {
    :x => :right
    :y => :top
    :z => :back
  })

  part.bounds.length(if step.0 != 0 { :x } else if step.1 != 0 { :y } else { :z })
}

// Every row that the alternative could be written out as, in a box of these tests' sizes.
fn Alternative.rows(self) -> List<List<Piece>> {
  List.filled_by(
    14,
    more => @before + List.filled(more + 1, @repeated).flat_map(group => group) + @after,
  )
}

test "each unit of a part is in exactly one of its pieces" (seed: Int) {
  for part in random_scene(seed).trees().flat_map(all_parts) {
    if part.outcome is :split(_) {
      expect part.children.flat_map(child => cells(child.bounds)).sorted() == cells(part.bounds)
    }
  }
}

test "each piece has the label and a size that its alternative allows" (seed: Int) {
  scene = random_scene(seed)
  for part in scene.trees().flat_map(all_parts) {
    :split(choice) = part.outcome else continue
    chosen = (scene.rule_of(part) else panic("it was split")).alternatives[choice.alternative]
    expect own_length(part, :y) >= chosen.min_height

    row = chosen.rows().first_where(row => row.size == part.children.size) else panic("no such row")
    for i, child in part.children {
      length = child.bounds.length(choice.toward.axis)
      expect child.label == name_of(row[i].label)
      expect length == row[i].minimum or (row[i].stretches and length > row[i].minimum)
    }
  }
}

test "an alternative that needs no open face is passed over only if it doesn't fit" (seed: Int) {
  scene = random_scene(seed)
  for part in scene.trees().flat_map(all_parts) {
    rule = scene.rule_of(part) else continue
    tried = if part.outcome is :split(choice) { choice.alternative } else { rule.alternatives.size }
    for skipped in rule.alternatives[..tried] {
      if own_length(part, :y) < skipped.min_height { continue }
      for row in skipped.rows() {
        if row.any(piece => scene.rules.get(piece.label) is some(used) and used.needs is not none) {
          continue
        }

        spare = own_length(part, skipped.axis) - row.sum(piece => piece.minimum)
        expect spare < 0 or (spare > 0 and row.all(piece => not piece.stretches))
      }
    }
  }
}

test "no solid unit is against a face that has to be open" (seed: Int, detail: u8) {
  scene = random_scene(seed)
  trees = scene.trees(detail % 3)
  solid = trees.map(tree => Set.of(tree.solids().flat_map(part => cells(part.bounds))))
  for part in trees.flat_map(all_parts) {
    face = scene.rule_of(part)?.needs else continue
    (dx, dy, dz) = step_out(part, face)
    own = Set.of(cells(part.bounds))
    for (x, y, z) in own {
      beyond = (x + dx, y + dy, z + dz)
      expect own.has(beyond) or not solid.any(units => units.has(beyond))
    }
  }
}

fn refines(fine: Part, coarse: Part) -> Bool {
  if (fine.label, fine.bounds, fine.facing) != (coarse.label, coarse.bounds, coarse.facing) {
    return false
  }

  if coarse.outcome == :coarse { return true }
  if fine.outcome != coarse.outcome or fine.children.size != coarse.children.size { return false }
  every i, child in fine.children { refines(child, coarse.children[i]) }
}

test "more detail only splits parts further" (seed: Int) {
  scene = random_scene(seed)
  for detail in 0..2 {
    finer = scene.trees(detail + 1)
    for i, tree in scene.trees(detail) { expect refines(finer[i], tree) }
  }
}

test "the random scenes have plenty of splits, and of parts that need an open face" {
  var splits = 0, needy = 0
  for seed in 0..200 {
    scene = random_scene(seed)
    parts = scene.trees().flat_map(all_parts)
    splits += parts.count(part => part.outcome is :split(_))
    needy += parts.count(part => scene.rule_of(part)?.needs is not none)
  }

  expect splits > 1000 and needy > 200
}
