// Tries the rules in NOTES.md on random grammars. The checks work unit by unit, from what the
// generator wrote, and share no code with the package.

import boxsplit { Axis, Part }
import ./helpers { lengths }
import ./scenes {
  Alternative, Piece, Scene, all_parts, cells, direction_of, name_of, random_mirror, random_row,
  random_scene, outward, with_steps,
}

fn own_length(part: Part, axis: Axis) -> Int {
  part.bounds.length(direction_of(part.facing, part.mirrored, axis).axis)
}

fn is_big_enough(part: Part, alternative: Alternative) -> Bool {
  every condition in alternative.conditions {
    if condition is :at_least(axis, length) { own_length(part, axis) >= length }
  }
}

// Every row that the alternative could be written out as in this part, and some that are too long.
// A repeat takes at least a unit, so there can't be more repeats than units.
fn rows_of(alternative: Alternative, part: Part) -> List<List<Piece>> {
  List.filled_by(own_length(part, alternative.axis), more => alternative.whole_row(more + 1))
}

// The alternative that split a part, the piece that each child is made from, and their lengths.
data Chosen { alternative: Alternative, row: List<Piece>, lengths: List<Int> }

// Returns none if the part isn't split.
fn chosen_for(part: Part, scene: Scene) -> Chosen? {
  :split(choice) = part.outcome else return none
  alternative = (scene.rule_of(part) else panic("it was split")).alternatives[choice.alternative]
  row = rows_of(alternative, part).first_where(row => row.size == part.children.size)
    else panic("no such row")
  Chosen { alternative, row, lengths: lengths(choice.toward.axis, part) }
}

test "each unit of a part is in exactly one of its pieces" (seed: Int) {
  for part in random_scene(seed).trees().flat_map(all_parts) {
    if part.outcome is :split(_) {
      expect part.children.flat_map(child => cells(child.bounds)).sorted() == cells(part.bounds)
    }
  }
}

test "each piece has the label and a size that its alternative allows" (seed: Int) {
  scene = random_scene(seed)
  for part in scene.trees().flat_map(all_parts) {
    chosen = chosen_for(part, scene) else continue
    expect is_big_enough(part, chosen.alternative)
    for i, piece in chosen.row {
      length = chosen.lengths[i]
      expect part.children[i].label == name_of(piece.label)
      expect length == piece.minimum or (piece.stretches and length > piece.minimum)
    }
  }
}

test "a piece with a step is whole steps, at least its minimum, and the size of its repeats" {
  var count = 0
  for seed in 0..1000 {
    for scene in [with_steps(random_scene(seed), seed), with_steps(random_row(seed), seed)] {
      for part in scene.trees().flat_map(all_parts) {
        chosen = chosen_for(part, scene) else continue
        for i, piece in chosen.row {
          (step, length) = (piece.step else continue, chosen.lengths[i])
          expect length % step == 0 and length >= piece.minimum
          expect every j, other in chosen.row { other != piece or chosen.lengths[j] == length }
          count += 1
        }
      }
    }
  }

  expect count > 2000
}

test "an alternative that asks about no face is passed over only if it doesn't fit" (seed: Int) {
  scene = random_scene(seed)
  for part in scene.trees().flat_map(all_parts) {
    rule = scene.rule_of(part) else continue
    tried = if part.outcome is :split(choice) { choice.alternative } else { rule.alternatives.size }
    for skipped in rule.alternatives[..tried] {
      if not is_big_enough(part, skipped) { continue }
      if skipped.conditions.any(condition => condition is :open(_) | :hidden(_)) { continue }
      for row in rows_of(skipped, part) {
        if row.any(piece => scene.rules.get(piece.label)?.needs.first() is not none) { continue }

        spare = own_length(part, skipped.axis) - row.sum(piece => piece.minimum)
        has_odd_unit = skipped.is_mirror and spare % 2 == 1 and skipped.middle?.stretches != true
        expect spare < 0 or (spare > 0 and row.all(piece => not piece.stretches)) or has_odd_unit
      }
    }
  }
}

test "a mirror with a stretchy middle fits every box that its minimums fit in whole steps" {
  seed = each(0..5000)
  scene = with_steps(random_mirror(seed), seed)
  mirror = scene.rules[0].alternatives[0]
  if mirror.middle?.stretches == true {
    needed = mirror.whole_row(1).sum(piece => piece.minimum.round_up(piece.step else 1))
    expect (scene.trees()[0].outcome == :no_fit) == (scene.starts[0].bounds.length(:x) < needed)
  }
}

test "no solid unit is against a face that has to be open" (seed: Int, detail: u8) {
  scene = random_scene(seed)
  trees = scene.trees(detail % 3)
  solid = trees.map(tree => Set.of(tree.solids().flat_map(part => cells(part.bounds))))
  for part in trees.flat_map(all_parts) {
    rule = scene.rule_of(part) else continue
    for face in rule.needs {
      (dx, dy, dz) = outward(part.facing, part.mirrored, face)
      own = Set.of(cells(part.bounds))
      for (x, y, z) in own {
        beyond = (x + dx, y + dy, z + dz)
        expect own.has(beyond) or not solid.any(units => units.has(beyond))
      }
    }
  }
}

fn refines(fine: Part, coarse: Part) -> Bool {
  if (fine.label, fine.bounds) != (coarse.label, coarse.bounds) { return false }
  if (fine.facing, fine.mirrored) != (coarse.facing, coarse.mirrored) { return false }
  if coarse.outcome == :coarse { return true }
  if fine.outcome != coarse.outcome or fine.children.size != coarse.children.size { return false }
  every i, child in fine.children { refines(child, coarse.children[i]) }
}

test "more detail only splits parts further" (seed: Int) {
  scene = random_scene(seed)
  for detail in 0..2 {
    finer = scene.trees(detail + 1)
    for i, tree in scene.trees(detail) { expect refines(finer[i], tree) }
  }
}

test "the random scenes have plenty of splits, and of parts that need an open face" {
  var splits = 0, needy = 0
  for seed in 0..200 {
    scene = random_scene(seed)
    parts = scene.trees().flat_map(all_parts)
    splits += parts.count(part => part.outcome is :split(_))
    needy += parts.count(part => scene.rule_of(part)?.needs.first() is not none)
  }

  expect splits > 1000 and needy > 200
}
