// Tries the promise that a piece and its twin are mirror images, on random grammars. The checks
// just reflect one tree onto another, and know nothing of how either was sized.

import boxsplit { Axis, Bounds, Face, Part, Span, Start }
import ./scenes { Scene, all_parts, random_scene, outward, with_steps }

// The plane across an axis that takes the coordinate `n` to `sum - n`.
data Plane { axis: Axis, sum: Int }

fn Plane.reflect(self, bounds: Bounds) -> Bounds {
  span = Span { low: @sum - bounds.span(@axis).high, high: @sum - bounds.span(@axis).low }
  if @axis == :x { Bounds { ..bounds, x: span } } else { Bounds { ..bounds, z: span } }
}

// The two have the same label, and their boxes and all of their own faces are reflections.
fn Plane.pairs(self, a: Part, b: Part) -> Bool {
  a.label == b.label and @reflect(a.bounds) == b.bounds and Face.all.all(face => {
    (x, y, z) = outward(a.facing, a.mirrored, face)
    outward(b.facing, b.mirrored, face) == if @axis == :x { (-x, y, z) } else { (x, y, -z) }
  })
}

fn Plane.pairs_throughout(self, a: Part, b: Part) -> Bool {
  @pairs(a, b)
    and a.children.size == b.children.size
    and (a.outcome is :split(_) or a.outcome == b.outcome)
    and every i, child in a.children { @pairs_throughout(child, b.children[i]) }
}

fn twins_in(scene: Scene, detail: Size = 2) -> List<(Plane, Part, Part)> {
  var found = List<(Plane, Part, Part)>()
  for part in scene.trees(detail).flat_map(all_parts) {
    :split(choice) = part.outcome else continue
    rule = scene.rule_of(part) else panic("it was split")
    if not rule.alternatives[choice.alternative].is_mirror { continue }

    span = part.bounds.span(choice.toward.axis)
    plane = Plane { axis: choice.toward.axis, sum: span.low + span.high }
    for i in 0..part.children.size / 2 {
      found.push((plane, part.children[i], part.children[part.children.size - 1 - i]))
    }
  }

  found
}

fn without_lines(take scene: Scene) -> Scene {
  scene.lines = []
  for edit rule in scene.rules {
    for edit alternative in rule.alternatives {
      for edit piece in alternative.before { piece.mark = none }
      for edit piece in alternative.repeated { piece.mark = none }
      for edit piece in alternative.after { piece.mark = none }
      if edit alternative.middle is some(piece) { piece.mark = none }
    }
  }

  scene
}

fn without_faces(take scene: Scene) -> Scene {
  for edit rule in scene.rules {
    rule.needs = []
    for edit alternative in rule.alternatives {
      alternative.conditions.retain(condition => condition is :at_least(_, _))
    }
  }

  scene
}

test "a twin is where its piece's mirror image is, whatever the faces and lines" {
  var count = 0
  for seed in 0..1000 {
    for (plane, piece, twin) in twins_in(random_scene(seed)) {
      expect plane.pairs(piece, twin)
      count += 1
    }
  }

  expect count > 1000
}

test "with no face or line to tell them apart, twins are mirror images at every depth" {
  seed = each(0..300)
  plain = without_faces(without_lines(random_scene(seed)))
  scene = each(plain, with_steps(plain, seed))
  for (plane, piece, twin) in twins_in(scene, each(1, 2)) {
    expect plane.pairs_throughout(piece, twin)
  }
}

test "mirroring all the starts mirrors their trees, since the same faces are hidden" {
  scene = without_lines(random_scene(each(0..500)))
  plane = Plane { axis: :x, sum: 0 }
  starts = scene.starts.map(start => Start {
    label: start.label,
    bounds: plane.reflect(start.bounds),
    facing: match start.facing {
      :left => :right
      :right => :left
      else => start.facing
    },
    mirrored: not start.mirrored,
  })

  reflected = Scene { ..scene, starts }.trees()
  for i, tree in scene.trees() { expect plane.pairs_throughout(tree, reflected[i]) }
}
