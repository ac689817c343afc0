// Why a twin is its piece's mirror image. Only claims use this file.

import ./choices {
  bounds_of, follows_rules, gives, is_child, lengths_of, marks_of_all, own_marks, site_of, sites_of,
  solids_beside, trees_follow_rules,
}
import ./geometry { Axis, Bounds, Face, Length, far_end, near_end, reached, same_across, tile }
import ./guides { Line, seen_at }
import ./parse { Grammar }
import ./rules { Alternative, Detail }
import ./tree { Part, Site }

// The plane across an axis that takes the coordinate `n` to `sum - n`.
spec data Plane { axis: Axis, sum: Int }

// The plane that's midway between a site's own left and right.
spec fn center_of(site: Site) -> Plane {
  axis = site.face(:right).axis
  Plane { axis, sum: site.bounds.span(axis).low + site.bounds.span(axis).high }
}

spec fn Plane.swaps_boxes(self, a: Bounds, b: Bounds) -> Bool {
  same_across(a, b, @axis)
    and a.span(@axis).low + b.span(@axis).high == @sum
    and a.span(@axis).high + b.span(@axis).low == @sum
}

spec fn Plane.swaps_faces(self, a: Face, b: Face) -> Bool {
  a.axis == b.axis and (a.is_high != b.is_high) == (a.axis == @axis)
}

// The two have the same rule, and their boxes, their fronts and their right sides are reflections.
spec fn Plane.swaps(self, a: Site, b: Site) -> Bool {
  a.rule == b.rule
    and a.mirrored != b.mirrored
    and @swaps_boxes(a.bounds, b.bounds)
    and @swaps_faces(a.face(:front), b.face(:front))
    and @swaps_faces(a.face(:right), b.face(:right))
}

// How many of a part's children are twins.
spec fn twin_count(grammar: Grammar, part: Part) -> Int {
  :split(choice) = part.outcome else return 0
  chosen = grammar.rules.get(part.rule)?.alternatives.value.get(choice.alternative) else return 0
  if chosen.symmetry is :plain { 0 } else { part.children.size / 2 }
}

// In every mirror of the tree, each twin is its piece's reflection in their parent's center.
pub spec fn twins_match(grammar: Grammar, part: Part) -> Bool {
  (every i in 0..twin_count(grammar, part) {
    are_mirror_images(
      center_of(site_of(part)),
      part.children[i],
      part.children[part.children.size - 1 - i],
    )
  }) and every child in part.children { twins_match(grammar, child) }
}

spec fn are_mirror_images(plane: Plane, a: Part, b: Part) -> Bool {
  a.label == b.label and plane.swaps(site_of(a), site_of(b))
}

// All that a part's choices depend on, apart from its own site.
spec data Setting { detail: Detail, others: List<Bounds>, lines: List<Line>, level_above: Detail }

spec fn Setting.grows(self, grammar: Grammar, part: Part) -> Bool {
  follows_rules(grammar, @detail, part, @others, @lines, @level_above)
}

spec fn Setting.level_of(self, grammar: Grammar, part: Part) -> Detail {
  max(@level_above, grammar.rules.get(part.rule)?.detail else 0)
}

spec fn Setting.of_child(self, grammar: Grammar, part: Part, at: Int) -> Setting {
  if not 0 <= at < part.children.size { return self }
  level = @level_of(grammar, part)
  Setting {
    detail: @detail,
    others: @others + solids_beside(sites_of(part.children), at),
    lines: @lines
      + own_marks(grammar.rules, part, level)
      + marks_of_all(grammar.rules, part.children[..at], level),
    level_above: level,
  }
}

proof fn child_is_grown(grammar: Grammar, setting: Setting, part: Part, at: Int) {
  require setting.grows(grammar, part) and 0 <= at < part.children.size
  claim setting.of_child(grammar, part, at).grows(grammar, part.children[at])
}

pub proof fn all_twins_match(
  grammar: Grammar,
  detail: Detail,
  trees: [Part],
  boxes: [Bounds],
  given: [Line],
) {
  require trees_follow_rules(grammar, detail, trees, boxes, given)
  claim every i, tree in trees { twins_match(grammar, tree) } by {
    spec lines = given + marks_of_all(grammar.rules, trees[..i], 0)
    grown_twins_match(
      grammar,
      Setting { detail, others: boxes.without(i), lines, level_above: 0 },
      tree,
    )
  }
}

proof fn grown_twins_match(grammar: Grammar, setting: Setting, part: Part) {
  require setting.grows(grammar, part)
  claim twins_match(grammar, part)

  prove every i, child in part.children { twins_match(grammar, child) } by {
    child_is_grown(grammar, setting, part, i)
    grown_twins_match(grammar, setting.of_child(grammar, part, i), child)
  }

  :split(choice) = part.outcome else return
  spec chosen = grammar.rules[part.rule].alternatives.value[choice.alternative]
  spec (level, last) = (setting.level_of(grammar, part), part.children.size - 1)
  prove every i in 0..twin_count(grammar, part) {
    are_mirror_images(center_of(site_of(part)), part.children[i], part.children[last - i])
  } by {
    twin_is_reflected(
      chosen,
      site_of(part),
      grammar.guide_reaches,
      seen_at(setting.lines, level),
      level,
      sites_of(part.children),
      i,
    )
    child_is_grown(grammar, setting, part, i)
    child_is_grown(grammar, setting, part, last - i)
  }
}

proof fn twin_is_reflected(
  alternative: Alternative,
  site: Site,
  reaches: [Length],
  seen: [Line],
  level: Detail,
  pieces: [Site],
  at: Int,
) {
  require gives(alternative, site, reaches, seen, level, pieces)
  require alternative.symmetry is not :plain and 0 <= at < pieces.size / 2
  claim center_of(site).swaps(pieces[at], pieces[pieces.size - 1 - at])

  spec (toward, twin) = (site.face(:right), pieces.size - 1 - at)
  prove every i in 0..pieces.size {
    lengths_of(pieces, toward)[i] == lengths_of(pieces, toward)[pieces.size - 1 - i]
  }

  cuts_are_symmetric(site.bounds, toward, bounds_of(pieces), at)
  cuts_are_symmetric(site.bounds, toward, bounds_of(pieces), at + 1)
  prove center_of(site).swaps_boxes(bounds_of(pieces)[at], bounds_of(pieces)[twin])
  prove is_child(alternative, site, pieces.size, at, pieces[at])
  prove is_child(alternative, site, pieces.size, twin, pieces[twin])
}

proof fn cuts_are_symmetric(whole: Bounds, toward: Face, pieces: [Bounds], count: Int) {
  require tile(whole, toward, pieces) and 0 <= count <= pieces.size
  require every i in 0..pieces.size {
    pieces[i].length(toward.axis) == pieces[pieces.size - 1 - i].length(toward.axis)
  }

  decreases count
  claim reached(whole, toward, pieces, count) - near_end(whole, toward)
    == far_end(whole, toward) - reached(whole, toward, pieces, pieces.size - count)

  if count > 0 { cuts_are_symmetric(whole, toward, pieces, count - 1) }
}
