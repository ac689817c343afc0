// Why a twin is its piece's mirror image. Only claims use this file.

import ./choices {
  Setting, bounds_of, follows_rules, gives, is_child, is_ruled_out, leave_faces_open, lengths_of,
  site_of, sites_of, start_setting, suits, takes_first_that_suits, trees_follow_rules,
}
import ../geometry { Axis, Bounds, Face, Length, far_end, near_end, reached, same_across, tile }
import ../guides { Line, seen_at }
import ../mirrors { originals_decide_the_rest }
import ../parse { Grammar }
import ../rules { Alternative, Detail, Piece, child_at }
import ../tree { Outcome, Part, Site }

// The plane across an axis that takes the coordinate `n` to `sum - n`.
spec data Plane { axis: Axis, sum: Int }

// The plane that's midway between a site's own left and right.
spec fn center_of(site: Site) -> Plane {
  axis = site.face(:right).axis
  Plane { axis, sum: site.bounds.span(axis).low + site.bounds.span(axis).high }
}

spec fn Plane.swaps_boxes(self, a: Bounds, b: Bounds) -> Bool {
  same_across(a, b, @axis)
    and a.span(@axis).low + b.span(@axis).high == @sum
    and a.span(@axis).high + b.span(@axis).low == @sum
}

spec fn Plane.swaps_faces(self, a: Face, b: Face) -> Bool {
  a.axis == b.axis and (a.is_high != b.is_high) == (a.axis == @axis)
}

// The two have the same rule, and their boxes, their fronts and their right sides are reflections.
spec fn Plane.swaps(self, a: Site, b: Site) -> Bool {
  @axis != :y
    and a.rule == b.rule
    and a.mirrored != b.mirrored
    and @swaps_boxes(a.bounds, b.bounds)
    and @swaps_faces(a.face(:front), b.face(:front))
    and @swaps_faces(a.face(:right), b.face(:right))
}

// How many of a part's children are twins.
spec fn twin_count(grammar: Grammar, part: Part) -> Int {
  :split(choice) = part.outcome else return 0
  chosen = grammar.rules.get(part.rule)?.alternatives.value.get(choice.alternative) else return 0
  if chosen.symmetry is :plain { 0 } else { part.children.size / 2 }
}

// In every mirror of the tree, each twin is its piece's reflection in their parent's center.
pub spec fn twins_match(grammar: Grammar, part: Part) -> Bool {
  (every i in 0..twin_count(grammar, part) {
    are_mirror_images(
      grammar,
      center_of(site_of(part)),
      part.children[i],
      part.children[part.children.size - 1 - i],
    )
  }) and every child in part.children { twins_match(grammar, child) }
}

// The parts are reflections, and so is all that they become, down to any rule that looks around.
spec fn are_mirror_images(grammar: Grammar, plane: Plane, a: Part, b: Part) -> Bool {
  if a.label != b.label or not plane.swaps(site_of(a), site_of(b)) { return false }
  rule = grammar.rules.get(a.rule) else return false
  if not every alternative in rule.alternatives.value { goes_by_size(grammar, alternative) } {
    return true
  }

  end_alike(a.outcome, b.outcome)
    and a.children.size == b.children.size
    and every i, child in a.children { are_mirror_images(grammar, plane, child, b.children[i]) }
}

// It has no `snap`, `open` or `hidden`, and none of its pieces needs an open face.
spec fn goes_by_size(grammar: Grammar, alternative: Alternative) -> Bool {
  split = alternative.split
  split.never_snaps()
    and (every condition in alternative.conditions { condition is :at_least(_, _) })
    and (every piece in split.before + split.repeated + split.after {
      has_no_needs(grammar, piece)
    })
    and (if alternative.symmetry is :mirror_around(middle) { has_no_needs(grammar, middle) })
}

spec fn has_no_needs(grammar: Grammar, piece: Piece) -> Bool {
  grammar.rules.get(piece.rule) is some(rule) and rule.open_faces.is_empty()
}

spec fn end_alike(a: Outcome, b: Outcome) -> Bool {
  :split(choice) = a else return a == b
  b is :split(other) and other.alternative == choice.alternative
}

pub proof fn all_twins_match(
  grammar: Grammar,
  asked_detail: Detail,
  trees: [Part],
  boxes: [Bounds],
  given: [Line],
) {
  require trees_follow_rules(grammar, asked_detail, trees, boxes, given)
  claim every i, tree in trees { twins_match(grammar, tree) } by {
    grown_twins_match(grammar, start_setting(grammar, asked_detail, trees[..i], boxes, given), tree)
  }
}

proof fn grown_twins_match(grammar: Grammar, setting: Setting, part: Part) {
  require follows_rules(grammar, setting, part)
  claim twins_match(grammar, part)

  prove every i, child in part.children { twins_match(grammar, child) } by {
    grown_twins_match(grammar, setting.of_child(grammar, part, i), child)
  }

  :split(choice) = part.outcome else return
  spec chosen = grammar.rules[part.rule].alternatives.value[choice.alternative]
  spec (split_detail, last) = (setting.split_detail_of(grammar, part), part.children.size - 1)
  prove every i in 0..twin_count(grammar, part) {
    are_mirror_images(grammar, center_of(site_of(part)), part.children[i], part.children[last - i])
  } by {
    twin_is_reflected(
      chosen,
      site_of(part),
      grammar.guide_reaches,
      seen_at(setting.lines, split_detail),
      split_detail,
      sites_of(part.children),
      i,
    )
    grow_alike(
      grammar,
      center_of(site_of(part)),
      setting.of_child(grammar, part, i),
      part.children[i],
      setting.of_child(grammar, part, last - i),
      part.children[last - i],
    )
  }
}

proof fn twin_is_reflected(
  alternative: Alternative,
  site: Site,
  reaches: [Length],
  seen: [Line],
  split_detail: Detail,
  pieces: [Site],
  at: Int,
) {
  require gives(alternative, site, reaches, seen, split_detail, pieces)
  require alternative.symmetry is not :plain and 0 <= at < pieces.size / 2
  claim center_of(site).swaps(pieces[at], pieces[pieces.size - 1 - at])

  spec (toward, twin) = (site.face(:right), pieces.size - 1 - at)

  cuts_are_symmetric(site.bounds, toward, bounds_of(pieces), at)
  prove center_of(site).swaps_boxes(bounds_of(pieces)[at], bounds_of(pieces)[twin])
  prove is_child(alternative, site, pieces.size, at, pieces[at])
  prove is_child(alternative, site, pieces.size, twin, pieces[twin])
}

proof fn cuts_are_symmetric(whole: Bounds, toward: Face, pieces: [Bounds], count: Int) {
  require tile(whole, toward, pieces) and 0 <= count <= pieces.size
  require every i in 0..pieces.size {
    pieces[i].length(toward.axis) == pieces[pieces.size - 1 - i].length(toward.axis)
  }

  decreases count
  claim reached(whole, toward, pieces, count) - near_end(whole, toward)
    == far_end(whole, toward) - reached(whole, toward, pieces, pieces.size - count)

  if count > 0 { cuts_are_symmetric(whole, toward, pieces, count - 1) }
}

// Parts that begin as reflections stay so, whatever is around each, while their rules go by size.
proof fn grow_alike(
  grammar: Grammar,
  plane: Plane,
  here: Setting,
  a: Part,
  there: Setting,
  b: Part,
) {
  require follows_rules(grammar, here, a) and follows_rules(grammar, there, b)
  require here.asked_detail == there.asked_detail and here.parent_detail == there.parent_detail
  require plane.swaps(site_of(a), site_of(b))
  claim are_mirror_images(grammar, plane, a, b)

  spec rule = grammar.rules[a.rule]
  spec (alternatives, split_detail) = (rule.alternatives.value, here.split_detail_of(grammar, a))
  if alternatives.is_empty() or rule.detail > here.asked_detail { return }
  if not every alternative in alternatives { goes_by_size(grammar, alternative) } { return }

  spec one = View { site: site_of(a), others: here.others, seen: seen_at(here.lines, split_detail) }
  spec other = View {
    site: site_of(b),
    others: there.others,
    seen: seen_at(there.lines, split_detail),
  }

  choose_alike(grammar, plane, alternatives, split_detail, one, a, other, b)
  prove every i, child in a.children {
    are_mirror_images(grammar, plane, child, b.children[i])
  } by {
    grow_alike(
      grammar,
      plane,
      here.of_child(grammar, a, i),
      child,
      there.of_child(grammar, b, i),
      b.children[i],
    )
  }
}

// What one split has to go by.
spec data View { site: Site, others: List<Bounds>, seen: List<Line> }

proof fn choose_alike(
  grammar: Grammar,
  plane: Plane,
  alternatives: [Alternative],
  split_detail: Detail,
  one: View,
  a: Part,
  other: View,
  b: Part,
) {
  require every alternative in alternatives { goes_by_size(grammar, alternative) }
  require one.site == site_of(a) and other.site == site_of(b) and plane.swaps(one.site, other.site)
  require takes_first_that_suits(grammar, alternatives, a, one.others, one.seen, split_detail)
  require takes_first_that_suits(grammar, alternatives, b, other.others, other.seen, split_detail)
  claim end_alike(a.outcome, b.outcome) and a.children.size == b.children.size
  claim every i, child in a.children { plane.swaps(site_of(child), site_of(b.children[i])) }

  if b.outcome is :split(choice) {
    suits_both(
      grammar,
      plane,
      alternatives[choice.alternative],
      split_detail,
      other,
      sites_of(b.children),
      one,
    )
  }

  if a.outcome is :split(choice) {
    spec chosen = alternatives[choice.alternative]
    suits_both(grammar, plane, chosen, split_detail, one, sites_of(a.children), other)
    pieces_are_reflected(
      plane,
      chosen,
      grammar.guide_reaches,
      split_detail,
      one,
      sites_of(a.children),
      other,
      sites_of(b.children),
    )
  }
}

proof fn suits_both(
  grammar: Grammar,
  plane: Plane,
  alternative: Alternative,
  split_detail: Detail,
  one: View,
  pieces: [Site],
  other: View,
) {
  require goes_by_size(grammar, alternative) and plane.swaps(one.site, other.site)
  require suits(grammar, alternative, one.site, one.others, one.seen, split_detail, pieces)
  claim not is_ruled_out(grammar, alternative, other.site, other.others, other.seen, split_detail)

  prove every row: List<Site> {
    if gives(alternative, other.site, grammar.guide_reaches, other.seen, split_detail, row) {
      leave_faces_open(grammar.rules, row, other.others)
    }
  } by {
    prove every i in 0..row.size {
      child_at(alternative, row.size, i) is some(piece) and has_no_needs(grammar, piece)
    }
  }
}

proof fn faces_are_reflected(plane: Plane, a: Site, b: Site, face: Face) {
  require plane.swaps(a, b)
  claim plane.swaps_faces(a.face(face), b.face(face))
  claim a.bounds.length(a.face(face).axis) == b.bounds.length(b.face(face).axis)
}

proof fn pieces_are_reflected(
  plane: Plane,
  alternative: Alternative,
  reaches: [Length],
  split_detail: Detail,
  one: View,
  a: [Site],
  other: View,
  b: [Site],
) {
  require alternative.split.never_snaps() and plane.swaps(one.site, other.site)
  require gives(alternative, one.site, reaches, one.seen, split_detail, a)
  require gives(alternative, other.site, reaches, other.seen, split_detail, b)
  claim a.size == b.size and every i in 0..a.size { plane.swaps(a[i], b[i]) }

  spec (toward_a, toward_b) =
    (one.site.face(alternative.split.toward), other.site.face(alternative.split.toward))
  spec total = one.site.bounds.length(toward_a.axis)
  faces_are_reflected(plane, one.site, other.site, alternative.split.toward)

  // With nothing to snap, `lay_out` gives the same lengths wherever the split is.
  originals_decide_the_rest(alternative, lengths_of(a, toward_a), lengths_of(b, toward_b), total)
  tiles_are_reflected(
    plane,
    one.site.bounds,
    toward_a,
    bounds_of(a),
    other.site.bounds,
    toward_b,
    bounds_of(b),
  )
  prove every i in 0..a.size { plane.swaps(a[i], b[i]) } by {
    child_is_reflected(plane, alternative, a.size, i, one.site, a[i], other.site, b[i])
  }
}

proof fn tiles_are_reflected(
  plane: Plane,
  whole_a: Bounds,
  toward_a: Face,
  a: [Bounds],
  whole_b: Bounds,
  toward_b: Face,
  b: [Bounds],
) {
  require plane.swaps_boxes(whole_a, whole_b) and plane.swaps_faces(toward_a, toward_b)
  require tile(whole_a, toward_a, a) and tile(whole_b, toward_b, b) and a.size == b.size
  require every i in 0..a.size { a[i].length(toward_a.axis) == b[i].length(toward_b.axis) }
  claim every i in 0..a.size { plane.swaps_boxes(a[i], b[i]) }

  prove every n in 0..=a.size {
    reached(whole_a, toward_a, a, n) - near_end(whole_a, toward_a)
      == reached(whole_b, toward_b, b, n) - near_end(whole_b, toward_b)
  }
}

proof fn child_is_reflected(
  plane: Plane,
  alternative: Alternative,
  count: Int,
  at: Int,
  parent_a: Site,
  a: Site,
  parent_b: Site,
  b: Site,
) {
  require plane.swaps(parent_a, parent_b) and plane.swaps_boxes(a.bounds, b.bounds)
  require is_child(alternative, parent_a, count, at, a)
    and is_child(alternative, parent_b, count, at, b)
  claim plane.swaps(a, b)
}
