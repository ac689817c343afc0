// What it means for a tree to make the choices that its rules ask for. Only claims use these.

import ../geometry {
  Bounds, Face, Length, is_against, mirror_facing, origin_of, outer_axis, outer_facing, tile,
}
import ../guides { Line, Track, seen_at }
import ../mirrors { are_child_lengths, can_fit, row_length }
import ../parse { Grammar }
import ../rows { is_layout }
import ../rules {
  Alternative, Condition, Detail, Rule, child_at, empty_rule, originals_in, role_at,
}
import ../tree { Part, Site }

// What a part grows among, which is all that its choices depend on apart from its own site.
pub spec data Setting {
  asked_detail: Detail,
  parent_detail: Detail,  // The level of detail of the split that made the part.
  others: List<Bounds>,   // Every solid box outside the part.
  lines: List<Line>,      // Every guide line so far.
}

// A start grows among all the other starts, and the lines of the `earlier` trees.
pub spec fn start_setting(
  grammar: Grammar,
  asked_detail: Detail,
  earlier: [Part],
  boxes: [Bounds],
  given: [Line],
) -> Setting {
  others = if earlier.size < boxes.size { boxes.without(earlier.size) } else { boxes }
  lines = given + marks_of_all(grammar.rules, earlier, 0)
  Setting { asked_detail, parent_detail: 0, others, lines }
}

pub spec fn Setting.split_detail_of(self, grammar: Grammar, part: Part) -> Detail {
  max(@parent_detail, grammar.rules.get(part.rule)?.detail else 0)
}

// What all the pieces of a split have in common, once it has marked these lines.
pub spec fn Setting.inside(self, split_detail: Detail, marks: [Line]) -> Setting {
  Setting { ..self, parent_detail: split_detail, lines: @lines + marks }
}

// Inside a split, a piece also grows among the other pieces, and the lines of the `earlier` ones.
pub spec fn Setting.of_piece(self, grammar: Grammar, pieces: [Site], earlier: [Part]) -> Setting {
  Setting {
    ..self,
    others: @others + solids_beside(pieces, earlier.size),
    lines: @lines + marks_of_all(grammar.rules, earlier, @parent_detail),
  }
}

// The setting of child number `at` of a part that has this setting.
pub spec fn Setting.of_child(self, grammar: Grammar, part: Part, at: Int) -> Setting {
  if not 0 <= at < part.children.size { return self }
  split_detail = @split_detail_of(grammar, part)
  inside = @inside(split_detail, own_marks(grammar.rules, part, split_detail))
  inside.of_piece(grammar, sites_of(part.children), part.children[..at])
}

pub spec fn trees_follow_rules(
  grammar: Grammar,
  asked_detail: Detail,
  trees: [Part],
  boxes: [Bounds],
  given: [Line],
) -> Bool {
  trees.size <= boxes.size and every i, tree in trees {
    follows_rules(grammar, start_setting(grammar, asked_detail, trees[..i], boxes, given), tree)
  }
}

// At every depth, a part is finished, is left coarse, or takes the first alternative that suits it.
pub spec fn follows_rules(grammar: Grammar, setting: Setting, part: Part) -> Bool {
  rule = grammar.rules.get(part.rule) else return false
  if part.label != rule.label { return false }
  if rule.alternatives.value.is_empty() { return part.outcome == :finished }
  if rule.detail > setting.asked_detail { return part.outcome == :coarse }

  split_detail = setting.split_detail_of(grammar, part)
  seen = seen_at(setting.lines, split_detail)
  takes_first_that_suits(grammar, rule.alternatives.value, part, setting.others, seen, split_detail)
    and every i, child in part.children {
      follows_rules(grammar, setting.of_child(grammar, part, i), child)
    }
}

pub spec fn takes_first_that_suits(
  grammar: Grammar,
  alternatives: [Alternative],
  part: Part,
  others: [Bounds],
  seen: [Line],
  split_detail: Detail,
) -> Bool {
  site = site_of(part)
  match part.outcome {
    :no_fit => every skipped in alternatives {
      is_ruled_out(grammar, skipped, site, others, seen, split_detail)
    }
    :split(choice) => alternatives.get(choice.alternative) is some(chosen)
      and choice.toward == site.face(chosen.split.toward)
      and suits(grammar, chosen, site, others, seen, split_detail, sites_of(part.children))
      and every k in 0..choice.alternative {
        is_ruled_out(grammar, alternatives[k], site, others, seen, split_detail)
      }
    :finished | :coarse => false
  }
}

// Its conditions hold, it gives these pieces, and each face that they need is open.
pub spec fn suits(
  grammar: Grammar,
  alternative: Alternative,
  site: Site,
  others: [Bounds],
  seen: [Line],
  split_detail: Detail,
  pieces: [Site],
) -> Bool {
  opaque
  (every condition in alternative.conditions { is_met(condition, site, others) })
    and gives(alternative, site, grammar.guide_reaches, seen, split_detail, pieces)
    and leave_faces_open(grammar.rules, pieces, others)
}

// A condition is false, or no lengths would fill the box, or a face that a piece needs is hidden.
pub spec fn is_ruled_out(
  grammar: Grammar,
  alternative: Alternative,
  site: Site,
  others: [Bounds],
  seen: [Line],
  split_detail: Detail,
) -> Bool {
  opaque
  (any condition in alternative.conditions { not is_met(condition, site, others) })
    or not can_fit(alternative, site.bounds.length(site.face(alternative.split.toward).axis))
    or any pieces: List<Site> {
      gives(alternative, site, grammar.guide_reaches, seen, split_detail, pieces)
        and not leave_faces_open(grammar.rules, pieces, others)
    }
}

pub spec fn is_met(condition: Condition, site: Site, others: [Bounds]) -> Bool {
  match condition {
    :at_least(axis, length) => site.bounds.length(outer_axis(site.facing, axis)) >= length
    :open(face) => not is_hidden(site, face, others)
    :hidden(face) => is_hidden(site, face, others)
  }
}

// One of the boxes is against the site's own face, however the site is turned or mirrored.
pub spec fn is_hidden(site: Site, face: Face, others: [Bounds]) -> Bool {
  any other in others { is_against(site.bounds, site.face(face), other) }
}

pub spec fn leave_faces_open(rules: [Rule], pieces: [Site], others: [Bounds]) -> Bool {
  every i, piece in pieces {
    has_needs_met(rules, piece, others + solids_beside(pieces, i))
  }
}

pub spec fn has_needs_met(rules: [Rule], site: Site, others: [Bounds]) -> Bool {
  rule = rules.get(site.rule) else return false
  every face in rule.open_faces { not is_hidden(site, face, others) }
}

// The pieces tile the site, with the labels and turns that the alternative names. Those in its
// brackets have their layout's lengths.
pub spec fn gives(
  alternative: Alternative,
  site: Site,
  reaches: [Length],
  seen: [Line],
  split_detail: Detail,
  pieces: [Site],
) -> Bool {
  opaque
  toward = site.face(alternative.split.toward)
  track = Track { origin: origin_of(site.bounds, toward), toward, split_detail }
  total = site.bounds.length(toward.axis)
  lengths = lengths_of(pieces, toward)
  row = lengths[..originals_in(alternative, pieces.size)]
  tile(site.bounds, toward, bounds_of(pieces))
    and are_child_lengths(alternative, lengths, total)
    and row_length(alternative, total) is some(length)
    and is_layout(alternative.split, length, track, reaches, seen, row)
    and every i, placed in pieces { is_child(alternative, site, pieces.size, i, placed) }
}

// It has the label and the turn of child number `at`, and is mirrored as its parent is unless it's
// a twin.
pub spec fn is_child(
  alternative: Alternative,
  parent: Site,
  count: Int,
  at: Int,
  placed: Site,
) -> Bool {
  piece = child_at(alternative, count, at) else return false
  is_twin = role_at(alternative, count, at) == :twin
  as_named = if parent.mirrored { mirror_facing(piece.facing) } else { piece.facing }
  turn = if is_twin { mirror_facing(as_named) } else { as_named }
  placed.rule == piece.rule
    and (placed.mirrored != parent.mirrored) == is_twin
    and placed.facing == outer_facing(parent.facing, turn)
}

// The lines that a tree marks, in order.
pub spec fn marks_of(rules: [Rule], part: Part, parent_detail: Detail) -> [Line] {
  rule = rules.get(part.rule) else return []
  split_detail = max(parent_detail, rule.detail)
  own_marks(rules, part, split_detail)
    + part.children.flat_map(child => marks_of(rules, child, split_detail))
}

pub spec fn marks_of_all(rules: [Rule], parts: [Part], parent_detail: Detail) -> [Line] {
  parts.flat_map(part => marks_of(rules, part, parent_detail))
}

pub spec fn own_marks(rules: [Rule], part: Part, split_detail: Detail) -> [Line] {
  :split(choice) = part.outcome else return []
  chosen = rules.get(part.rule)?.alternatives.value.get(choice.alternative) else return []
  marks_by(chosen, part.children.size, choice.toward, sites_of(part.children), split_detail)
}

// The lines that these pieces mark, which are the first of `count` children.
pub spec fn marks_by(
  alternative: Alternative,
  count: Int,
  toward: Face,
  pieces: [Site],
  split_detail: Detail,
) -> [Line] {
  decreases pieces.size
  claim every line in result { line.detail == split_detail }

  last = pieces.last() else return []
  earlier = marks_by(alternative, count, toward, pieces[..pieces.size - 1], split_detail)
  guide = child_at(alternative, count, pieces.size - 1)?.mark else return earlier
  span = last.bounds.span(toward.axis)
  low = Line { guide, axis: toward.axis, at: span.low, detail: split_detail }
  high = Line { ..low, at: span.high }
  (near, far) = if toward.is_high { (low, high) } else { (high, low) }
  match role_at(alternative, count, pieces.size - 1) {
    :original => earlier + [far]
    :middle => earlier + [near, far]
    :twin => earlier + [near]
  }
}

// The other pieces of a split, apart from those that are `empty`.
pub spec fn solids_beside(pieces: [Site], at: Int) -> [Bounds] {
  opaque

  claim every j, piece in pieces {
    j == at or piece.rule == empty_rule or result.has(piece.bounds)
  }

  claim every bounds in result {
    any j, piece in pieces {
      j != at and piece.rule != empty_rule and piece.bounds == bounds
    }
  }

  last = pieces.last() else return []
  earlier = solids_beside(pieces[..pieces.size - 1], at)
  if pieces.size - 1 == at or last.rule == empty_rule { earlier } else { earlier + [last.bounds] }
}

pub spec fn site_of(part: Part) -> Site {
  Site { rule: part.rule, bounds: part.bounds, facing: part.facing, mirrored: part.mirrored }
}

pub spec fn sites_of(parts: [Part]) -> [Site] { parts.map(part => site_of(part)) }

pub spec fn bounds_of(sites: [Site]) -> [Bounds] { sites.map(site => site.bounds) }

pub spec fn lengths_of(sites: [Site], toward: Face) -> [Length] {
  sites.map(site => site.bounds.length(toward.axis))
}
