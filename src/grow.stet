// Applies a grammar's rules to boxes.

part proofs/grow

import ./geometry {
  Axis, Bounds, Coordinate, Face, Facing, origin_of, outer_axis, outer_face, outer_facing, slice,
  is_against, only_adjacent_tiles_touch, touch, tile, are_slices, reached, near_end,
}
import ./guides { Guides, Line, Track }
import ./neighbors { Crowd, Member, is_neighbor, is_open }
import ./parse { Grammar, guide_id, rule_id }
import ./promises {
  distant_box_hides_nothing, is_clear_of, is_clear_within, minimum_sizes_fit, needed_faces_are_open,
  sizes_fit,
}
import ./sizing { allows }
import ./rules {
  is_row_size, piece_at, Alternative, Condition, Detail, GuideId, Rule, RuleId, empty_rule,
}
import ./rows { can_be_filled, lay_out, row_size }
import ./tree { Choice, Part, Site, new_part }

// A rule may use itself, so it may never stop. A tree of this depth still fits on the stack.
pub const max_levels = 1000

// A box to begin from, and the label whose rule applies to it.
pub data Start { label: Text, bounds: Bounds, facing: Facing = :front }

// A line of one of the grammar's guides: the plane where `axis` has this coordinate.
pub data GuideLine { guide: Text, axis: Axis, at: Coordinate }

pub data Options {
  // Only rules of this level or a lower one are applied. By default, all of them are.
  detail: Detail = Int.max_value(),
  guide_lines: List<GuideLine> = [],
  // The most parts that the trees may have in all, so that a slip in a size can't use up memory.
  max_parts: Size = 10_000_000,
}

pub type Problem =
  | unknown_label(Text)
  | unknown_guide(Text)
  | hidden_start(Size, Face)
  | too_deep(Text)
  | too_many_parts(Size)

pub Problem is Shown {
  fn text(self) -> Text {
    match self {
      :unknown_label(label) => "the grammar has no part called {label}"
      :unknown_guide(name) => "the grammar has no guide called {name}"
      :hidden_start(index, face) =>
        "start {index} needs an open {face.name}, but another start is against it"
      :too_deep(label) =>
        "{label} is over {max_levels} levels deep: does a rule use itself without end?"
      :too_many_parts(limit) => "the rules need more parts than max_parts, which is {limit}"
    }
  }
}

// Returns a tree for each start, in the same order.
pub fn grow_all(grammar: Grammar, starts: [Start], options: Options) -> List<Part> fails Problem {
  claim if succeeds {
    are_trees_of(starts, result) and minimum_sizes_fit(grammar, result)
  }

  claim if succeeds { needed_faces_are_open(grammar, result) }

  guides = given_guides(grammar, options.guide_lines)
  var progress = Progress { options, guides, parts_left: options.max_parts }
  progress.count_parts(starts.size)

  crowd = Crowd.of(starts.map(start => start.bounds))
  var trees = List<Part>()
  for i, start in starts {
    invariant are_trees_of(starts[..i], trees) and minimum_sizes_fit(grammar, trees)
    invariant every k, tree in trees {
      is_clear_within(grammar.rules, tree)
        and every j, other in starts { j == k or is_clear_of(grammar.rules, tree, other.bounds) }
    }

    rule = rule_id(grammar, start.label) else fail :unknown_label(start.label)
    site = Site { rule, bounds: start.bounds, facing: start.facing }
    neighbors = crowd.neighbors_of(Member { index: i, bounds: start.bounds })
    if unmet_need(grammar.rules, site, neighbors) is some(face) { fail :hidden_start(i, face) }
    tree = grow(grammar, site, neighbors, Descent {}, edit progress)
    prove every j, other in starts { j == i or is_clear_of(grammar.rules, tree, other.bounds) } by {
      if not touch(start.bounds, other.bounds) {
        distant_box_hides_nothing(grammar.rules, tree, other.bounds)
      } else if j != i {
        prove is_neighbor(
          crowd,
          Member { index: i, bounds: start.bounds },
          Member { index: j, bounds: other.bounds },
        )
      }
    }

    trees.push(tree)
  }

  trees
}

pub spec fn are_trees_of(starts: [Start], trees: [Part]) -> Bool {
  trees.size == starts.size and every i in 0..trees.size {
    trees[i].label == starts[i].label
      and trees[i].bounds == starts[i].bounds
      and trees[i].facing == starts[i].facing
  }
}

fn given_guides(grammar: Grammar, lines: [GuideLine]) -> Guides fails Problem {
  claim if succeeds { result.reaches == grammar.guide_reaches }

  var guides = Guides(grammar.guide_reaches)
  for line in lines {
    guide = guide_id(grammar, line.guide) else fail :unknown_guide(line.guide)
    guides.add(Line { guide, axis: line.axis, at: line.at, detail: 0 })
  }

  guides
}

// How an alternative would split a site.
data Plan { toward: Face, pieces: List<Site>, marks: List<Line> }

// How far down its tree a site is, and the lowest level of detail at which it exists.
data Descent { level: Int = 1, detail: Detail = 0 }

// What one call keeps track of across all of its trees.
data Progress { options: Options, guides: Guides, parts_left: Size }

fn Progress.count_parts(edit self, count: Size) fails Problem {
  if count > @parts_left { fail :too_many_parts(@options.max_parts) }
  @parts_left -= count
}

// `neighbors` has the solid boxes outside the site that may hide its faces.
fn grow(
  grammar: Grammar,
  site: Site,
  neighbors: [Bounds],
  descent: Descent,
  edit progress: Progress,
) -> Part fails Problem {
  decreases max(max_levels + 1 - descent.level, 0)
  proved require has_needs_met(grammar.rules, site, neighbors)
  proved require progress.guides.reaches == grammar.guide_reaches
  claim progress.guides.reaches == grammar.guide_reaches
    and progress.options == old progress.options
  claim if succeeds { is_at(result, site) and sizes_fit(grammar.rules, result) }
  claim if succeeds {
    is_clear_within(grammar.rules, result)
      and every other in neighbors { is_clear_of(grammar.rules, result, other) }
  }

  rules = grammar.rules
  rule = rules[site.rule]
  if descent.level > max_levels { fail :too_deep(rule.label) }
  if rule.alternatives.is_empty() { return new_part(rule.label, site, :finished) }
  if rule.detail > progress.options.detail { return new_part(rule.label, site, :coarse) }

  inner = Descent { level: descent.level + 1, detail: max(descent.detail, rule.detail) }
  for index, alternative in rule.alternatives {
    if not alternative.conditions.all(condition => holds(condition, site, neighbors)) { continue }
    plan = plan_for(alternative, site, inner.detail, progress) else continue
    if not meets_needs(rules, plan.pieces, neighbors) { continue }
    progress.count_parts(plan.pieces.size)
    for line in plan.marks { progress.guides.add(line) }

    var children = List<Part>()
    children.reserve(plan.pieces.size)
    for i, piece in plan.pieces {
      invariant children.size == i and every j in 0..i {
        is_at(children[j], plan.pieces[j]) and sizes_fit(rules, children[j])
      }

      invariant every j in 0..i {
        is_clear_among(rules, children[j], plan.pieces, j, neighbors)
      }

      around = neighbors_of_piece(plan.pieces, i, neighbors)

      // allow(deep-input): max_levels limits the depth.
      child = grow(grammar, piece, around, inner, edit progress)
      proof clear_of_what_touches(rules, child, site.bounds, plan, i, neighbors, around)
      children.push(child)
    }

    prove children.map(child => child.bounds) == bounds_of(plan.pieces)
    choice = Choice { alternative: index, toward: plan.toward }
    return new_part(rule.label, site, :split(choice), children)
  }

  new_part(rule.label, site, :no_fit)
}

fn holds(condition: Condition, site: Site, neighbors: [Bounds]) -> Bool {
  match condition {
    :at_least(axis, length) => site.bounds.length(outer_axis(site.facing, axis)) >= length
    :open(face) => is_open(site.bounds, outer_face(site.facing, face), neighbors)
    :hidden(face) => not is_open(site.bounds, outer_face(site.facing, face), neighbors)
  }
}

// Returns a face that the site's label needs open, and that isn't.
fn unmet_need(rules: [Rule], site: Site, neighbors: [Bounds]) -> Face? {
  proved require site.rule < rules.size

  try rules[site.rule].open_faces.first_where(
    face => not is_open(site.bounds, outer_face(site.facing, face), neighbors)
  )
}

fn meets_needs(rules: [Rule], pieces: [Site], outside: [Bounds]) -> Bool {
  proved require every piece in pieces { piece.rule < rules.size }
  claim result == every i, piece in pieces {
    has_needs_met(rules, piece, around_piece(pieces, i, outside))
  }

  for i, piece in pieces {
    if rules[piece.rule].open_faces.is_empty() { continue }
    if unmet_need(rules, piece, neighbors_of_piece(pieces, i, outside)) is not none { return false }
  }

  true
}

// The pieces on either side count as solid even if their own rules hollow them out later, so that a
// choice never depends on one that's still to be made.
fn neighbors_of_piece(pieces: [Site], at: Size, outside: [Bounds]) -> List<Bounds> {
  require at < pieces.size
  claim result == around_piece(pieces, at, outside)

  var neighbors = outside.filter(other => touch(pieces[at].bounds, other))
  if at > 0 and pieces[at - 1].rule != empty_rule { neighbors.push(pieces[at - 1].bounds) }
  if at + 1 < pieces.size and pieces[at + 1].rule != empty_rule {
    neighbors.push(pieces[at + 1].bounds)
  }

  neighbors
}

// Returns none if the alternative's pieces can't fill the site.
fn plan_for(alternative: Alternative, site: Site, detail: Detail, progress: Progress) -> Plan?
    fails Problem {
  proved require alternative.split.uses_guides_below(progress.guides.reaches.size)
  claim if succeeds and result is none {
    not can_be_filled(
      alternative.split,
      site.bounds.length(outer_face(site.facing, alternative.split.toward).axis),
    )
  }

  claim if succeeds and result is some(plan) {
    tile(site.bounds, plan.toward, bounds_of(plan.pieces))
  }

  claim if succeeds and result is some(plan) {
    plan.toward == outer_face(site.facing, alternative.split.toward)
      and is_row_size(alternative.split, plan.pieces.size)
      and every i, placed in plan.pieces {
        piece_at(alternative.split, plan.pieces.size, i) is some(piece)
          and placed.rule == piece.rule
          and allows(piece.sizing, placed.bounds.length(plan.toward.axis))
      }
  }

  split = alternative.split
  toward = outer_face(site.facing, split.toward)
  length = site.bounds.length(toward.axis)
  size = try row_size(split, length)

  // This comes before the row is built, since that alone could use up memory.
  if size > progress.options.max_parts { fail :too_many_parts(progress.options.max_parts) }
  track = Track { origin: origin_of(site.bounds, toward), toward, detail }
  lengths = lay_out(split, size, length, progress.guides, track)

  var pieces = List<Site>(), marks = List<Line>(), offset = 0
  for i, piece_length in lengths {
    invariant pieces.size == i and offset == lengths[..i].sum()
    invariant every j in 0..i {
      piece_at(split, lengths.size, j) is some(earlier)
        and pieces[j].rule == earlier.rule
        and pieces[j].bounds.length(toward.axis) == lengths[j]
    }

    invariant reached(site.bounds, toward, bounds_of(pieces), i)
      == near_end(site.bounds, toward) + offset

    piece = split.piece(lengths.size, i)
    bounds = slice(site.bounds, toward, offset, piece_length)
    pieces.push(Site { rule: piece.rule, bounds, facing: outer_facing(site.facing, piece.facing) })
    offset += piece_length
    if piece.mark is some(guide) {
      marks.push(Line { guide, axis: toward.axis, at: track.coordinate(offset), detail })
    }
  }

  Plan { toward, pieces, marks }
}
