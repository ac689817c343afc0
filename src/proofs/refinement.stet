// Why more detail never moves a part. A split's choice depends only on its box, the boxes around it
// and the lines that it sees, and finer splits change none of those. Only claims use this file.

import ./choices {
  bounds_of, follows_rules, gives, is_ruled_out, lengths_of, marks_of, marks_of_all, own_marks,
  site_of, sites_of, solids_beside, suits, takes_first_that_suits, trees_follow_rules,
}
import ../geometry { Bounds, Length, origin_of, reached }
import ../guides { Line, Track, seen_at }
import ../mirrors { originals_decide_the_rest, row_length }
import ../parse { Grammar }
import ../rows { layout_is_unique }
import ../rules { Alternative, Detail, Rule, originals_in }
import ../tree { Part, Site }

// The fine tree is the coarse one, except that it may go on from a part that was left coarse.
pub spec fn refines(fine: Part, coarse: Part) -> Bool {
  if fine.label != coarse.label or fine.bounds != coarse.bounds { return false }
  if fine.facing != coarse.facing or fine.mirrored != coarse.mirrored { return false }
  if coarse.outcome == :coarse { return true }
  fine.outcome == coarse.outcome
    and fine.children.size == coarse.children.size
    and every i, child in coarse.children { refines(fine.children[i], child) }
}

pub proof fn finer_trees_refine(
  grammar: Grammar,
  low: Detail,
  high: Detail,
  coarse: [Part],
  fine: [Part],
  boxes: [Bounds],
  given: [Line],
) {
  require low <= high and sites_of(coarse) == sites_of(fine)
  require trees_follow_rules(grammar, low, coarse, boxes, given)
  require trees_follow_rules(grammar, high, fine, boxes, given)
  claim every i, tree in coarse { refines(fine[i], tree) }

  spec rules = grammar.rules
  prove every n in 0..=coarse.size { keep_in_step(rules, low, 0, coarse, fine, n) } by {
    if n > 0 {
      spec i = n - 1
      finer_tree_refines(
        grammar,
        low,
        high,
        0,
        coarse[i],
        fine[i],
        boxes.without(i),
        given + marks_of_all(rules, coarse[..i], 0),
        given + marks_of_all(rules, fine[..i], 0),
      )
    }
  }

  prove keep_in_step(rules, low, 0, coarse, fine, coarse.size)
}

// The first `count` fine parts refine the coarse ones, and mark the same lines up to level `low`.
spec fn keep_in_step(
  rules: [Rule],
  low: Detail,
  split_detail: Detail,
  coarse: [Part],
  fine: [Part],
  count: Int,
) -> Bool {
  0 <= count <= min(coarse.size, fine.size)
    and seen_at(marks_of_all(rules, coarse[..count], split_detail), low)
      == seen_at(marks_of_all(rules, fine[..count], split_detail), low)
    and every i in 0..count { refines(fine[i], coarse[i]) }
}

proof fn one_more_in_step(
  rules: [Rule],
  low: Detail,
  split_detail: Detail,
  coarse: [Part],
  fine: [Part],
  at: Int,
) {
  require keep_in_step(rules, low, split_detail, coarse, fine, at)
    and at < min(coarse.size, fine.size)
  require refines(fine[at], coarse[at])
  require seen_at(marks_of(rules, coarse[at], split_detail), low)
    == seen_at(marks_of(rules, fine[at], split_detail), low)
  claim keep_in_step(rules, low, split_detail, coarse, fine, at + 1)
}

proof fn finer_tree_refines(
  grammar: Grammar,
  low: Detail,
  high: Detail,
  parent_detail: Detail,
  coarse: Part,
  fine: Part,
  others: [Bounds],
  coarse_lines: [Line],
  fine_lines: [Line],
) {
  require parent_detail <= low <= high and site_of(coarse) == site_of(fine)
  require seen_at(coarse_lines, low) == seen_at(fine_lines, low)
  require follows_rules(grammar, low, coarse, others, coarse_lines, parent_detail)
  require follows_rules(grammar, high, fine, others, fine_lines, parent_detail)
  claim refines(fine, coarse)
  claim seen_at(marks_of(grammar.rules, coarse, parent_detail), low)
    == seen_at(marks_of(grammar.rules, fine, parent_detail), low)

  spec rules = grammar.rules
  spec rule = rules[coarse.rule]
  spec split_detail = max(parent_detail, rule.detail)
  if rule.alternatives.value.is_empty() { return }
  if rule.detail > low {
    marks_are_unseen(rules, fine, parent_detail, low)
    return
  }

  coarser_sees_less(coarse_lines, split_detail, low)
  coarser_sees_less(fine_lines, split_detail, low)
  choice_is_unique(
    grammar,
    rule.alternatives.value,
    coarse,
    fine,
    others,
    seen_at(coarse_lines, split_detail),
    split_detail,
  )
  spec marks = own_marks(rules, coarse, split_detail)
  prove marks == own_marks(rules, fine, split_detail)
  prove every n in 0..=coarse.children.size {
    keep_in_step(rules, low, split_detail, coarse.children, fine.children, n)
  } by {
    if n > 0 {
      spec i = n - 1
      finer_tree_refines(
        grammar,
        low,
        high,
        split_detail,
        coarse.children[i],
        fine.children[i],
        others + solids_beside(sites_of(coarse.children), i),
        coarse_lines + marks + marks_of_all(rules, coarse.children[..i], split_detail),
        fine_lines + marks + marks_of_all(rules, fine.children[..i], split_detail),
      )
      one_more_in_step(rules, low, split_detail, coarse.children, fine.children, i)
    }
  }

  prove keep_in_step(rules, low, split_detail, coarse.children, fine.children, coarse.children.size)
}

proof fn coarser_sees_less(lines: [Line], split_detail: Int, higher: Int) {
  require split_detail <= higher
  claim seen_at(lines, split_detail) == seen_at(seen_at(lines, higher), split_detail)
}

// Whatever a tree marks is at its own level or a finer one.
proof fn marks_are_unseen(rules: [Rule], part: Part, parent_detail: Detail, low: Detail) {
  require parent_detail > low or (rules.get(part.rule) is some(rule) and rule.detail > low)
  claim seen_at(marks_of(rules, part, parent_detail), low).is_empty()

  if rules.get(part.rule) is some(rule) {
    spec split_detail = max(parent_detail, rule.detail)
    prove every child in part.children {
      seen_at(marks_of(rules, child, split_detail), low).is_empty()
    } by {
      marks_are_unseen(rules, child, split_detail, low)
    }

    prove every n in 0..=part.children.size {
      seen_at(marks_of_all(rules, part.children[..n], split_detail), low).is_empty()
    }
  }
}

proof fn choice_is_unique(
  grammar: Grammar,
  alternatives: [Alternative],
  a: Part,
  b: Part,
  others: [Bounds],
  seen: [Line],
  split_detail: Detail,
) {
  require site_of(a) == site_of(b)
  require takes_first_that_suits(grammar, alternatives, a, others, seen, split_detail)
  require takes_first_that_suits(grammar, alternatives, b, others, seen, split_detail)
  claim a.outcome == b.outcome and sites_of(a.children) == sites_of(b.children)

  if a.outcome is :split(choice) {
    suited_is_not_ruled_out(
      grammar,
      alternatives[choice.alternative],
      site_of(a),
      others,
      seen,
      split_detail,
      sites_of(a.children),
    )
  }

  if b.outcome is :split(choice) {
    spec chosen = alternatives[choice.alternative]
    suited_is_not_ruled_out(
      grammar,
      chosen,
      site_of(b),
      others,
      seen,
      split_detail,
      sites_of(b.children),
    )
    pieces_are_unique(
      chosen,
      site_of(b),
      grammar.guide_reaches,
      seen,
      split_detail,
      sites_of(a.children),
      sites_of(b.children),
    )
  }
}

proof fn suited_is_not_ruled_out(
  grammar: Grammar,
  alternative: Alternative,
  site: Site,
  others: [Bounds],
  seen: [Line],
  split_detail: Detail,
  pieces: [Site],
) {
  require suits(grammar, alternative, site, others, seen, split_detail, pieces)
  claim not is_ruled_out(grammar, alternative, site, others, seen, split_detail)

  spec reaches = grammar.guide_reaches
  prove every other: List<Site> {
    if gives(alternative, site, reaches, seen, split_detail, other) { other == pieces }
  } by {
    pieces_are_unique(alternative, site, reaches, seen, split_detail, other, pieces)
  }
}

proof fn pieces_are_unique(
  alternative: Alternative,
  site: Site,
  reaches: [Length],
  seen: [Line],
  split_detail: Detail,
  a: [Site],
  b: [Site],
) {
  require gives(alternative, site, reaches, seen, split_detail, a)
    and gives(alternative, site, reaches, seen, split_detail, b)
  claim a == b

  spec toward = site.face(alternative.split.toward)
  spec track = Track { origin: origin_of(site.bounds, toward), toward, split_detail }
  if row_length(alternative, site.bounds.length(toward.axis)) is some(length) {
    layout_is_unique(
      alternative.split,
      length,
      track,
      reaches,
      seen,
      lengths_of(a, toward)[..originals_in(alternative, a.size)],
      lengths_of(b, toward)[..originals_in(alternative, b.size)],
    )
  }

  originals_decide_the_rest(
    alternative,
    lengths_of(a, toward),
    lengths_of(b, toward),
    site.bounds.length(toward.axis),
  )
  prove every n in 0..=a.size {
    reached(site.bounds, toward, bounds_of(a), n) == reached(site.bounds, toward, bounds_of(b), n)
  }

  prove every i in 0..a.size { a[i].bounds == b[i].bounds }
}
