// Why more detail never moves a part. A split's choice depends only on its box, the boxes around it
// and the lines that it sees, and finer splits change none of those. Only claims use this file.

import ./choices {
  Setting, bounds_of, follows_rules, gives, is_ruled_out, lengths_of, marks_of, marks_of_all,
  own_marks, site_of, sites_of, start_setting, suits, takes_first_that_suits, trees_follow_rules,
}
import ../geometry { Bounds, Length, origin_of, reached }
import ../guides { Line, Track, seen_at }
import ../mirrors { originals_decide_the_rest, row_length }
import ../parse { Grammar }
import ../rows { layout_is_unique }
import ../rules { Alternative, Detail, Rule, originals_in }
import ../tree { Part, Site }

// The fine tree is the coarse one, except that it may go on from a part that was left coarse.
pub spec fn refines(fine: Part, coarse: Part) -> Bool {
  if fine.label != coarse.label or fine.bounds != coarse.bounds { return false }
  if fine.facing != coarse.facing or fine.mirrored != coarse.mirrored { return false }
  if coarse.outcome == :coarse { return true }
  fine.outcome == coarse.outcome
    and fine.children.size == coarse.children.size
    and every i, child in coarse.children { refines(fine.children[i], child) }
}

pub proof fn finer_trees_refine(
  grammar: Grammar,
  low: Detail,
  high: Detail,
  coarse: [Part],
  fine: [Part],
  boxes: [Bounds],
  given: [Line],
) {
  require low <= high and sites_of(coarse) == sites_of(fine)
  require trees_follow_rules(grammar, low, coarse, boxes, given)
  require trees_follow_rules(grammar, high, fine, boxes, given)
  claim every i, tree in coarse { refines(fine[i], tree) }

  spec rules = grammar.rules
  prove every n in 0..=coarse.size { agree_so_far(rules, low, 0, coarse, fine, n) } by {
    if n > 0 {
      spec i = n - 1
      finer_tree_refines(
        grammar,
        start_setting(grammar, low, coarse[..i], boxes, given),
        coarse[i],
        start_setting(grammar, high, fine[..i], boxes, given),
        fine[i],
      )
    }
  }

  prove agree_so_far(rules, low, 0, coarse, fine, coarse.size)
}

// The first `count` fine parts refine the coarse ones, and mark the same lines up to level `low`.
spec fn agree_so_far(
  rules: [Rule],
  low: Detail,
  split_detail: Detail,
  coarse: [Part],
  fine: [Part],
  count: Int,
) -> Bool {
  0 <= count <= min(coarse.size, fine.size)
    and seen_at(marks_of_all(rules, coarse[..count], split_detail), low)
      == seen_at(marks_of_all(rules, fine[..count], split_detail), low)
    and every i in 0..count { refines(fine[i], coarse[i]) }
}

proof fn one_more_agrees(
  rules: [Rule],
  low: Detail,
  split_detail: Detail,
  coarse: [Part],
  fine: [Part],
  at: Int,
) {
  require agree_so_far(rules, low, split_detail, coarse, fine, at)
    and at < min(coarse.size, fine.size)
  require refines(fine[at], coarse[at])
  require seen_at(marks_of(rules, coarse[at], split_detail), low)
    == seen_at(marks_of(rules, fine[at], split_detail), low)
  claim agree_so_far(rules, low, split_detail, coarse, fine, at + 1)
}

// `more` asks for at least as much detail as `less`, and any other lines that it has are finer.
spec fn differ_only_in_detail(less: Setting, more: Setting) -> Bool {
  less.parent_detail <= less.asked_detail <= more.asked_detail
    and less.parent_detail == more.parent_detail
    and less.others == more.others
    and seen_at(less.lines, less.asked_detail) == seen_at(more.lines, less.asked_detail)
}

proof fn finer_tree_refines(
  grammar: Grammar,
  less: Setting,
  coarse: Part,
  more: Setting,
  fine: Part,
) {
  require differ_only_in_detail(less, more) and site_of(coarse) == site_of(fine)
  require follows_rules(grammar, less, coarse) and follows_rules(grammar, more, fine)

  spec (rules, low) = (grammar.rules, less.asked_detail)
  claim refines(fine, coarse)
  claim seen_at(marks_of(rules, coarse, less.parent_detail), low)
    == seen_at(marks_of(rules, fine, less.parent_detail), low)

  spec rule = rules[coarse.rule]
  spec split_detail = less.split_detail_of(grammar, coarse)
  if rule.alternatives.value.is_empty() { return }
  if rule.detail > low {
    marks_are_unseen(rules, fine, less.parent_detail, low)
    return
  }

  coarser_sees_less(less.lines, split_detail, low)
  coarser_sees_less(more.lines, split_detail, low)
  spec seen = seen_at(less.lines, split_detail)
  choice_is_unique(grammar, rule.alternatives.value, coarse, fine, less.others, seen, split_detail)
  prove own_marks(rules, coarse, split_detail) == own_marks(rules, fine, split_detail)
  prove every n in 0..=coarse.children.size {
    agree_so_far(rules, low, split_detail, coarse.children, fine.children, n)
  } by {
    if n > 0 {
      spec i = n - 1
      children_differ_only_in_detail(grammar, less, coarse, more, fine, i)
      finer_tree_refines(
        grammar,
        less.of_child(grammar, coarse, i),
        coarse.children[i],
        more.of_child(grammar, fine, i),
        fine.children[i],
      )
      one_more_agrees(rules, low, split_detail, coarse.children, fine.children, i)
    }
  }

  prove agree_so_far(rules, low, split_detail, coarse.children, fine.children, coarse.children.size)
}

proof fn children_differ_only_in_detail(
  grammar: Grammar,
  less: Setting,
  coarse: Part,
  more: Setting,
  fine: Part,
  at: Int,
) {
  spec (rules, split_detail) = (grammar.rules, less.split_detail_of(grammar, coarse))

  require differ_only_in_detail(less, more) and split_detail <= less.asked_detail
  require coarse.rule == fine.rule and sites_of(coarse.children) == sites_of(fine.children)
  require own_marks(rules, coarse, split_detail) == own_marks(rules, fine, split_detail)
  require agree_so_far(rules, less.asked_detail, split_detail, coarse.children, fine.children, at)
  require at < coarse.children.size

  claim differ_only_in_detail(less.of_child(grammar, coarse, at), more.of_child(grammar, fine, at))
}

proof fn coarser_sees_less(lines: [Line], split_detail: Int, higher: Int) {
  require split_detail <= higher
  claim seen_at(lines, split_detail) == seen_at(seen_at(lines, higher), split_detail)
}

// Whatever a tree marks is at its own level or a finer one.
proof fn marks_are_unseen(rules: [Rule], part: Part, parent_detail: Detail, low: Detail) {
  require parent_detail > low or (rules.get(part.rule) is some(rule) and rule.detail > low)
  claim seen_at(marks_of(rules, part, parent_detail), low).is_empty()

  if rules.get(part.rule) is some(rule) {
    spec split_detail = max(parent_detail, rule.detail)
    prove every child in part.children {
      seen_at(marks_of(rules, child, split_detail), low).is_empty()
    } by {
      marks_are_unseen(rules, child, split_detail, low)
    }

    prove every n in 0..=part.children.size {
      seen_at(marks_of_all(rules, part.children[..n], split_detail), low).is_empty()
    }
  }
}

proof fn choice_is_unique(
  grammar: Grammar,
  alternatives: [Alternative],
  a: Part,
  b: Part,
  others: [Bounds],
  seen: [Line],
  split_detail: Detail,
) {
  require site_of(a) == site_of(b)
  require takes_first_that_suits(grammar, alternatives, a, others, seen, split_detail)
  require takes_first_that_suits(grammar, alternatives, b, others, seen, split_detail)
  claim a.outcome == b.outcome and sites_of(a.children) == sites_of(b.children)

  if a.outcome is :split(choice) {
    suited_is_not_ruled_out(
      grammar,
      alternatives[choice.alternative],
      site_of(a),
      others,
      seen,
      split_detail,
      sites_of(a.children),
    )
  }

  if b.outcome is :split(choice) {
    spec chosen = alternatives[choice.alternative]
    suited_is_not_ruled_out(
      grammar,
      chosen,
      site_of(b),
      others,
      seen,
      split_detail,
      sites_of(b.children),
    )
    pieces_are_unique(
      chosen,
      site_of(b),
      grammar.guide_reaches,
      seen,
      split_detail,
      sites_of(a.children),
      sites_of(b.children),
    )
  }
}

proof fn suited_is_not_ruled_out(
  grammar: Grammar,
  alternative: Alternative,
  site: Site,
  others: [Bounds],
  seen: [Line],
  split_detail: Detail,
  pieces: [Site],
) {
  require suits(grammar, alternative, site, others, seen, split_detail, pieces)
  claim not is_ruled_out(grammar, alternative, site, others, seen, split_detail)

  spec reaches = grammar.guide_reaches
  prove every other: List<Site> {
    if gives(alternative, site, reaches, seen, split_detail, other) { other == pieces }
  } by {
    pieces_are_unique(alternative, site, reaches, seen, split_detail, other, pieces)
  }
}

proof fn pieces_are_unique(
  alternative: Alternative,
  site: Site,
  reaches: [Length],
  seen: [Line],
  split_detail: Detail,
  a: [Site],
  b: [Site],
) {
  require gives(alternative, site, reaches, seen, split_detail, a)
    and gives(alternative, site, reaches, seen, split_detail, b)
  claim a == b

  spec toward = site.face(alternative.split.toward)
  spec track = Track { origin: origin_of(site.bounds, toward), toward, split_detail }
  if row_length(alternative, site.bounds.length(toward.axis)) is some(length) {
    layout_is_unique(
      alternative.split,
      length,
      track,
      reaches,
      seen,
      lengths_of(a, toward)[..originals_in(alternative, a.size)],
      lengths_of(b, toward)[..originals_in(alternative, b.size)],
    )
  }

  originals_decide_the_rest(
    alternative,
    lengths_of(a, toward),
    lengths_of(b, toward),
    site.bounds.length(toward.axis),
  )
  prove every n in 0..=a.size {
    reached(site.bounds, toward, bounds_of(a), n) == reached(site.bounds, toward, bounds_of(b), n)
  }

  prove every i in 0..a.size { a[i].bounds == b[i].bounds }
}
