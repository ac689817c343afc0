// Why the pieces of a tree keep to their steps. Only claims use this file.

import ./choices {
  Setting, follows_rules, gives, lengths_of, site_of, sites_of, start_setting, trees_follow_rules,
}
import ../geometry { Bounds, Length }
import ../guides { Line, seen_at }
import ../mirrors { are_child_lengths }
import ../parse { Grammar }
import ../rows { keeps_steps }
import ../rules { Alternative, Detail, child_at, originals_in }
import ../tree { Part, Site }

// In every split of the tree, the children keep to the steps of the alternative that was chosen.
pub spec fn steps_are_kept(grammar: Grammar, part: Part) -> Bool {
  :split(choice) = part.outcome else return true
  chosen =
    grammar.rules.get(part.rule)?.alternatives.value.get(choice.alternative) else return false
  are_in_steps(chosen, lengths_of(sites_of(part.children), choice.toward))
    and every child in part.children { steps_are_kept(grammar, child) }
}

// A child with a step is a whole number of steps, and as long as its piece's other repeats and
// twins.
spec fn are_in_steps(chosen: Alternative, lengths: [Length]) -> Bool {
  opaque
  every i in 0..lengths.size {
    if child_at(chosen, lengths.size, i) is some(piece) and piece.step is some(step) {
      lengths[i] % step == 0 and every j in 0..lengths.size {
        if child_at(chosen, lengths.size, j) == some(piece) { lengths[j] == lengths[i] }
      }
    }
  }
}

pub proof fn all_steps_are_kept(
  grammar: Grammar,
  asked_detail: Detail,
  trees: [Part],
  boxes: [Bounds],
  given: [Line],
) {
  require trees_follow_rules(grammar, asked_detail, trees, boxes, given)
  claim every i, tree in trees { steps_are_kept(grammar, tree) } by {
    grown_steps_are_kept(
      grammar,
      start_setting(grammar, asked_detail, trees[..i], boxes, given),
      tree,
    )
  }
}

proof fn grown_steps_are_kept(grammar: Grammar, setting: Setting, part: Part) {
  require follows_rules(grammar, setting, part)
  claim steps_are_kept(grammar, part)

  :split(choice) = part.outcome else return
  spec split_detail = setting.split_detail_of(grammar, part)
  pieces_are_in_steps(
    grammar.rules[part.rule].alternatives.value[choice.alternative],
    site_of(part),
    grammar.guide_reaches,
    seen_at(setting.lines, split_detail),
    split_detail,
    sites_of(part.children),
  )
  prove every i, child in part.children { steps_are_kept(grammar, child) } by {
    grown_steps_are_kept(grammar, setting.of_child(grammar, part, i), child)
  }
}

proof fn pieces_are_in_steps(
  chosen: Alternative,
  site: Site,
  reaches: [Length],
  seen: [Line],
  split_detail: Detail,
  pieces: [Site],
) {
  require gives(chosen, site, reaches, seen, split_detail, pieces)

  spec toward = site.face(chosen.split.toward)
  claim are_in_steps(chosen, lengths_of(pieces, toward))

  twins_keep_steps(chosen, lengths_of(pieces, toward), site.bounds.length(toward.axis))
}

// A twin has its piece's length, and a middle has no step.
proof fn twins_keep_steps(chosen: Alternative, lengths: [Length], total: Int) {
  require are_child_lengths(chosen, lengths, total)

  spec row = lengths[..originals_in(chosen, lengths.size)]

  require keeps_steps(chosen.split, row)

  claim are_in_steps(chosen, lengths)
}
