// The terms and lemmas of grow.stet's proofs.

part of grow

// The part, which is piece number `at`, is clear of the other solid pieces and of what's outside.
spec fn is_clear_among(
  rules: [Rule],
  part: Part,
  pieces: [Site],
  at: Int,
  outside: [Bounds],
) -> Bool {
  is_clear_within(rules, part)
    and (every other in outside { is_clear_of(rules, part, other) })
    and every j, other in pieces {
      j == at or other.rule == empty_rule or is_clear_of(rules, part, other.bounds)
    }
}

// The first pieces of a split have grown into `parts`, each by its own rule.
spec fn pieces_follow_rules(
  grammar: Grammar,
  inside: Setting,
  pieces: [Site],
  parts: [Part],
) -> Bool {
  every i, part in parts {
    follows_rules(grammar, inside.of_piece(grammar, pieces, parts[..i]), part)
  }
}

proof fn one_more_piece(
  grammar: Grammar,
  inside: Setting,
  pieces: [Site],
  parts: [Part],
  next: Part,
) {
  require pieces_follow_rules(grammar, inside, pieces, parts)
  require follows_rules(grammar, inside.of_piece(grammar, pieces, parts), next)
  claim pieces_follow_rules(grammar, inside, pieces, parts + [next])
}

proof fn one_more_tree(
  grammar: Grammar,
  asked_detail: Detail,
  trees: [Part],
  next: Part,
  boxes: [Bounds],
  given: [Line],
) {
  require trees_follow_rules(grammar, asked_detail, trees, boxes, given) and trees.size < boxes.size
  require follows_rules(grammar, start_setting(grammar, asked_detail, trees, boxes, given), next)
  claim trees_follow_rules(grammar, asked_detail, trees + [next], boxes, given)
}
