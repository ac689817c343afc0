// Applies a grammar's rules to boxes.

import ./geometry { Bounds, Face, slice }
import ./parse { Grammar, rule_id }
import ./rules { Alternative, Rule, RuleId }
import ./rows { lay_out, row_size }
import ./tree { Choice, Part, new_part }

// A rule may use itself, so it may never stop. A tree of this depth still fits on the stack.
pub const max_levels = 1000

// A box to begin from, and the label whose rule applies to it.
pub data Start { label: Text, bounds: Bounds }

pub data Options {
  // The most parts that the trees may have in all, so that a slip in a size can't use up memory.
  max_parts: Size = 10_000_000,
}

pub type Problem = unknown_label(Text) | too_deep(Text) | too_many_parts(Size)

pub Problem is Shown {
  fn text(self) -> Text {
    match self {
      :unknown_label(label) => "the grammar has no part called {label}"
      :too_deep(label) =>
        "{label} is over {max_levels} levels deep: does a rule use itself without end?"
      :too_many_parts(limit) => "the rules need more parts than max_parts, which is {limit}"
    }
  }
}

// Returns a tree for each start, in the same order.
pub fn grow_all(grammar: Grammar, starts: [Start], options: Options) -> List<Part> fails Problem {
  var progress = Progress { options, parts_left: options.max_parts }
  progress.count_parts(starts.size)

  var trees = List<Part>()
  for start in starts {
    rule = rule_id(grammar, start.label) else fail :unknown_label(start.label)
    trees.push(grow(grammar.rules, Site { rule, bounds: start.bounds }, 1, edit progress))
  }

  trees
}

// A box that has its place and its label, and is waiting for its rule.
data Site { rule: RuleId, bounds: Bounds }

// How an alternative would split a site.
data Plan { toward: Face, pieces: List<Site> }

// What one call keeps track of across all of its trees.
data Progress { options: Options, parts_left: Size }

fn Progress.count_parts(edit self, count: Size) fails Problem {
  if count > @parts_left { fail :too_many_parts(@options.max_parts) }
  @parts_left -= count
}

fn grow(rules: [Rule], site: Site, level: Int, edit progress: Progress) -> Part fails Problem {
  rule = rules[site.rule]
  if level > max_levels { fail :too_deep(rule.label) }
  if rule.alternatives.is_empty() {
    return new_part(rule.label, site.rule, site.bounds, :finished)
  }

  for index, alternative in rule.alternatives {
    plan = plan_for(alternative, site, progress) else continue
    progress.count_parts(plan.pieces.size)

    var children = List<Part>()
    children.reserve(plan.pieces.size)
    for piece in plan.pieces { children.push(grow(rules, piece, level + 1, edit progress)) }

    choice = Choice { alternative: index, toward: plan.toward }
    return new_part(rule.label, site.rule, site.bounds, :split(choice), children)
  }

  new_part(rule.label, site.rule, site.bounds, :no_fit)
}

// Returns none if the alternative doesn't suit the site.
fn plan_for(alternative: Alternative, site: Site, progress: Progress) -> Plan? fails Problem {
  split = alternative.split
  length = site.bounds.length(split.toward.axis)
  size = try row_size(split, length)

  // This comes before the row is built, since that alone could use up memory.
  if size > progress.options.max_parts { fail :too_many_parts(progress.options.max_parts) }
  lengths = try lay_out(split, size, length)

  var pieces = List<Site>(), offset = 0
  for i, piece_length in lengths {
    bounds = slice(site.bounds, split.toward, offset, piece_length)
    pieces.push(Site { rule: split.piece(lengths.size, i).rule, bounds })
    offset += piece_length
  }

  Plan { toward: split.toward, pieces }
}
