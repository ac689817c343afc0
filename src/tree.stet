// The tree of placed parts that a grammar makes.

import ./geometry {
  Bounds, Face, Facing, mirror_face, mirror_facing, outer_face, outer_facing, tile,
}
import ./rules { Piece, Role, RuleId, empty_rule }

// What a part's rule did with it. It's `finished` if the rule has no alternatives, `coarse` if the
// rule is for a higher level of detail, and `no_fit` if no alternative suited it.
pub type Outcome = split(Choice) | finished | coarse | no_fit

// Which of its rule's alternatives split a part, counting from 0, and which way the pieces run.
pub data Choice { alternative: Size, toward: Face }

// A box that has its place and its label, and is waiting for its rule.
pub data Site { rule: RuleId, bounds: Bounds, facing: Facing, mirrored: Bool }

// Returns where the face that the site's rule calls `own` is, as seen from outside it.
pub fn Site.face(self, own: Face) -> Face {
  outer_face(@facing, if @mirrored { mirror_face(own) } else { own })
}

// Returns the site of one of this site's pieces. A twin is the mirror image of what it would be.
pub fn Site.child(self, piece: Piece, role: Role, bounds: Bounds) -> Site {
  mirrored = @mirrored != (role == :twin)
  turn = if mirrored { mirror_facing(piece.facing) } else { piece.facing }
  Site { rule: piece.rule, bounds, facing: outer_facing(@facing, turn), mirrored }
}

// Its bounds and directions are in the starting boxes' coordinates, however it's turned or
// mirrored.
pub type Part {
  pub readonly label: Text,
  pub readonly bounds: Bounds,
  pub readonly facing: Facing,
  pub readonly mirrored: Bool,  // Whether its own left and right are swapped.
  pub readonly outcome: Outcome,
  pub readonly children: List<Part>,
  internal readonly rule: RuleId,
}
  // The pieces of a split fill their parent exactly.
  claim are_pieces_of(@bounds, @outcome, @children)

spec fn are_pieces_of(whole: Bounds, outcome: Outcome, children: [Part]) -> Bool {
  :split(choice) = outcome else return children.is_empty()
  tile(whole, choice.toward, children.map(child => child.bounds))
}

// How many parts the trees have, at every depth.
pub spec fn part_count(trees: [Part]) -> Int { trees.sum(tree => size_of(tree)) }

pub spec fn size_of(tree: Part) -> Int { 1 + tree.children.sum(child => size_of(child)) }

// No part is more than this many levels down, counting the tree's own as the first.
pub spec fn has_levels_within(tree: Part, levels: Int) -> Bool {
  levels >= 1 and every child in tree.children { has_levels_within(child, levels - 1) }
}

// Whether this is open air, which a rule asked for by the label `empty`.
pub fn Part.is_empty(self) -> Bool { @rule == empty_rule }

// Returns what there is to draw or build: the parts that aren't split or empty, in the rules'
// order.
pub fn Part.solids(self) -> List<Part> {
  claim result == leaves_of(self).filter(part => not part.is_empty())
  claim never panics except ["deep recursion"]
  claim terminates

  var solids = List<Part>()
  @add_solids(edit solids)
  solids
}

spec fn leaves_of(part: Part) -> [Part] {
  if part.outcome is :split(_) { part.children.flat_map(child => leaves_of(child)) } else { [part] }
}

fn Part.add_solids(self, edit solids: List<Part>) {
  claim solids == old solids + leaves_of(self).filter(part => not part.is_empty())

  if @children.is_empty() and not @is_empty() { solids.push(self) }
  spec before = solids
  for i, child in @children {
    invariant solids
      == before
        + @children[..i].flat_map(each => leaves_of(each)).filter(part => not part.is_empty())

    child.add_solids(edit solids)
  }
}

internal fn new_part(
  label: Str,
  site: Site,
  outcome: Outcome,
  take children: List<Part> = [],
) -> Part {
  proved require are_pieces_of(site.bounds, outcome, children)

  Part {
    label,
    bounds: site.bounds,
    facing: site.facing,
    mirrored: site.mirrored,
    outcome,
    children,
    rule: site.rule,
  }
}
