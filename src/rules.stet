// A grammar's rules, as data. parse.stet reads them from text. Their faces and axes are those of
// the box that they're applied to, however it's turned or mirrored.

import ./geometry { Axis, Face, Facing, Length }
import ./sizing { Sizing, allows }

// A position in a grammar's list of rules.
pub type RuleId = Size

// A position in a grammar's list of guides.
pub type GuideId = Size

// Every grammar's first rule is `empty`, which stands for open air.
pub const empty_rule: RuleId = 0

// A level of detail, where 0 is the coarsest. An `asked_detail` is the one in the caller's options.
// A `split_detail` is a split's own, which is the highest `detail` of its rule and those above it.
pub type Detail = Int where it >= 0

// What becomes of a box with this label. A rule with no alternatives is a finished part.
pub data Rule {
  label: Text,
  open_faces: List<Face> = [],
  detail: Detail = 0,  // At any lower level, the box is left whole.
  alternatives: Frozen<List<Alternative>> = Frozen.of([]),  // Shared by the labels of one `part`.
}

// A mirror's `split` is its first half.
pub data Alternative { split: Split, symmetry: Symmetry = :plain, conditions: List<Condition> = [] }
  where symmetry is :plain or split.toward == :right,
    symmetry is not :mirror_around(Piece { step: some(_), .. })

pub type Symmetry = plain | mirror | mirror_around(Piece)

// What a child is to its alternative, and which of its ends a `mark` draws a line at.
pub table Role | marks_near_end: Bool | marks_far_end: Bool {
  original     | false                | true
  middle       | true                 | true
  twin         | true                 | false
}

pub type Condition = at_least(Axis, Length) | open(Face) | hidden(Face)

// The pieces are laid out in order, toward a face of the box. Those in `repeated` come at least
// once.
pub type Split {
  pub readonly toward: Face,
  pub readonly before: List<Piece>,
  pub readonly repeated: List<Piece>,
  pub readonly after: List<Piece>,
  // Its length with one repeat, and each piece at its minimum in whole steps. Every box that tries
  // the split asks for this, so it's added up just once.
  pub readonly shortest_in_steps: i128,
}
  // Some piece has to take what the steps leave over.
  where any_gives_way(before, repeated, after) or not any_has_step(before, repeated, after)
  claim @shortest_in_steps
    == least_in_steps(@before) + least_in_steps(@repeated) + least_in_steps(@after)

pub fn Split.new(
  toward: Face,
  take before: List<Piece>,
  take repeated: List<Piece> = [],
  take after: List<Piece> = [],
) -> Split {
  proved require any_gives_way(before, repeated, after) or not any_has_step(before, repeated, after)

  shortest_in_steps =
    minimum_in_steps(before) + minimum_in_steps(repeated) + minimum_in_steps(after)
  Split { toward, before, repeated, after, shortest_in_steps }
}

// A text may have any number of pieces, so their sum can be too much for an Int.
pub fn minimum_in_steps(pieces: [Piece]) -> i128 {
  claim result == least_in_steps(pieces)

  pieces.sum(piece => i128(piece.sizing_in_steps().minimum))
}

pub spec fn least_in_steps(pieces: [Piece]) -> Int {
  claim result >= pieces.size

  pieces.sum(piece => piece.least_in_steps())
}

pub data Piece {
  sizing: Sizing,        // As it's written, without regard to any step.
  step: Length? = none,  // What the piece's length has to be a multiple of.
  rule: RuleId,
  facing: Facing = :front,
  snap: GuideId? = none,  // The guide that the piece's far end lines up with.
  mark: GuideId? = none,  // The guide that gets a new line at the piece's far end.
} where sizing.minimum <= sizing.ideal, sizing.stretches or step is none

// Returns the piece's sizing, with its minimum rounded up to a whole number of steps. Otherwise
// rounding its share down could take it below that minimum, or to nothing.
pub fn Piece.sizing_in_steps(self) -> Sizing {
  claim result.minimum == @least_in_steps()

  step = @step else return @sizing
  Sizing { ..@sizing, minimum: @sizing.minimum.round_up(step) }
}

// The first whole number of steps that's at least the minimum as it's written.
pub spec fn Piece.least_in_steps(self) -> Int {
  claim @sizing.minimum <= result < @sizing.minimum + (@step else 1)

  step = @step else return @sizing.minimum
  @sizing.minimum.ceil_div(step) * step
}

// A fixed piece has just its size, and a stretchy one at least its minimum in whole steps.
pub spec fn Piece.allows(self, length: Int) -> Bool {
  allows(@sizing, length) and length >= @least_in_steps()
}

// Whether the piece can take any length from its minimum up.
pub fn Piece.gives_way(self) -> Bool { @sizing.stretches and @step is none }

pub fn any_gives_way(before: [Piece], repeated: [Piece], after: [Piece]) -> Bool {
  before.any(piece => piece.gives_way())
    or repeated.any(piece => piece.gives_way())
    or after.any(piece => piece.gives_way())
}

pub fn any_has_step(before: [Piece], repeated: [Piece], after: [Piece]) -> Bool {
  before.any(piece => piece.step is not none)
    or repeated.any(piece => piece.step is not none)
    or after.any(piece => piece.step is not none)
}

pub fn Split.has_steps(self) -> Bool { any_has_step(@before, @repeated, @after) }

pub fn Split.has_snaps(self) -> Bool {
  @before.any(piece => piece.snap is not none)
    or @repeated.any(piece => piece.snap is not none)
    or @after.any(piece => piece.snap is not none)
}

// Returns piece number `at`, when the split is written out as a row of `size` pieces.
pub fn Split.piece(self, size: Size, at: Size) -> read Piece {
  proved require is_row_size(self, size) and at < size
  claim piece_at(self, size, at) == some(result)

  if at < @before.size { return @before[at] }
  if at >= size - @after.size { return @after[at - (size - @after.size)] }
  @repeated[(at - @before.size) % @repeated.size]
}

pub spec fn piece_at(split: Split, size: Int, at: Int) -> Piece? {
  if at < split.before.size { return try split.before.get(at) }
  if at >= size - split.after.size { return try split.after.get(at - (size - split.after.size)) }
  if split.repeated.is_empty() { return none }
  try split.repeated.get((at - split.before.size) % split.repeated.size)
}

// A row of this size has every piece, and the repeated ones a whole number of times.
pub spec fn is_row_size(split: Split, size: Int) -> Bool {
  repeats = size - split.before.size - split.after.size
  if split.repeated.is_empty() {
    repeats == 0
  } else {
    repeats > 0 and repeats % split.repeated.size == 0
  }
}

// Returns how many children there are, when the split is written out as a row of `size` pieces.
pub fn Alternative.child_count(self, size: Size) -> Int {
  match @symmetry {
    :plain => size
    :mirror => 2 * size
    :mirror_around(_) => 2 * size + 1
  }
}

// Returns the role of child number `at`, out of `count`.
pub fn Alternative.role(self, count: Size, at: Size) -> Role {
  claim if at < count { result == role_at(self, count, at) }

  if @symmetry is :plain or at < count / 2 { return :original }
  if at == count - 1 - at { :middle } else { :twin }
}

// Returns the piece that child number `at` is made from, out of `count`.
pub fn Alternative.child(self, count: Size, at: Size) -> read Piece {
  proved require is_child_count(self, count) and at < count
  claim child_at(self, count, at) == some(result)

  if @symmetry is :plain { return @split.piece(count, at) }
  if @symmetry is :mirror_around(middle) and at == count / 2 { return middle }
  @split.piece(count / 2, min(at, count - 1 - at))
}

// How many of the children are the pieces in the brackets.
pub spec fn originals_in(alternative: Alternative, count: Int) -> Int {
  if alternative.symmetry is :plain { count } else { count / 2 }
}

pub spec fn is_child_count(alternative: Alternative, count: Int) -> Bool {
  is_row_size(alternative.split, originals_in(alternative, count)) and match alternative.symmetry {
    :plain => true
    :mirror => count % 2 == 0
    :mirror_around(_) => count % 2 == 1
  }
}

pub spec fn role_at(alternative: Alternative, count: Int, at: Int) -> Role {
  size = originals_in(alternative, count)
  if at < size { :original } else if at < count - size { :middle } else { :twin }
}

pub spec fn child_at(alternative: Alternative, count: Int, at: Int) -> Piece? {
  size = originals_in(alternative, count)
  match role_at(alternative, count, at) {
    :original => piece_at(alternative.split, size, at)
    :middle => if alternative.symmetry is :mirror_around(middle) { middle } else { none }
    :twin => piece_at(alternative.split, size, count - 1 - at)
  }
}

// Every label and guide that these rules use is among the first `rule_count` and `guide_count`.
pub spec fn are_linked(rules: [Rule], rule_count: Int, guide_count: Int) -> Bool {
  every rule in rules {
    every alternative in rule.alternatives.value { alternative.is_linked(rule_count, guide_count) }
  }
}

pub spec fn Alternative.is_linked(self, rule_count: Int, guide_count: Int) -> Bool {
  @split.is_linked(rule_count, guide_count)
    and (if @symmetry is :mirror_around(middle) { middle.is_linked(rule_count, guide_count) })
}

pub spec fn Split.is_linked(self, rule_count: Int, guide_count: Int) -> Bool {
  (every piece in @before { piece.is_linked(rule_count, guide_count) })
    and (every piece in @repeated { piece.is_linked(rule_count, guide_count) })
    and (every piece in @after { piece.is_linked(rule_count, guide_count) })
}

pub spec fn Split.uses_guides_below(self, guide_count: Int) -> Bool {
  every piece in @before + @repeated + @after {
    if piece.snap is some(guide) { guide < guide_count }
  }
}

pub spec fn Split.never_snaps(self) -> Bool { @uses_guides_below(0) }

pub spec fn Piece.is_linked(self, rule_count: Int, guide_count: Int) -> Bool {
  @rule < rule_count
    and (if @snap is some(guide) { guide < guide_count })
    and (if @mark is some(guide) { guide < guide_count })
}

pub proof fn children_are_linked(
  alternative: Alternative,
  count: Int,
  rule_count: Int,
  guide_count: Int,
) {
  require alternative.is_linked(rule_count, guide_count)
  claim every at in 0..count {
    if child_at(alternative, count, at) is some(piece) { piece.rule < rule_count }
  }
}
