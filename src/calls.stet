// What a caller gives to `apply`, and the ways in which a call can fail.

import ./geometry { Axis, Bounds, Coordinate, Face, Facing }
import ./rules { Detail }

// A rule may use itself, so it may never stop. A tree of this depth still fits on the stack.
pub const max_levels = 1000

// A box to begin from, and the label whose rule applies to it.
pub data Start { label: Text, bounds: Bounds, facing: Facing = :front, mirrored: Bool = false }

// A line of one of the grammar's guides: the plane where `axis` has this coordinate.
pub data GuideLine { guide: Text, axis: Axis, at: Coordinate }

pub data Options {
  // Only rules of this level of detail or less are applied. By default, all of them are.
  detail: Detail = Int.max_value(),
  guide_lines: List<GuideLine> = [],
  // The most parts that the trees may have in all, so that a slip in a size can't use up memory.
  max_parts: Size = 10_000_000,
  // The most pieces that may be laid out and then dropped because one needs a face that's hidden,
  // so that such a slip can't stall the caller either.
  max_rejected: Size = 100_000_000,
}

pub type Problem =
  | unknown_label(Text)
  | unknown_guide(Text)
  | hidden_start(Size, Face)
  | too_deep(Text)
  | too_many_parts(Size)
  | too_many_rejected(Size)

pub Problem is Shown {
  fn text(self) -> Text {
    match self {
      :unknown_label(label) => "the grammar has no part called {label}"
      :unknown_guide(name) => "the grammar has no guide called {name}"
      :hidden_start(index, face) =>
        "start {index} needs an open {face.name}, but another start is against it"
      :too_deep(label) =>
        "{label} is over {max_levels} levels deep: does a rule use itself without end?"
      :too_many_parts(limit) => "the rules need more parts than max_parts, which is {limit}"
      :too_many_rejected(limit) =>
        "the rules try and reject more pieces than max_rejected, which is {limit}"
    }
  }
}
