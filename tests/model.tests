// Compares whole trees with those of a slow, plain model of README.md and NOTES.md. The model looks
// at every unit, every repeat count and every line, and shares no code with the package.

import boxsplit { Axis, Bounds, Choice, Face, Facing, Options, Outcome, Part, Problem, Span }
import ./scenes {
  Alternative, Condition, Piece, Scene, all_parts, cells, direction_of, name_of, random_mirror,
  random_row, random_scene, outward, with_steps,
}

data Spot { label: Int, bounds: Bounds, facing: Facing, mirrored: Bool }
data Line { guide: Text, axis: Axis, at: Int, detail: Int }

// One part of a tree, without its children.
data Entry { label: Text, bounds: Bounds, facing: Facing, mirrored: Bool, outcome: Outcome }

// What one stage of a call counts toward its limits. `tried` is a split's size at its usual count.
data Cost { tried: Int = 0, kept: Int = 0, rejected: Int = 0 }

// `entries` lists each part before its pieces. The model has no limits, and just lists its `costs`.
data Model {
  scene: Scene,
  asked_detail: Int,
  lines: List<Line>,
  entries: List<Entry> = [],
  costs: List<Cost>,
}

// The box that's being split, the way that its pieces run, and the split's level of detail.
data Run { bounds: Bounds, toward: Face, split_detail: Int }

fn Run.length(self) -> Int { @bounds.length(@toward.axis) }

fn Run.coordinate(self, offset: Int) -> Int {
  span = @bounds.span(@toward.axis)
  if @toward.is_high { span.low + offset } else { span.high - offset }
}

fn Run.slice(self, from: Int, to: Int) -> Bounds {
  (a, b) = (@coordinate(from), @coordinate(to))
  span = Span { low: min(a, b), high: max(a, b) }
  match @toward.axis {
    :x => Bounds { ..@bounds, x: span }
    :y => Bounds { ..@bounds, y: span }
    :z => Bounds { ..@bounds, z: span }
  }
}

fn has_unit(bounds: Bounds, x: Int, y: Int, z: Int) -> Bool {
  bounds.x.low <= x < bounds.x.high
    and bounds.y.low <= y < bounds.y.high
    and bounds.z.low <= z < bounds.z.high
}

fn Spot.is_open(self, face: Face, others: [Bounds]) -> Bool {
  (dx, dy, dz) = outward(@facing, @mirrored, face)
  every (x, y, z) in cells(@bounds) {
    has_unit(@bounds, x + dx, y + dy, z + dz)
      or not others.any(other => has_unit(other, x + dx, y + dy, z + dz))
  }
}

fn Spot.meets(self, condition: Condition, others: [Bounds]) -> Bool {
  match condition {
    :at_least(axis, length) => @bounds.length(direction_of(@facing, @mirrored, axis).axis) >= length
    :open(face) => @is_open(face, others)
    :hidden(face) => not @is_open(face, others)
  }
}

fn fits(row: [Piece], length: Int) -> Bool {
  spare = length - row.sum(piece => piece.minimum)
  spare == 0 or (spare > 0 and row.any(piece => piece.stretches))
}

// Returns each piece's exact share, as fractions with one denominator, in a row that fits.
fn exact_shares(row: [Piece], length: Int) -> (List<Int>, Int) {
  room = length - row.sum(piece => if piece.stretches { 0 } else { piece.minimum })
  weight = max(row.sum(piece => if piece.stretches { piece.ideal } else { 0 }), 1)
  for i, piece in row {
    if piece.stretches and room * piece.ideal < weight * piece.minimum {
      return exact_shares(row[..i] + [Piece { ..piece, stretches: false }] + row[i + 1..], length)
    }
  }

  (
    row.map(piece => if piece.stretches { room * piece.ideal } else { weight * piece.minimum }),
    weight,
  )
}

// Returns where each piece ends, with no guides, in a row that fits.
fn even_cuts(row: [Piece], length: Int) -> List<Int> {
  (shares, denominator) = exact_shares(row, length)
  List.filled_by(row.size, i => (2 * shares[..i + 1].sum() + denominator) / (2 * denominator))
}

// Each piece with a step becomes a fixed one, of as many steps as its exact share holds.
fn rounded_down(row: [Piece], length: Int) -> List<Piece> {
  (shares, denominator) = exact_shares(row, length)
  List.filled_by(row.size, i => {
    step = row[i].step else return row[i]
    var size = 0
    while (size + step) * denominator <= shares[i] { size += step }
    Piece { ..row[i], minimum: size, stretches: false }
  })
}

fn with_minimums_in_steps(take row: List<Piece>) -> List<Piece> {
  for edit piece in row {
    while piece.minimum % (piece.step else 1) != 0 { piece.minimum += 1 }
  }

  row
}

// `score` counts the cuts that are on a line, less those that a minimum size keeps off one.
// `met` has those lines, by guide and offset. The last `twins` pieces of the row are twins.
data Layout {
  row: List<Piece>,
  cuts: List<Int> = [],
  has_miss: Bool = false,
  score: Int = 0,
  met: Set<(Text, Int)> = Set(),
  twins: Int = 0,
}

fn Model.lined_up(self, pieces: [Piece], run: Run) -> Layout {
  row = rounded_down(pieces, run.length())
  even = even_cuts(row, run.length())
  var layout = Layout { row }
  for i, piece in row {
    guide = piece.snap else continue
    (behind, ahead, from) = (row[layout.cuts.size..i + 1], row[i + 1..], layout.cuts.last() else 0)
    if not behind.any(each => each.stretches) or not ahead.any(each => each.stretches) { continue }

    in_reach = List.filled_by(run.length() - 1, n => n + 1).filter(cut => {
      (cut - even[i]).abs() <= @scene.reaches[guide] and @lines.any(line => {
        (line.guide, line.axis, line.at) == (guide, run.toward.axis, run.coordinate(cut))
          and line.detail <= run.split_detail
      })
    })

    allowed = in_reach.filter(cut => fits(behind, cut - from) and fits(ahead, run.length() - cut))
    if allowed.min_by(cut => ((cut - even[i]).abs(), run.coordinate(cut))) is some(to) {
      layout.cuts.append(even_cuts(behind, to - from).map(cut => from + cut))
      layout.score += 1
      layout.met.add((guide, to))
    } else {
      layout.has_miss = true
      if not in_reach.is_empty() { layout.score -= 1 }
    }
  }

  last = layout.cuts.last() else 0
  layout.cuts.append(even_cuts(row[layout.cuts.size..], run.length() - last).map(cut => last + cut))
  layout
}

fn counts_that_fit(length: Int, row_of: fn(Int) -> List<Piece>) -> List<Int> {
  List.filled_by(length, n => n + 1).filter(n => fits(row_of(n), length))
}

fn usual_count(counts: [Int], length: Int, row_of: fn(Int) -> List<Piece>) -> Int? {
  try counts.min_by(n => ((row_of(n).sum(each => each.ideal) - length).abs(), -n))
}

fn Model.layout(edit self, alternative: Alternative, run: Run) -> Layout? {
  counts = counts_that_fit(run.length(), n => with_minimums_in_steps(alternative.row(n)))
  nearest = try usual_count(counts, run.length(), n => alternative.row(n))
  usual = @lined_up(with_minimums_in_steps(alternative.row(nearest)), run)
  @costs.push(Cost { tried: alternative.whole_row(nearest).size })
  if not usual.has_miss {
    if usual.met.is_empty() or not counts.has(nearest + 1) { return usual }
    more = @lined_up(with_minimums_in_steps(alternative.row(nearest + 1)), run)
    meets_more = more.met.has_all(usual.met) and not usual.met.has_all(more.met)
    return if meets_more and not more.has_miss { more } else { usual }
  }

  tried = [nearest, nearest - 1, nearest + 1]
    .filter(n => counts.has(n))
    .map(n => @lined_up(with_minimums_in_steps(alternative.row(n)), run))
  leaders = tried.filter(one => one.score > 0 and tried.all(other => other.score <= one.score))
  leaders.first_where(one => not one.has_miss) else leaders.first() else usual
}

fn middle_size(alternative: Alternative, length: Int) -> Int? {
  middle = alternative.middle else return 0
  if not middle.stretches { return middle.minimum }

  counts = counts_that_fit(length, n => alternative.whole_row(n))
  row = alternative.whole_row(try usual_count(counts, length, n => alternative.whole_row(n)))
  cuts = even_cuts(row, length)
  size = cuts[row.size / 2] - cuts[row.size / 2 - 1]
  var given = if (length - size) % 2 == 1 { size + 1 } else { size }

  // It gives way, two units at a time, until the halves have enough for their steps.
  while counts_that_fit((length - given) / 2, n => with_minimums_in_steps(alternative.row(n)))
      .is_empty() {
    given -= 2
    if given < middle.minimum { return none }
  }

  given
}

fn Model.mirror_layout(edit self, alternative: Alternative, run: Run) -> Layout? {
  remaining = run.length() - try middle_size(alternative, run.length())
  if remaining <= 0 or remaining % 2 == 1 { return none }
  half = try @layout(alternative, Run { ..run, bounds: run.slice(0, remaining / 2) })

  var whole = Layout { row: half.row, cuts: half.cuts, twins: half.row.size }
  if alternative.middle is some(middle) {
    whole.row.push(middle)
    whole.cuts.push(run.length() - remaining / 2)
  }

  for i, piece in reverse half.row {
    whole.row.push(piece)
    whole.cuts.push(run.length() - if i == 0 { 0 } else { half.cuts[i - 1] })
  }

  whole
}

// A twin's line is the mirror image of its piece's, and a middle marks both of its ends.
fn Layout.marked_by(self, i: Int, length: Int) -> List<Int> {
  if i >= @row.size - @twins { return [length - @cuts[@row.size - 1 - i]] }
  if @twins > 0 and i == @twins { [@cuts[i - 1], @cuts[i]] } else { [@cuts[i]] }
}

fn turned(facing: Facing, mirrored: Bool, piece: Piece, is_twin: Bool) -> Facing {
  own_front = Face.from_name(piece.facing.name) else panic("a facing is named for a face")
  (x, y, z) = outward(facing, mirrored, own_front)
  front = if is_twin and piece.facing is :left | :right { (-x, y, -z) } else { (x, y, z) }
  Facing.all.first_where(each => outward(each, false, :front) == front)
    else panic("a box only turns about y")
}

fn solids_beside(spots: [Spot], at: Size) -> List<Bounds> {
  (spots[..at] + spots[at + 1..])
    .filter(spot => name_of(spot.label) != "empty")
    .map(spot => spot.bounds)
}

fn Model.record(edit self, spot: Spot, outcome: Outcome) {
  label = name_of(spot.label)
  @entries.push(Entry {
    label,
    bounds: spot.bounds,
    facing: spot.facing,
    mirrored: spot.mirrored,
    outcome,
  })
}

// `others` has every solid box outside the spot, however far away it is.
fn Model.grow(edit self, spot: Spot, others: [Bounds], parent_detail: Int) {
  rule = @scene.rules.get(spot.label) else return @record(spot, :finished)
  if rule.alternatives.is_empty() { return @record(spot, :finished) }
  if rule.detail > @asked_detail { return @record(spot, :coarse) }

  for index, alternative in copy rule.alternatives {
    if not alternative.conditions.all(condition => spot.meets(condition, others)) { continue }
    toward = direction_of(spot.facing, spot.mirrored, alternative.axis)
    run = Run { bounds: spot.bounds, toward, split_detail: max(parent_detail, rule.detail) }
    layout = (if alternative.is_mirror {
      @mirror_layout(alternative, run)
    } else {
      @layout(alternative, run)
    }) else continue

    first_twin = layout.row.size - layout.twins
    spots = List.filled_by(layout.row.size, i => Spot {
      label: layout.row[i].label,
      bounds: run.slice(if i == 0 { 0 } else { layout.cuts[i - 1] }, layout.cuts[i]),
      facing: turned(spot.facing, spot.mirrored, layout.row[i], i >= first_twin),
      mirrored: if i >= first_twin { not spot.mirrored } else { spot.mirrored },
    })

    has_needs_met = every i, piece in spots {
      every face in (@scene.rules.get(piece.label)?.needs else []) {
        piece.is_open(face, others + solids_beside(spots, i))
      }
    }

    @costs.push(
      if has_needs_met { Cost { kept: spots.size } } else { Cost { rejected: spots.size } }
    )
    if not has_needs_met { continue }
    @record(spot, :split(Choice { alternative: index, toward }))
    for i, piece in layout.row {
      guide = piece.mark else continue
      for cut in layout.marked_by(i, run.length()) {
        @lines.push(Line {
          guide,
          axis: toward.axis,
          at: run.coordinate(cut),
          detail: run.split_detail,
        })
      }
    }

    for i, piece in spots {
      @grow(piece, others + solids_beside(spots, i), run.split_detail)
    }

    return
  }

  @record(spot, :no_fit)
}

fn model_of(scene: Scene, asked_detail: Int) -> Model {
  lines =
    scene.lines.map(line => Line { guide: line.guide, axis: line.axis, at: line.at, detail: 0 })
  spots = scene.starts.map(start => Spot {
    label: 0,
    bounds: start.bounds,
    facing: start.facing,
    mirrored: start.mirrored,
  })

  var model = Model { scene, asked_detail, lines, costs: [Cost { kept: spots.size }] }
  for i, spot in spots { model.grow(spot, solids_beside(spots, i), 0) }
  model
}

fn Model.first_limit_passed(self, options: Options) -> Problem? {
  var kept = 0, rejected = 0
  for cost in @costs {
    kept += cost.kept
    rejected += cost.rejected
    if max(kept, cost.tried) > options.max_parts { return :too_many_parts(options.max_parts) }
    if rejected > options.max_rejected { return :too_many_rejected(options.max_rejected) }
  }

  none
}

fn entry_of(part: Part) -> Entry {
  Entry {
    label: part.label,
    bounds: part.bounds,
    facing: part.facing,
    mirrored: part.mirrored,
    outcome: part.outcome,
  }
}

fn agrees_with_model(scene: Scene, detail: Size) {
  expect scene.trees(detail).flat_map(all_parts).map(entry_of) == model_of(scene, detail).entries
}

test "every part is as the model has it" (seed: Int) {
  agrees_with_model(random_scene(seed), each(0..3))
}

// A quick run gives the test above only a few seeds, and a rare tie between lines takes many.
test "every part of the first thousand scenes is as the model has it" {
  agrees_with_model(random_scene(each(0..1000)), 2)
}

test "a repeat among guide lines has the model's count" {
  agrees_with_model(random_row(each(0..5000)), 0)
}

test "a mirror has the model's sizes" { agrees_with_model(random_mirror(each(0..5000)), 0) }

test "pieces with steps have the model's sizes" {
  seed = each(0..3000)
  agrees_with_model(with_steps(each(random_row(seed), random_mirror(seed)), seed), 0)
}

test "whole scenes with steps are as the model has them" {
  seed = each(0..1000)
  agrees_with_model(with_steps(random_scene(seed), seed), 2)
}

// This takes the minimums as they're written.
test "rounding minimums up changes no row that rounding down leaves at its minimums or more" {
  var kept = 0, clashes = 0
  for seed in 0..5000 {
    scene = Scene { ..with_steps(random_row(seed), seed), lines: [] }
    (alternative, length) = (scene.rules[0].alternatives[0], scene.starts[0].bounds.length(:x))
    counts = counts_that_fit(length, n => alternative.row(n))
    written = alternative.row(usual_count(counts, length, n => alternative.row(n)) else continue)
    row = rounded_down(written, length)
    if any i, piece in row { piece.minimum < written[i].minimum } {
      clashes += 1
    } else {
      expect scene.trees()[0].children.map(child => Int(child.bounds.x.high))
        == even_cuts(row, length)
      if row.any(piece => piece.step is not none) { kept += 1 }
    }
  }

  expect kept > 1000 and clashes > 500
}

fn limits_around(total: Size) -> List<Size> { [total / 2, max(total - 1, 0), total, total + 1] }

test "a call fails for the first limit that it passes, and otherwise has the same trees" {
  seed = each(0..300)
  plain = each(random_scene(seed), random_row(seed), random_mirror(seed))
  scene = each(plain, with_steps(plain, seed))
  model = model_of(scene, 2)
  for max_parts in limits_around(model.entries.size) {
    for max_rejected in limits_around(model.costs.sum(cost => cost.rejected)) {
      options = Options { max_parts, max_rejected }
      trees = scene.trees_with(options) catch problem {
        expect model.first_limit_passed(options) == problem
        continue
      }

      expect model.first_limit_passed(options) is none
      expect trees.flat_map(all_parts).map(entry_of) == model.entries
    }
  }
}
