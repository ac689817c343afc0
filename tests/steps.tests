import ./helpers { described, lengths, root, root_rules, row, trees_of }

fn bays(step: Str = "step 8") -> Text {
  "split x (~2 Filler, repeat(~26 min 20 {step} Bay), ~2 Filler)"
}

test "bays come in whole steps, and the fillers take the rest" {
  expect lengths(:x, row(bays(), 108)) == [6, 24, 24, 24, 24, 6]
  expect lengths(:x, row(bays(), 111)) == [8, 24, 24, 24, 24, 7]
  expect lengths(:x, row(bays(), 39)) == [4, 32, 3]
}

test "a mirrored part takes its steps from the other end" {
  pieces = trees_of(root_rules(bays()), [root([111, 30, 4], mirrored: true)])[0].children
  expect described(:x, [pieces[0], pieces[5]]) == "Filler* 103..111, Filler* 0..7"
}

test "a step of 1 makes the repeats alike" {
  expect lengths(:x, row(bays("step 1"), 111)) == [4, 26, 26, 26, 26, 3]
  expect lengths(:x, row(bays(""), 111)) == [2, 27, 27, 26, 27, 2]
}

test "a step of 1 stops repeats from snapping, unless a piece with no step comes with them" {
  lines = [32, 62, 92]
  expect lengths(:x, row("split x (repeat(~30 A snap g), ~2 B)", 122, lines)) == [32, 30, 30, 28, 2]
  expect lengths(:x, row("split x (repeat(~30 step 1 A snap g), ~2 B)", 122, lines))
    == [30, 30, 30, 30, 2]
  expect lengths(:x, row("split x (repeat(~30 step 1 A, ~2 B snap g))", 96, [33, 65]))
    == [30, 3, 30, 2, 30, 1]
}

test "a step rounds down a piece's exact share, and not the nearest unit" {
  split = "split x (~3 step 8 A, ~1 B)"
  expect [32, 42, 43].map(width => lengths(:x, row(split, width))) == [[24, 8], [24, 18], [32, 11]]
}

test "each piece has its own step, and those with none share what's left" {
  expect lengths(:x, row("split x (3 C, ~20 step 6 A, ~10 B, ~20 step 5 A, ~20 B)", 83))
    == [3, 18, 14, 20, 28]
}

test "a piece with a step counts as fixed when its cut snaps" {
  between = "split x (~10 A, ~20 step 8 B snap g, ~10 C)"
  expect lengths(:x, row(between, 52)) == [14, 24, 14]
  expect lengths(:x, row(between, 52, [40])) == [16, 24, 12]

  first = "split x (~20 step 8 B snap g, ~10 C)"
  expect lengths(:x, row(first, 40)) == [24, 16] and lengths(:x, row(first, 40, [27])) == [24, 16]
}

test "each count that's tried for guide lines has its own stepped sizes" {
  pairs = "split x (repeat(~24 step 4 A, ~6 B snap g))"
  expect lengths(:x, row(pairs, 120)) == [24, 6, 24, 6, 24, 6, 24, 6]
  expect lengths(:x, row(pairs, 120, [40, 80])) == [32, 8, 32, 8, 32, 8]
}

test "a share is what's left after another piece is held at its minimum" {
  expect lengths(:x, row("split x (~30 step 4 A, ~30 min 30 B)", 45)) == [12, 33]
}

test "a step never takes a piece below its minimum" {
  // Rounding down would make these bays 16.
  expect lengths(:x, row(bays(), 50)) == [1, 24, 24, 1]
  expect lengths(:x, row(bays(), 49)) == [5, 40, 4]
  expect lengths(:x, row(bays(), 46)) == [7, 32, 7]
}

test "a piece is at least one step, however small its share" {
  expect lengths(:x, row("split x (~1 step 8 A, ~30 B)", 31)) == [8, 23]
}

test "a split is passed over if its steps don't fit" {
  expect lengths(:x, row("{bays()} -> Filler", 26)) == [1, 24, 1]
  expect lengths(:x, row("{bays()} -> Filler", 25)) == [25]
  expect row("split x (~3 step 8 A, ~1 B)", 8).outcome == :no_fit
}

fn front(step: Str = "step 8") -> Text {
  "mirror x (~2 Filler, repeat(~26 min 20 {step} Bay)) around ~12 min 10 Door"
}

test "a mirror's first half takes steps" {
  expect lengths(:x, row(front(), 123)) == [7, 24, 24, 13, 24, 24, 7]
}

test "a stretchy middle is sized as if there were no steps" {
  width = each(62..400)
  (stepped, plain) = (lengths(:x, row(front(), width)), lengths(:x, row(front(""), width)))
  expect stepped[stepped.size / 2] == plain[plain.size / 2]
}

test "a stretchy middle gives way if it leaves too little for the steps" {
  expect lengths(:x, row("mirror x (~1 Filler, ~10 Bay) around ~20 Door", 30)) == [1, 7, 14, 7, 1]
  stepped = "mirror x (~1 Filler, ~10 step 8 Bay) around ~20 Door"
  expect lengths(:x, row(stepped, 30)) == [1, 8, 12, 8, 1]
  expect lengths(:x, row(stepped, 42)) == [3, 8, 20, 8, 3]
}

test "a cabinet fits as soon as its pieces do, and its door takes the rest" {
  cabinet = "mirror x (~20 Filler, ~600 min 400 step 32 Bay) around ~900 min 300 Door"
  expect row(cabinet, 1133).outcome == :no_fit

  (width, door) = each((1134, 300), (1135, 301), (1200, 366), (1437, 603), (1438, 604))
  expect lengths(:x, row(cabinet, width)) == [1, 416, door, 416, 1]
}

test "a middle gives way to a repeat's steps, but only when it has to" {
  run = "mirror x (~2 Filler, repeat(~26 min 20 step 8 Bay)) around ~40 min 10 Door -> A"
  expect lengths(:x, row(run, 59)) == [59]
  expect lengths(:x, row(run, 60)) == [1, 24, 10, 24, 1]
  expect lengths(:x, row(run, 84)) == [1, 24, 34, 24, 1]
  expect lengths(:x, row(run, 123)) == [5, 40, 33, 40, 5]
}
