import boxsplit { Grammar, Options, Part, Start }
import ./helpers { along, described, start }

// Applies the rules to a box at the origin that's 30 high and 4 deep, and then to the other starts.
fn trees_of(
  rules: Str,
  label: Str,
  width: Int,
  others: [Start] = [],
  options: Options = Options {},
) -> List<Part> {
  boxsplit.apply(Grammar.parse(rules), [start(label, [0, 0, 0], [width, 30, 4])] + others, options)
}

fn pieces_of(part: Part) -> Text { described(:x, part.children) }

const door_rules = """
  part Run -> mirror x (~1 Pair)
  part Pair -> mirror x (~1 Leaf)
  part Leaf -> split x (1 Hinge, ~1 Panel, 2 Grip)
  part Hinge, Panel, Grip
  """

test "a twin is mirrored, and mirroring twice gives a plain part" {
  run = trees_of(door_rules, "Run", 80)[0]
  expect pieces_of(run) == "Pair 0..40, Pair* 40..80"
  expect run.children.map(pieces_of) == ["Leaf 0..20, Leaf* 20..40", "Leaf* 60..80, Leaf 40..60"]
  expect described(:x, run.solids().filter(part => part.label == "Grip"))
    == "Grip 18..20, Grip* 20..22, Grip* 60..62, Grip 58..60"
}

test "a mirror doesn't fit an odd length" {
  run = trees_of(door_rules, "Run", 82)[0]
  expect pieces_of(run) == "Pair 0..41, Pair* 41..82"
  expect run.children.all(pair => pair.outcome == :no_fit)
}

test "a piece and its twin hide each other's faces where they meet" {
  (face, pieces) = each(("left", "Vent 0..5, Vent* 5..10"), ("right", "Wall 0..10"))
  rules = "part Row -> mirror x (~1 Vent) -> Wall  part Wall  part Vent needs open {face}"
  expect pieces_of(trees_of(rules, "Row", 10)[0]) == pieces
}
