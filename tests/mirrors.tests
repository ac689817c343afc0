import boxsplit { Options, Part, Start }
import ./helpers { along, cuts, described, grown, lengths, lines_across, root, start, trees_of }

fn pieces_of(part: Part) -> Text { described(:x, part.children) }

const door_rules = """
  part Root -> mirror x (~1 Pair)
  part Pair -> mirror x (~1 Leaf)
  part Leaf -> split x (1 Hinge, ~1 Panel, 2 Grip)
  part Hinge, Panel, Grip
  """

test "a twin is mirrored, and mirroring twice gives a plain part" {
  run = grown(door_rules, [80, 30, 4])
  expect pieces_of(run) == "Pair 0..40, Pair* 40..80"
  expect run.children.map(pieces_of) == ["Leaf 0..20, Leaf* 20..40", "Leaf* 60..80, Leaf 40..60"]
  expect described(:x, run.solids().filter(part => part.label == "Grip"))
    == "Grip 18..20, Grip* 20..22, Grip* 60..62, Grip 58..60"
}

test "a mirror doesn't fit an odd length" {
  run = grown(door_rules, [82, 30, 4])
  expect pieces_of(run) == "Pair 0..41, Pair* 41..82"
  expect run.children.all(pair => pair.outcome == :no_fit)
}

test "a piece and its twin hide each other's faces where they meet" {
  (face, pieces) = each(("left", "Vent 0..5, Vent* 5..10"), ("right", "Wall 0..10"))
  rules = "part Root -> mirror x (~1 Vent) -> Wall  part Wall  part Vent needs open {face}"
  expect pieces_of(grown(rules, [10, 30, 4])) == pieces
}

fn front_rules(bay: Str = "Bay", middle: Str = "12 Door") -> Text {
  """
    part Root -> mirror x (2 Pier, repeat(~26 min 20 {bay})) around {middle} -> Wall
    part Bay -> split x (~1 Wall, 10 Window, ~1 Wall) -> Wall
    part Window needs open front
    part Pier, Door, Wall
    """
}

fn porch() -> Start { start("Wall", [100, 0, -10], [10, 30, 10]) }

test "a front is symmetric about a fixed middle" {
  front = grown(front_rules(), [122, 30, 4])
  expect pieces_of(front)
    == "Pier 0..2, Bay 2..29, Bay 29..55, Door 55..67, Bay* 67..93, Bay* 93..120, Pier* 120..122"
  expect pieces_of(front.children[1]) == "Wall 2..11, Window 11..21, Wall 21..29"
  expect pieces_of(front.children[5]) == "Wall* 111..120, Window* 101..111, Wall* 93..101"
  expect lengths(:x, grown(front_rules(), [56, 30, 4])) == [2, 20, 12, 20, 2]
}

test "a fixed middle doesn't fit if it leaves an odd length, or too little" {
  width = each(123, 54, 12, 11, 10)
  expect pieces_of(grown(front_rules(), [width, 30, 4])) == "Wall 0..{width}"
}

test "a stretchy middle takes its share, and the odd unit" {
  rules = front_rules(middle: "~12 min 10 Door")
  expect lengths(:x, grown(rules, [123, 30, 4])) == [2, 27, 26, 13, 26, 27, 2]
  expect lengths(:x, grown(rules, [141, 30, 4])) == [2, 31, 30, 15, 30, 31, 2]
  expect lengths(:x, grown(rules, [55, 30, 4])) == [2, 20, 11, 20, 2]
  expect pieces_of(grown(rules, [53, 30, 4])) == "Wall 0..53"

  // An ordinary split would give 3, 5 and 2.
  tied = "part Root -> mirror x (~1 A) around ~2 A  part A"
  expect lengths(:x, grown(tied, [10, 30, 4])) == [2, 6, 2]
}

test "a piece and its twin each choose by their own surroundings" {
  alone = grown(front_rules(), [122, 30, 4])
  front = trees_of(front_rules(), [root([122, 30, 4]), porch()])[0]
  expect pieces_of(front) == pieces_of(alone)
  expect pieces_of(front.children[5]) == "Wall* 93..120"
  expect front.children[..5] == alone.children[..5]
}

fn windows_behind_porch(options: Options) -> Text {
  pieces_of(trees_of(front_rules("Window"), [root([122, 30, 4]), porch()], options)[0])
}

test "a hidden twin rules out the whole mirror, which counts as one split" {
  expect windows_behind_porch(Options { max_rejected: 7 }) == "Wall 0..122"
  expect windows_behind_porch(Options { max_parts: 7 }) == "Wall 0..122"
  expect windows_behind_porch(Options { max_rejected: 6 }) fails :too_many_rejected(6)
  expect windows_behind_porch(Options { max_parts: 6 }) fails :too_many_parts(6)
}

test "the row that only sizes a stretchy middle isn't held to max_parts" {
  // That row has five pieces, and its middle leaves each half the room for one.
  rules = "part Root -> mirror x (repeat(~3 A)) around ~1 A  part A"
  expect lengths(:x, grown(rules, [10, 30, 4], Options { max_parts: 4 })) == [4, 2, 4]
}

test "a mirror that would use up memory is refused before it's built" {
  rules = "part Root -> mirror x (repeat(1 A)) {each("", "around 2 A", "around ~1 A")}  part A"
  expect grown(rules, [1_000_000_000, 30, 4]) fails :too_many_parts(10_000_000)
}

test "a twin faces as its piece's mirror image does" {
  rules = """
    part Root -> mirror x (3 Side facing left) around ~1 Steel
    part Side -> split x (~1 Steel, 4 Trim)
    part Steel, Trim
    """

  cabinet = grown(rules, [40, 30, 20])
  expect pieces_of(cabinet) == "Side 0..3, Steel 3..37, Side* 37..40"
  expect cabinet.children.map(part => part.facing) == [:left, :front, :right]
  expect described(:z, cabinet.solids().filter(part => part.label == "Trim"))
    == "Trim 0..4, Trim* 0..4"
}

test "a twin's pieces need the other side open" {
  rules = """
    part Root -> mirror x (5 End) around ~1 Steel
    part End -> Vent -> Steel
    part Vent needs open left
    part Steel
    """

  expect along(:x, grown(rules, [40, 30, 4])) == "Vent 0..5, Steel 5..35, Vent* 35..40"

  beside = start("Steel", [40, 0, 0], [5, 30, 4])
  expect along(:x, trees_of(rules, [root([40, 30, 4]), beside])[0])
    == "Vent 0..5, Steel 5..35, Steel* 35..40"
}

// Returns the trees of a mirror, and of a row above it that follows its marks.
fn mirror_and_row(guide: Str, lines: [Int]) -> List<Part> {
  rules = """
    guide {guide} within 5
    part Root -> mirror x (~1 A snap {guide} mark {guide}, ~1 B) around 10 C mark {guide}
    part Upper -> split x (repeat(~20 A snap {guide}))
    part A, B, C
    """

  starts = [root([100, 30, 4]), start("Upper", [0, 30, 0], [100, 30, 4])]
  trees_of(rules, starts, Options { guide_lines: lines_across(:x, lines, guide) })
}

test "a twin and a middle mark lines, whatever their guide is called" {
  expect mirror_and_row(each("g", "mirror", "around"), []).map(tree => cuts(:x, tree))
    == [[23, 45, 55, 77], [23, 45, 55, 77]]
}

test "a twin follows its piece's snap, and never snaps itself" {
  expect cuts(:x, mirror_and_row("g", [20])[0]) == [20, 45, 55, 80]
  expect cuts(:x, mirror_and_row("g", [80])[0]) == [23, 45, 55, 77]
}

test "README.md's example has its grips beside the gap" {
  rules = """
    part Root -> mirror x (2 Pier, repeat(~26 min 20 Bay)) around ~12 min 10 Door -> Wall
    part Door -> mirror x (~9 Leaf) around ~1 empty
    part Leaf -> split x (1 Hinge, ~1 Panel, 2 Grip)
    part Pier, Bay, Wall, Hinge, Panel, Grip
    """

  grips = grown(rules, [123, 30, 4]).solids().filter(part => part.label == "Grip")
  expect described(:x, grips) == "Grip 59..61, Grip* 62..64"
}

test "a second alternative can take the odd widths" {
  rules = "part Root -> mirror x (~1 Leaf) -> mirror x (~1 Leaf) around 1 empty  part Leaf"
  expect lengths(:x, grown(rules, [40, 30, 4])) == [20, 20]
  expect lengths(:x, grown(rules, [41, 30, 4])) == [20, 1, 20]
}

test "a tie between lines goes to the lower coordinate inside a twin too" {
  rules = """
    guide g within 5
    part Root -> mirror x (~1 Leaf)
    part Leaf -> split x (~1 A snap g, ~1 B)
    part A, B
    """

  guide_lines = lines_across(:x, [8, 12, 28, 32])
  expect along(:x, grown(rules, [40, 30, 4], Options { guide_lines }))
    == "A 0..8, B 8..20, A* 28..40, B* 20..28"
}
