import boxsplit { Detail, Options }
import ./helpers { along, grown, start, trees_of }

// Describes the floors of a wing 70 high, beside a tower 100 high that comes first.
fn wing_beside(tower_rule: Str, wing_rule: Str, detail: Detail = 9) -> Text {
  rules = """
    guide floors within 8
    part Tower {tower_rule}
    part Wing {wing_rule}
    part F
    part Buried needs open right
    part Storeys -> split y (repeat(~30 F snap floors))
    """

  starts = [start("Tower", [0, 0, 0], [9, 100, 9]), start("Wing", [9, 0, 0], [9, 70, 9])]
  along(:y, trees_of(rules, starts, Options { detail })[1])
}

const marking = "-> split y (40 F mark floors, repeat(~30 F mark floors))"

test "a wing's floors line up with those that a tower marked" {
  expect wing_beside(marking, "-> Storeys") == "F 0..40, F 40..70"
  expect wing_beside("", "-> Storeys") == "F 0..35, F 35..70"
}

test "an alternative that isn't chosen marks nothing" {
  expect wing_beside("-> split y (40 Buried mark floors, ~1 F)", "-> Storeys")
    == "F 0..35, F 35..70"
}

test "a line that fine detail marked doesn't move a coarser split" {
  expect wing_beside("detail 1 {marking}", "-> Storeys", each(0, 1)) == "F 0..35, F 35..70"
  expect wing_beside("detail 1 {marking}", "detail 1 -> Storeys", 1) == "F 0..40, F 40..70"
}

test "a finer split sees the lines that were marked at a coarser level" {
  tower_rule = "detail {each(0, 1)} {marking}"
  expect wing_beside(tower_rule, "detail 2 -> Storeys") == "F 0..40, F 40..70"
}

test "a later piece of the same tree follows an earlier one, even from the other end" {
  rules = """
    guide g within 3
    part Root -> split z (1 Leader facing back, 1 Follower)
    part Leader -> split x (3 A mark g, ~1 A)
    part Follower -> split x (~1 B snap g, ~1 B)
    part A, B
    """

  expect along(:x, grown(rules, [10, 1, 2])) == "A 7..10, A 0..7, B 0..7, B 7..10"
}
