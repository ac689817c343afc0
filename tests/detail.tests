import boxsplit { Detail, Options, Part }
import ./helpers { along, grown }

fn front_at(detail: Detail) -> Part {
  rules = """
    part Root -> split x (2 Wall, ~1 Bay)
    part Bay detail 1 -> split x (1 Wall, ~1 Window)
    part Window needs open front detail 3 -> split x (1 Frame, ~1 Glass)
    part Wall, Frame, Glass
    """

  grown(rules, [10, 1, 1], Options { detail })
}

test "a rule is applied from its level of detail up" {
  expect along(:x, front_at(0)) == "Wall 0..2, Bay 2..10"
  expect along(:x, front_at(each(1, 2))) == "Wall 0..2, Wall 2..3, Window 3..10"
  expect along(:x, front_at(3)) == "Wall 0..2, Wall 2..3, Frame 3..4, Glass 4..10"
}

test "a part says whether more detail would go further" {
  expect front_at(0).children.map(part => part.outcome) == [:finished, :coarse]
}

test "by default, every rule is applied" {
  expect along(:x, grown("part Root detail 99 -> A  part A", [1, 1, 1])) == "A 0..1"
}

test "detail that isn't asked for costs nothing" {
  rules = "part Root detail 1 -> split x (repeat(1 A))  part A"
  expect grown(rules, [1_000_000_000, 1, 1], Options { detail: 0, max_parts: 1 }).outcome == :coarse
}
