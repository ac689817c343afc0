import boxsplit { Problem }

test "each problem has a message that says what's wrong" {
  expect "{Problem.unknown_label("Roof")}" == "the grammar has no part called Roof"
  expect "{Problem.unknown_guide("h")}" == "the grammar has no guide called h"
  expect "{Problem.hidden_start(1, :left)}"
    == "start 1 needs an open left, but another start is against it"
  expect "{Problem.too_deep("Run")}"
    == "Run is over 1000 levels deep: does a rule use itself without end?"
  expect "{Problem.too_many_parts(9)}" == "the rules need more parts than max_parts, which is 9"
  expect "{Problem.too_many_rejected(41)}"
    == "the rules try and reject more pieces than max_rejected, which is 41"
}
