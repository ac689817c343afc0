// With a slip in a size, each of 2,000 columns tries a huge split and rejects it. The call should
// be refused by default, and as soon as its limit is passed.

import boxsplit { Bounds, Grammar, Options, Start }

const rules = """
  part A -> split x (repeat(1 B))
  part B -> split y (repeat(1 W)) -> Wall
  part W needs open top
  part Wall
  """

fn time_to_refuse(options: Options, limit: Size) -> Duration {
  starts = [Start { label: "A", bounds: Bounds([0, 0, 0], [2000, 100_000, 1]) }]
  grammar = Grammar.parse(rules)
  began = Clock.monotonic()
  _ = boxsplit.apply(grammar, starts, options) catch problem {
    took = Clock.monotonic() - began
    Console.print("{problem}: {took}")
    if "{problem}" != "the rules try and reject more pieces than max_rejected, which is {limit}" {
      panic("that's the wrong reason")
    }

    return took
  }

  panic("the call should have been refused")
}

fn main() {
  by_default = time_to_refuse(Options {}, 100_000_000)
  sooner = time_to_refuse(Options { max_rejected: 1_000_000 }, 1_000_000)
  if sooner > by_default / 5 { panic("a hundredth of the limit should take far less time") }
}
