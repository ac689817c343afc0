// Many labels that share a long rule should cost what the labels and the rule do by themselves. A
// copy for each label would use up memory, and shows here as time.

import boxsplit { Grammar }

const count = 4000

// The best of a few tries, since the machine may be busy.
fn time_to_parse(text: Str) -> Duration {
  var best = 1h
  for _ in 0..9 {
    began = Clock.monotonic()
    _ = Grammar.parse(text)
    best = min(best, Clock.monotonic() - began)
  }

  best
}

fn check_sharing(name: Str, rule: Str) {
  labels = List.filled_by(count, i => "L{i}").join(", ")
  apart = time_to_parse("part {labels}") + time_to_parse("part L {rule}")
  together = time_to_parse("part {labels} {rule}")
  Console.print("many {name}: {apart} apart, {together} together")
  if together > apart * 10 { panic("sharing a rule shouldn't copy it") }
}

fn main() {
  check_sharing("pieces", "-> split x ({"1 empty, ".repeat(count)})")
  check_sharing("repeated pieces", "-> split x (repeat({"1 empty, ".repeat(count)}))")
  check_sharing("alternatives", "-> empty ".repeat(count))
  check_sharing("conditions", "-> empty if open top {"and open top ".repeat(count)}")
  check_sharing("needs", "needs open top {"and open top ".repeat(20 * count)}")
}
