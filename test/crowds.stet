// However the starts are arranged, a call should take about as long as it does when they're far
// apart. This draws arrangements, with enough starts for anything quadratic to show.

import boxsplit { Bounds, Face, Grammar, Span, Start }
import random { Rng }

const count = 60_000
const max_slowdown = 50  // The slowest is about 7, and this allows for a busy machine.

// How a family of boxes is placed along one axis.
type Layout = level | full_length | side_by_side | nested | scattered | staggered

fn Layout.span(self, i: Int, edit rng: Rng) -> Span {
  (low, length) = match self {
    :level => (0, 1)
    :full_length => (0, count)
    :side_by_side => (i, 1)
    :nested => (-i, 2 * i + 1)
    :scattered => (rng.below(count), 1)
    :staggered => (rng.below(1000 * count) - 1000 * count, 1001 * count)
  }

  Span { low, high: low + length }
}

// A Block asks about each of its faces, and never finds an alternative.
fn rules() -> Text {
  questions = Face.all.map(face => "-> empty if open {face.name} and width >= 2000000000")
  "part Row -> split x (repeat(1 Block))  part Block {questions.join(" ")}"
}

// Times a call on these boxes, and on a row of as many pieces that runs through them.
fn time_for(boxes: [Bounds]) -> Duration {
  row = Start { label: "Row", bounds: Bounds([0, 0, 0], [count, 1, 1]) }
  starts = [row] + boxes.map(bounds => Start { label: "Block", bounds })
  began = Clock.monotonic()
  _ = boxsplit.apply(Grammar.parse(rules()), starts)
  Clock.monotonic() - began
}

fn main() {
  apart = time_for(List.filled_by(count, i => Bounds([2 * i, 2, 0], [1, 1, 1])))
  for seed in 0..40 {
    var rng = random.new(seed)
    families = List.filled_by(rng.between(1, 3), _ => {
      List.filled_by(3, _ => Layout.all[rng.below(Layout.all.size)])
    })

    took = time_for(List.filled_by(count, i => {
      spans = families[i % families.size].map(layout => layout.span(i, edit rng))
      Bounds { x: spans[0], y: spans[1], z: spans[2] }
    }))

    Console.print("{families}: {took}")
    if took > apart * max_slowdown { panic("starts that are far apart took only {apart}") }
  }
}
