// Prints one of three scenes as an SVG picture. Each applies one grammar to boxes of several sizes.
//
//     demo street|shelves|panel [DETAIL] > picture.svg

import boxsplit { Bounds, Detail, Grammar, Options, Part, Start }
import ./picture

const street_rules: Str = embed "street.rules"
const shelves_rules: Str = embed "shelves.rules"
const panel_rules: Str = embed "panel.rules"

table Scene | rules: Str    | label: Str {
  street    | street_rules  | "Building"
  shelves   | shelves_rules | "Unit"
  panel     | panel_rules   | "Cabinet"
}

fn boxes_of(scene: Scene) -> List<Bounds> {
  match scene {
    :street => [
      Bounds([150, 0, 20], [130, 290, 130]),
      Bounds([0, 0, 30], [150, 150, 100]),
      Bounds([280, 0, 0], [190, 128, 110]),
      Bounds([500, 0, 10], [60, 52, 60]),
    ]
    :shelves => [
      Bounds([0, 0, 0], [190, 220, 32]),
      Bounds([190, 0, 0], [70, 150, 32]),
      Bounds([290, 0, 0], [100, 45, 32]),
    ]
    :panel => [
      Bounds([0, 0, 0], [110, 170, 60]),
      Bounds([110, 0, 0], [60, 100, 60]),
      Bounds([215, 0, 0], [30, 50, 40]),
    ]
  }
}

fn trees_of(scene: Scene, detail: Detail) -> List<Part> {
  grammar = Grammar.parse(scene.rules)
  starts = boxes_of(scene).map(bounds => Start { label: scene.label, bounds })
  boxsplit.apply(grammar, starts, Options { detail })
}

fn read_args() -> (Scene, Detail)? {
  args = Env.args()
  if args.size > 2 { return none }
  scene = try Scene.from_name(try (try args.first()).utf8())
  detail = if args.get(1) is some(arg) { try Detail.of(try arg.to_int()) } else { 2 }
  (scene, detail)
}

fn main() -> u8 {
  (scene, detail) = read_args() else {
    Log.line("usage: demo street|shelves|panel [DETAIL, from 0 to 2]")
    return 2
  }

  Console.print(picture.draw(trees_of(scene, detail)).text())
  0
}
