// Draws trees of parts as an SVG picture, seen from the front, above and to the right.

import boxsplit { Bounds, Coordinate, Part }
import markup

table color_of(label: Str) -> (Int, Int, Int) {
  "Brick" or "Floor"              => (184, 98, 74)
  "Stone" or "Ground"             => (226, 214, 190)
  "Slate" or "Roof" or "Grille"   => (78, 86, 98)
  "Glass" or "Window"             => (72, 128, 168)
  "Frame" or "Key"                => (248, 246, 238)
  "Awning" or "Paint" or "Drawer" => (62, 132, 116)
  "Wood" or "Doors"               => (214, 170, 116)
  "Backing"                       => (140, 102, 66)
  "Alarm"                         => (214, 64, 52)
  else                            => (174, 182, 190)
}

// The trees have to stand side by side, since they're painted from left to right.
pub fn draw(trees: [Part]) -> Html {
  var shapes = List<Html>(), width = 0, height = 0
  for tree in trees.sorted_by(tree => tree.bounds.x.low) {
    paint(tree, edit shapes)
    (right, top) = project(tree.bounds.x.high, tree.bounds.y.high, tree.bounds.z.high)
    (width, height) = (max(width, right), max(height, -top))
  }

  (left, top, full_width, full_height) = (-100, -height - 100, width + 200, height + 200)
  """
    <svg xmlns="http://www.w3.org/2000/svg" viewBox="{left} {top} {full_width} {full_height}">
    <rect x="{left}" y="{top}" width="{full_width}" height="{full_height}" fill="#f4f1ea"/>
    {shapes}</svg>
    """
}

// A split already has its pieces in order along one axis, so painting the far ones first needs no
// sort.
fn paint(part: Part, edit shapes: List<Html>) {
  if part.is_empty() { return }
  :split(choice) =
    part.outcome else return paint_box(part.bounds, color_of(part.label), edit shapes)

  if choice.toward is :right | :top | :front {
    for child in part.children { paint(child, edit shapes) }
  } else {
    for child in reverse part.children { paint(child, edit shapes) }
  }
}

fn paint_box(bounds: Bounds, color: (Int, Int, Int), edit shapes: List<Html>) {
  (left, right) = (bounds.x.low, bounds.x.high)
  (bottom, top) = (bounds.y.low, bounds.y.high)
  (front, back) = (bounds.z.low, bounds.z.high)
  side = [(right, bottom, front), (right, bottom, back), (right, top, back), (right, top, front)]
  lid = [(left, top, front), (right, top, front), (right, top, back), (left, top, back)]
  face = [(left, bottom, front), (right, bottom, front), (right, top, front), (left, top, front)]
  shapes.append([polygon(side, color, 70), polygon(lid, color, 100), polygon(face, color, 90)])
}

fn polygon(
  corners: [(Coordinate, Coordinate, Coordinate)],
  color: (Int, Int, Int),
  light_percent: Int,
) -> Html {
  points = corners.map(((x, y, z)) => project(x, y, z)).map(((x, y)) => "{x},{y}").join(" ")
  shade =
    [color.0, color.1, color.2].map(channel => (channel * light_percent / 100).hex(2)).join("")

  // The stroke covers the hairline that smoothing leaves between two polygons.
  "<polygon points='{points}' fill='#{shade}' stroke='#{shade}' stroke-width='2'/>\n"
}

fn project(x: Int, y: Int, z: Int) -> (Int, Int) { (10 * x + 5 * z, -10 * y - 3 * z) }
