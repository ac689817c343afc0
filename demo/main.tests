test "every box in every scene has an alternative that fits, and is drawn" {
  trees = trees_of(each(Scene.all), each(0..3))
  solids = trees.flat_map(tree => tree.solids())
  expect solids.all(part => part.outcome != :no_fit)
  expect picture.draw(trees).text().count("<polygon") == 3 * solids.size
}

test "the wings' floors line up with the tower's" {
  floors = trees_of(:street, 0).map(tree => {
    tree.children.filter(part => part.label == "Floor").map(part => part.bounds.y.low)
  })

  expect floors[1] == floors[0][..3] and floors[2] == floors[0][..2]
}

fn parts_called(label: Str, tree: Part) -> List<Part> {
  if tree.label == label { return [tree] }
  tree.children.flat_map(child => parts_called(label, child))
}

test "each building has one entrance, in the center of its front" {
  for building in trees_of(:street, 1) {
    [doorway] = parts_called("Doorway", building) else panic("there should be one")
    (door, whole) = (doorway.bounds, building.bounds)
    expect door.x.low - whole.x.low == whole.x.high - door.x.high and door.z.low == whole.z.low
  }
}

test "a cupboard's two handles are on either side of the gap between its doors" {
  cupboards = trees_of(:shelves, 2).flat_map(tree => parts_called("Cupboard", tree))
  expect cupboards.size == 4
  for cupboard in cupboards {
    [left, right] = parts_called("Steel", cupboard) else panic("there should be two")
    gap = parts_called("Gap", cupboard)[0].bounds.x
    expect (left.bounds.x.high, right.bounds.x.low) == (gap.low - 3, gap.high + 3)
  }
}

// Puts boxes of these widths and heights side by side, from left to right.
fn side_by_side(scene: Scene, sizes: [(Int, Int)], depth: Int, detail: Detail) -> List<Part> {
  starts = List.filled_by(sizes.size, i => Start {
    label: scene.label,
    bounds: Bounds([sizes[..i].sum(size => size.0), 0, 0], [sizes[i].0, sizes[i].1, depth]),
  })

  boxsplit.apply(Grammar.parse(scene.rules), starts, Options { detail })
}

fn heights_of(parts: [Part]) -> List<Int> { parts.map(part => part.bounds.length(:y)) }

test "two equal buildings beside a lower one have the same floors" {
  buildings = side_by_side(:street, [(100, 100), (100, 160), (100, 160)], 100, 0)
  expect buildings.map(building => heights_of(building.children))
    == [[39, 28, 27, 6], [39, 28, 27, 30, 30, 6], [39, 28, 27, 30, 30, 6]]
}

test "two equal buildings beside another have the same floors, whatever the two heights are" {
  run_as_written()  // The test above has these rules damaged.
  first = each(80..301)
  for height in 80..=300 {
    buildings = side_by_side(:street, [(100, first), (100, height), (100, height)], 100, 0)
    expect heights_of(buildings[1].children) == heights_of(buildings[2].children)
  }
}

test "two equal buildings may differ if earlier ones left conflicting lines" {
  buildings = side_by_side(:street, [(100, 100), (100, 80), (100, 180), (100, 180)], 100, 0)
  expect buildings.map(building => Int(building.children[1].bounds.y.high)) == [67, 74, 67, 74]
}

test "every column of a unit beside a lower one has the same shelves" {
  columns = parts_called("Column", side_by_side(:shelves, [(70, 110), (190, 160)], 32, 1)[1])
  expect columns.size == 3
  for column in columns {
    expect heights_of(column.children.filter(part => part.label == "Cubby")) == [24, 24, 23, 23]
  }
}
