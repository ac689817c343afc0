test "every box in every scene has an alternative that fits, and is drawn" {
  trees = trees_of(each(Scene.all), each(0..3))
  solids = trees.flat_map(tree => tree.solids())
  expect solids.all(part => part.outcome != :no_fit)
  expect picture.draw(trees).text().count("<polygon") == 3 * solids.size
}

test "the wings' floors line up with the tower's" {
  floors = trees_of(:street, 0).map(tree => {
    tree.children.filter(part => part.label == "Floor").map(part => part.bounds.y.low)
  })

  expect floors[1] == floors[0][..3] and floors[2] == floors[0][..2]
}

fn parts_called(label: Str, tree: Part) -> List<Part> {
  if tree.label == label { return [tree] }
  tree.children.flat_map(child => parts_called(label, child))
}

test "each building has one entrance, in the center of its front" {
  for building in trees_of(:street, 1) {
    [doorway] = parts_called("Doorway", building) else panic("there should be one")
    (door, whole) = (doorway.bounds, building.bounds)
    expect door.x.low - whole.x.low == whole.x.high - door.x.high and door.z.low == whole.z.low
  }
}

test "a cupboard's two handles are on either side of the gap between its doors" {
  cupboards = trees_of(:shelves, 2).flat_map(tree => parts_called("Cupboard", tree))
  expect cupboards.size == 4
  for cupboard in cupboards {
    [left, right] = parts_called("Steel", cupboard) else panic("there should be two")
    gap = parts_called("Gap", cupboard)[0].bounds.x
    expect (left.bounds.x.high, right.bounds.x.low) == (gap.low - 3, gap.high + 3)
  }
}
