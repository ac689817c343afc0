test "every box in every scene has an alternative that fits, and is drawn" {
  trees = trees_of(each(Scene.all), each(0..3))
  solids = trees.flat_map(tree => tree.solids())
  expect solids.all(part => part.outcome != :no_fit)
  expect picture.draw(trees).text().count("<polygon") == 3 * solids.size
}

test "the wings' floors line up with the tower's" {
  floors = trees_of(:street, 0).map(tree => {
    tree.children.filter(part => part.label == "Floor").map(part => part.bounds.y.low)
  })

  expect floors[1] == floors[0][..3] and floors[2] == floors[0][..2]
}
