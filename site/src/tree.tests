test "a twig's pickup passes through every channel between it and the ground, and no other" {
  var tree = Tree()
  tree.add(10, none, 1)
  tree.add(11, 0, 20)
  tree.add(12, 1, 300)
  tree.add(21, 1, 4000)
  tree.add(90, none, 50_000)
  expect tree.channels.map(channel => channel.through) == [4321, 4320, 300, 4000, 50_000]
  expect tree.drained == 54_321
}

test "a tree's first channels make the tree that it was" (twigs: List<(u8, u16)>) {
  var tree = Tree(), stages: List<Tree> = [tree]
  for id, (choice, pickup) in twigs {
    parent = Int(choice) % (id + 1)
    tree.add(id, if parent < id { parent } else { none }, pickup)
    stages.push(tree)
  }

  for count, stage in stages { expect tree.first(count) == stage }
}
