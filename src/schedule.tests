fn partners(scene: Scene, node: NodeId, block: Block) -> List<NodeId> {
  inputs(scene, block).map(share => share.owner).filter(owner => owner != node)
}

test "eight nodes do a binary swap" {
  scene = Scene.built_in(width: 8, height: 8, slices: 8)
  node: NodeId = each(0..8)
  blocks = duties(scene, node)
  expect blocks.map(block => block.region.length()) == [64, 32, 16, 8]
  expect blocks.map(block => round_of(block.depths)) == [0, 1, 2, 3]
  expect blocks.flat_map(block => partners(scene, node, block)) == [node ^ 1, node ^ 2, node ^ 4]
}

test "the odd one of three nodes joins in the second round" {
  scene = Scene.built_in(width: 6, height: 1, slices: 3)
  blocks = duties(scene, 2)
  expect blocks.map(block => "{block.depths} of {block.region}") == ["2 of 0-5", "0-2 of 2-3"]
  expect round_of(blocks[1].depths) == 2
  expect partners(scene, 2, blocks[1]) == [0, 1]
}

test "each pixel of a group has one owner, and the members' regions are even" {
  scene = Scene.built_in(width: each(1, 7, 101), height: 1, slices: each(1..=33))
  var by_group = Map<Span, List<Share>>()
  for owner in 0..scene.slices {
    for block in duties(scene, owner) {
      expect block.depths.has(owner)
      expect (block.region.length() * block.depths.length() - scene.frame.width).abs()
        < block.depths.length()
      by_group.get_or_insert(block.depths, []).push(Share { owner, block })
    }
  }

  expect by_group.size == 2 * scene.slices - 1
  for group, owned in by_group {
    for pixel in 0..scene.frame.width {
      expect owned.count(share => share.block.region.has(pixel)) == 1
    }

    // What the others expect of a node is what it expects of itself.
    expect shares(scene, Block { depths: group, region: scene.pixels() })
      == owned.sorted_by(share => share.block.region.start)
  }
}

test "the largest frame doesn't overflow" {
  scene = Scene.built_in(width: 65_535, height: 65_535, slices: 65_535)
  for block in duties(scene, 65_534) {
    expect shares(scene, block) == [Share { owner: 65_534, block }]
  }
}
