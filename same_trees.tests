import ./quadtree { Quadtree }

// A Quadtree has no ==, since it holds a list that only proofs can read. This compares the rest.
pub fn expect_same(tree: Quadtree, other: Quadtree) {
  expect tree.levels == other.levels
  expect tree.cell_count == other.cell_count
}
