import random
import ./same_trees { expect_same }

fn expect_plain_tree(height: ShortHeight, cells: [u32]) {
  plain = Quadtree.of_cells(height, cells.map(cell => u64(cell)))
  expect_same(quadtree_of(height, cells), plain)
  if cells.is_empty() { return }
  expect_same(by_sorting(height, cells), plain)
  if height <= 8 { expect_same(by_marking(height, cells), plain) }
}

test "any cells make the plain tree" (cells: [u32]) {
  height = each(1, 2, 4, 5, 7, 16)
  expect_plain_tree(height, cells.map(cell => u32(Int(cell) % (1 << (2 * height)))))
}

test "cells from sparse to full make the plain tree, wherever their last batch ends" {
  (height, count) = (each(1, 3, 4, 6, 8), each(1, 15, 16, 17, 32, 33, 500, 3000))
  var rng = random.new(count)
  expect_plain_tree(height, List.filled_by(count, _ => u32(rng.below(1 << (2 * height)))))
}

test "a run of cells at either end of the largest region makes the plain tree" {
  count = each(1..=70)
  expect_plain_tree(16, List.filled_by(count, at => u32(at)))
  expect_plain_tree(16, List.filled_by(count, at => u32.max_value() - u32(at)))
}
