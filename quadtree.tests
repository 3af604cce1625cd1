fn of_short_cells(cells: [u16]) -> Quadtree { Quadtree.of_cells(8, cells.map(cell => u64(cell))) }

fn occupied(cells: [u16], size: Int) -> List<Int> {
  Set.of(cells.map(cell => Int(cell) >> (2 * size))).keys().sorted()
}

test "squares are counted at every size" (cells: [u16]) {
  expect of_short_cells(cells).square_counts()
    == List.filled_by(9, size => occupied(cells, size).size)
}

test "merged levels have a bit for each part of each node" (cells: [u16]) {
  (skipped, count) = (each(0, 1, 4), each(1..=4))
  var plain = of_short_cells(cells)
  if skipped > 0 { _ = plain.merge_top(skipped) }

  nodes = occupied(cells, 8 - skipped)
  var words = List.filled((nodes.size << (2 * count)).ceil_div(64), u64(0))
  for part in occupied(cells, 8 - skipped - count) {
    node = nodes.find(part >> (2 * count)) else panic("each part is in a node")
    position = (node << (2 * count)) + part % (1 << (2 * count))
    words[position / 64] |= u64(1) << (position % 64)
  }

  expect plain.merge_top(count) == words
}
