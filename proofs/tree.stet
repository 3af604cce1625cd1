part of tree

proof fn plan_fits_the_top(side: Side, cells: [u64], square_counts: [Size], shift: Int) {
  height = square_counts.size - 1

  require 0 <= height <= 32,
    side <= 1 << height,
    are_inside(cells, side),
    branching.is_one_tile_or_fits_limit(side, square_counts, shift)
  require square_counts[shift] == occupied_count(cells, shift)

  claim top.fits_limit(side, shift, square_counts[shift])

  if shift + top.tile_split == height {
    model.one_square_holds_all(cells, side, height)

    model.counted_up_to(cells, shift, 64)
  }
}

// Whether the cell's square of this size is occupied, and has this node.
spec fn is_in_node(cells: [u64], cell: u64, size: Int, node: Int) -> Bool {
  is_occupied(cells, size, ancestor(cell, size))
    and node == node_of(cells, size, ancestor(cell, size))
}

proof fn line_is_in_the_top(tree: Tree, number: u32) {
  require number < tree.side
  claim number >> tree.top.shift < tree.top.reach()
}

proof fn cell_in_the_top(tree: Tree, row: u32, column: u32) {
  (cell, shift) = (z_order.cell(row, column), tree.top.shift)

  require row < tree.side, column < tree.side

  claim top.has_square(
    tree.top.bits,
    tree.top.place(row >> shift, column >> shift),
    tree.cells,
    shift,
    ancestor(cell, shift),
  )
  claim if tree.cells.has(cell) { is_occupied(tree.cells, shift, ancestor(cell, shift)) }

  line_is_in_the_top(tree, row)
  model.ancestor_shifts(cell, shift)
  z_order.square_of_cell(row, column, shift)
}

proof fn cell_in_a_level(
  words: [u64],
  cells: [u64],
  size: Shift,
  split: Split,
  node: Int,
  cell: u64,
) {
  position = node * area(split) + (cell >> (2 * size)) % area(split)

  require splits(words, cells, size, split), is_in_node(cells, cell, size + split, node)

  claim 0 <= position < 64 * words.size
  claim if bit_at(words, position) {
    is_in_node(cells, cell, size, ones_before(words, position))
  } else {
    not cells.has(cell)
  }

  claim if size == 0 { bit_at(words, position) == cells.has(cell) }

  model.ancestor_shifts(cell, size)
  model.ancestors_add_up(cell, size, split)
  model.ancestor_divides(cell >> (2 * size), split)
  quadtree.square_in_a_level(words, cells, size, split, cell >> (2 * size))
}

proof fn batch_takes_the_step(step: Step, cells: [u64], split: Split) {
  require step.k == 1 << split,
    step.size >= 0,
    step.size + split < 32,
    splits(step.words, cells, step.size, split)
  require are_visited(step.nodes, step.starts, cells, step.line, step.size + split),
    0 < occupied_count(cells, 0) < rank.batch_limit
  claim walk.can_batch(step)
  claim are_visited(
    step.ranks_found(step.part_count()),
    step.starts_found(step.part_count()),
    cells,
    step.line,
    step.size,
  )

  lines.step_is_valid(step, cells)
  lines.step_finds_the_parts(step, cells)
  model.fewer_squares_than_cells(cells, step.size)
  model.nothing_is_occupied(cells, step.size)
}
