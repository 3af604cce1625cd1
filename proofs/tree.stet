part of tree

proof fn plan_fits_the_top(side: Side, cells: [u64], square_counts: [Size], shift: Int) {
  height = square_counts.size - 1

  require 0 <= height <= 32,
    side <= 1 << height,
    are_inside(cells, side),
    branching.allows_top(side, square_counts, shift)
  require square_counts[shift] == occupied_count(cells, shift)

  claim top.can_have(side, shift, square_counts[shift])

  if shift + top.tile_split == height {
    model.one_square_holds_all(cells, side, height)

    model.counted_up_to(cells, shift, 64)
  }
}

// Whether the cell's square of this size is occupied, and has this node.
spec fn is_in_node(cells: [u64], cell: u64, size: Int, node: Int) -> Bool {
  is_occupied(cells, size, ancestor(cell, size))
    and node == node_of(cells, size, ancestor(cell, size))
}

proof fn line_is_in_the_top(tree: Tree, number: u32) {
  require number < tree.side
  claim number >> tree.top.shift < tree.top.reach()
}

proof fn cell_in_the_top(tree: Tree, row: u32, column: u32) {
  (cell, shift) = (z_order.cell(row, column), tree.top.shift)

  require row < tree.side, column < tree.side

  claim top.has_square(
    tree.top.bits,
    tree.top.place(row >> shift, column >> shift),
    tree.cells,
    shift,
    ancestor(cell, shift),
  )
  claim if tree.cells.has(cell) { is_occupied(tree.cells, shift, ancestor(cell, shift)) }

  line_is_in_the_top(tree, row)
  model.ancestor_shifts(cell, shift)
  z_order.square_of_cell(row, column, shift)
}

proof fn cell_in_a_level(
  words: [u64],
  cells: [u64],
  size: Shift,
  split: Split,
  node: Int,
  cell: u64,
) {
  position = node * area(split) + (cell >> (2 * size)) % area(split)

  require splits(words, cells, size, split), is_in_node(cells, cell, size + split, node)

  claim 0 <= position < 64 * words.size
  claim if bit_at(words, position) {
    is_in_node(cells, cell, size, ones_before(words, position))
  } else {
    not cells.has(cell)
  }

  claim if size == 0 { bit_at(words, position) == cells.has(cell) }

  model.ancestor_shifts(cell, size)
  model.ancestors_add_up(cell, size, split)
  model.ancestor_divides(cell >> (2 * size), split)
  quadtree.square_in_a_level(words, cells, size, split, cell >> (2 * size))
}

spec fn numbers_of(visits: [Visit]) -> [Int] { visits.map(visit => visit.number) }
spec fn starts_of(visits: [Visit]) -> [Int] { visits.map(visit => Int(visit.start)) }

spec fn step_from_nodes(visits: [Visit], line: Line, words: [u64], size: Int, k: Int) -> Step {
  Step { words, nodes: numbers_of(visits), starts: starts_of(visits), line, size, k }
}

// Whether these are the ones among a step's first `count` parts.
spec fn are_found(ones: [Visit], step: Step, count: Int) -> Bool {
  ones.size == step.starts_found(count).size and every at, one in ones {
    one.start == step.starts_found(count)[at]
      and one.number < 64 * step.words.size
      and ones_before(step.words, one.number) == step.ranks_found(count)[at]
  }
}

proof fn square_in_the_top(tree: Tree, line: Line, along: Int) {
  shift = tree.top.shift

  require line.number < tree.side, 0 <= along < tree.side.ceil_div(1 << shift)

  claim along << shift < tree.side, along < tree.top.reach(), u32(along << shift) >> shift == along
  claim 0 <= tree.top.place_on(line, along) < 64 * tree.top.bits.words.size

  prove along << shift < tree.side, along < tree.top.reach() by { cases shift }
  line_is_in_the_top(tree, line.number)
  top.square_on_a_line(tree.top, tree.cells, line, along)
}

proof fn part_of_a_node(step: Step, split: Split, at: Int, along: Int) {
  part = at * step.k + along

  require step.is_valid(), step.k == 1 << split, 0 <= at < step.nodes.size, 0 <= along < step.k

  claim step.start(part) == step.starts[at] + (along << step.size) < 1 << 32
  claim step.position(part)
    == step.nodes[at] * area(split)
      + (step.line.cell(u32(step.start(part))) >> (2 * step.size)) % area(split)
  claim 0 <= step.position(part) < 64 * step.words.size

  prove part / step.k == at, part % step.k == along by { cases split }
  lines.square_of_a_part(step.line, step.size, step.k, step.starts[at], along)
  model.area_is_power(split)
  unfold square_on(step.line, step.size, step.start(part))
}

proof fn batch_takes_the_step(step: Step, cells: [u64], split: Split) {
  require step.k == 1 << split,
    step.size >= 0,
    step.size + split < 32,
    splits(step.words, cells, step.size, split)
  require are_visited(step.nodes, step.starts, cells, step.line, step.size + split),
    0 < occupied_count(cells, 0) < rank.batch_limit
  claim walk.can_batch(step)
  claim are_visited(
    step.ranks_found(step.part_count()),
    step.starts_found(step.part_count()),
    cells,
    step.line,
    step.size,
  )

  lines.step_is_valid(step, cells)
  lines.step_finds_the_parts(step, cells)
  model.fewer_squares_than_cells(cells, step.size)
  model.nothing_is_occupied(cells, step.size)
}
