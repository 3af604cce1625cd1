part of tree

spec fn numbers_of(squares: [Square]) -> [Int] { squares.map(square => square.number) }
spec fn starts_of(squares: [Square]) -> [Int] { squares.map(square => Int(square.start)) }

// Whether these are the nodes of all the occupied squares of this size on the line.
spec fn are_nodes_on(line: Line, nodes: [Square], cells: [u64], size: Int) -> Bool {
  are_visited(numbers_of(nodes), starts_of(nodes), cells, line, size)
}

spec fn step_from_nodes(nodes: [Square], line: Line, words: [u64], size: Int, k: Int) -> Step {
  Step { words, nodes: numbers_of(nodes), starts: starts_of(nodes), line, size, k }
}

// Whether these are the ones among a step's first `count` parts.
spec fn are_found(ones: [Square], step: Step, count: Int) -> Bool {
  ones.size == step.starts_found(count).size and every at, one in ones {
    one.start == step.starts_found(count)[at]
      and one.number < 64 * step.words.size
      and ones_before(step.words, one.number) == step.ranks_found(count)[at]
  }
}

proof fn square_in_the_top(tree: Tree, line: Line, along: Int) {
  shift = tree.top.shift

  require line.number < tree.side, 0 <= along < tree.side.ceil_div(1 << shift)

  claim along << shift < tree.side, along < tree.top.reach(), u32(along << shift) >> shift == along
  claim top.is_place(tree.top.bits, tree.top.place_on(line, along))

  // The square starts inside the matrix, all of which the top covers.
  prove along << shift < tree.side, along < tree.top.reach() by { cases shift }
  line_is_in_the_top(tree, line.number)

  // The top has a bit for every square that it covers.
  top.square_on_a_line(tree.top, tree.cells, line, along)
}

proof fn part_of_a_node(step: Step, split: Split, at: Int, along: Int) {
  part = at * step.k + along

  require step.is_valid(), step.k == 1 << split, 0 <= at < step.nodes.size, 0 <= along < step.k

  claim step.start(part) == step.starts[at] + (along << step.size) < 1 << 32
  claim step.position(part)
    == step.nodes[at] * area(split)
      + (step.line.cell(u32(step.start(part))) >> (2 * step.size)) % area(split)
  claim 0 <= step.position(part) < 64 * step.words.size

  prove part / step.k == at, part % step.k == along by { cases split }
  lines.square_of_a_part(step.line, step.size, step.k, step.starts[at], along)
  model.area_is_power(split)
  unfold square_on(step.line, step.size, step.start(part))
}

proof fn nodes_take_the_step(
  line: Line,
  nodes: [Square],
  cells: [u64],
  words: [u64],
  size: Shift,
  split: Split,
) {
  step = step_from_nodes(nodes, line, words, size, 1 << split)

  require size + split < 32,
    splits(words, cells, size, split),
    are_nodes_on(line, nodes, cells, size + split)

  claim step.is_valid()
  claim are_visited(
    step.ranks_found(step.part_count()),
    step.starts_found(step.part_count()),
    cells,
    line,
    size,
  )

  lines.step_is_valid(step, cells)
  lines.step_finds_the_parts(step, cells)
}
