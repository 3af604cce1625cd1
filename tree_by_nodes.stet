// Lists a line one node at a time. A walk numbers nodes in 32 bits, so a tree with billions of
// cells falls back on this.

part of tree

// An occupied square on the line, with how far along the line it starts. Its number is first the
// position of its 1, and once that's ranked, the number of its node in the level below.
data Square { number: u64, start: u32 }

fn Tree.line_by_nodes(self, line: Line) -> List<u32> {
  proved require line.number < @side
  claim are_crossed(result, @cells, line, 0)

  var nodes = @nodes_below_top(line)
  for at, level in @levels {
    invariant are_nodes_on(line, nodes, @cells, node_size(@top, @levels, at))

    proof nodes_take_the_step(line, nodes, @cells, level.bits.words, level.shift, level.split)
    nodes = level.children_on(line, nodes)
  }

  proof nodes_take_the_step(line, nodes, @cells, @leaves.words, 0, @leaves.split)
  @leaves.cells_on(line, nodes)
}

fn Tree.nodes_below_top(self, line: Line) -> List<Square> {
  proved require line.number < @side
  claim are_nodes_on(line, result, @cells, @top.shift)

  across = @side.ceil_div(1 << @top.shift)
  var nodes = List<Square>()
  for along in 0..across {
    invariant @top.crosses(line, along, numbers_of(nodes), starts_of(nodes))

    proof square_in_the_top(self, line, along)
    start = u32(along << @top.shift)
    position = @top.position_on(line, start)
    if is_set(@top.bits.words, position) {
      nodes.push(Square { number: @top.bits.rank(position), start })
    }
  }

  spec (numbers, starts) = (numbers_of(nodes), starts_of(nodes))
  proof top.crossing_starts_the_walk(@top, @cells, @side, line, across, numbers, starts)
  nodes
}

fn Branches.children_on(self, line: Line, nodes: [Square]) -> List<Square> {
  spec step = step_from_nodes(nodes, line, @bits.words, @shift, 1 << @split)

  proved require step.is_valid(), @bits.counts_its_ones()
  claim numbers_of(result) == step.ranks_found(step.part_count()),
    starts_of(result) == step.starts_found(step.part_count())

  var children = ones_on(line, @bits.words, @split, @shift, nodes)
  spec ones = children
  for done, edit child in children {
    invariant every at, one in ones {
      children[at].start == one.start
        and if at < done {
          children[at].number == ones_before(@bits.words, one.number)
        } else {
          children[at].number == one.number
        }
    }

    child.number = @bits.rank(child.number)
  }

  children
}

fn Leaves.cells_on(self, line: Line, nodes: [Square]) -> List<u32> {
  spec step = step_from_nodes(nodes, line, @words, 0, 1 << @split)

  proved require step.is_valid()
  claim result == step.starts_found(step.part_count())

  ones_on(line, @words, @split, 0, nodes).map(one => one.start)
}

fn ones_on(line: Line, words: [u64], split: Split, shift: Shift, nodes: [Square]) -> List<Square> {
  spec step = step_from_nodes(nodes, line, words, shift, 1 << split)

  proved require step.is_valid()
  claim are_found(result, step, step.part_count())

  var ones = List<Square>()
  for at, node in nodes {
    for along in 0..1 << split {
      invariant are_found(ones, step, at * step.k + along)

      proof part_of_a_node(step, split, at, along)
      start = node.start + (u32(along) << shift)
      position = position_of(node.number, split, line.cell(start) >> (2 * shift))
      prove position == step.position(at * step.k + along), start == step.start(at * step.k + along)
      if is_set(words, position) { ones.push(Square { number: position, start }) }
    }
  }

  ones
}
