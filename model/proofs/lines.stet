part of lines

proof fn bits_of_a_part(line: Line, size: Int, split: Int, start: u32, part: u32) {
  own = start | (part <<% size)

  require 1 <= split <= 3,
    size >= 0,
    size + split < 32,
    start >> (size + split) <<% (size + split) == start,
    part < 1 << split

  claim own == start + (part << size), own >> size <<% size == own
  claim start + (1 << (size + split)) <= 1 << 32
  claim line.cell(own) >> (2 * size)
      == ((line.cell(start) >> (2 * (size + split))) << (2 * split))
        + Line { axis: line.axis, number: (line.number >> size) % u32(1 << split) }.cell(part) by {
    (row, column) = line.crossing(own)
    (first_row, first_column) = line.crossing(start)
    z_order.square_of_cell(row, column, size)
    z_order.square_of_cell(first_row, first_column, size + split)
    z_order.part_of_square(row >> size, column >> size, split)
    prove own >> size >> split == start >> (size + split),
      (own >> size) % u32(1 << split) == part by bits
    prove line.number >> size >> split == line.number >> (size + split) by bits
  }
}

// A part's square is in its node's, and at the bit that bit_for says.
pub proof fn square_of_a_part(line: Line, size: Int, k: Int, start: Int, part: Int) {
  own = part_start(start, size, part)

  require k == 2 or k == 4 or k == 8, size >= 0, is_start(size + split_of(k), start), 0 <= part < k

  claim is_start(size, own), own == start + (part << size), own == u32(start) | (u32(part) <<% size)
  claim 0 <= bit_for(line, size, k, part) < k * k
  claim square_on(line, size, own)
    == square_on(line, size + split_of(k), start) * k * k + bit_for(line, size, k, part)

  bits_of_a_part(line, size, split_of(k), u32(start), u32(part))
  unfold square_on(line, size + split_of(k), start)
  z_order.cell_is_in_first_square((line.number >> size) % u32(k), u32(part), split_of(k))
  z_order.cell_is_in_first_square(u32(part), (line.number >> size) % u32(k), split_of(k))
}

proof fn starts_are_apart(size: Int, start: Int, later: Int) {
  require is_start(size, start), is_start(size, later), start < later
  claim start + (1 << size) <= later
}

// The start of the node that a square is a part of.
spec fn node_start(size: Int, k: Int, start: Int) -> Int {
  require is_start(size, start), size + split_of(k) < 32

  u32(start) >> (size + split_of(k)) <<% (size + split_of(k))
}

proof fn square_is_a_part(size: Int, k: Int, start: Int) {
  require k == 2 or k == 4 or k == 8, is_start(size, start), size + split_of(k) < 32
  claim is_start(size + split_of(k), node_start(size, k, start))
  claim part_start(node_start(size, k, start), size, (u32(start) >> size) % k) == start

  unfold is_start(size, start)
  unfold is_start(size + split_of(k), node_start(size, k, start))
  unfold part_start(node_start(size, k, start), size, (u32(start) >> size) % k)
  cases size, k == 2, k == 4
}

// Whether the step starts from the right nodes, in a level that holds these cells.
pub spec fn Step.follows(self, cells: [u64]) -> Bool {
  (@k == 2 or @k == 4 or @k == 8)
    and @size >= 0
    and @size + split_of(@k) < 32
    and splits(@words, cells, @size, split_of(@k))
    and are_visited(@nodes, @starts, cells, @line, @size + split_of(@k))
}

pub proof fn step_is_valid(step: Step, cells: [u64]) {
  require step.follows(cells)
  claim step.is_valid()

  prove area(split_of(step.k)) == step.k * step.k
  prove every at, node in step.nodes {
    0 <= node and (node + 1) * step.k * step.k <= 64 * step.words.size
  } by {
    model.node_is_counted(
      cells,
      step.size + split_of(step.k),
      square_on(step.line, step.size + split_of(step.k), step.starts[at]),
    )
  }
}

proof fn bit_of_a_part(step: Step, cells: [u64], part: Int) {
  require step.follows(cells), step.has_part(part)
  claim bit_at(step.words, step.position(part))
    == is_crossed(cells, step.line, step.size, step.start(part))
  claim ones_before(step.words, step.position(part))
    == node_of(cells, step.size, square_on(step.line, step.size, step.start(part)))

  (k, start) = (step.k, step.starts[part / step.k])
  square_of_a_part(step.line, step.size, k, start, part % k)
  prove area(split_of(k)) == k * k
  square = square_on(step.line, step.size, step.start(part))
  prove square / area(split_of(k)) == square_on(step.line, step.size + split_of(k), start),
    square % area(split_of(k)) == bit_for(step.line, step.size, k, part % k)

  quadtree.square_in_a_level(step.words, cells, step.size, split_of(k), square)
}

proof fn parts_are_in_order(step: Step, cells: [u64], part: Int) {
  require step.follows(cells), step.has_part(part)
  claim step.start(part) < step.start(part + 1)

  (k, start) = (step.k, step.starts[part / step.k])
  square_of_a_part(step.line, step.size, k, start, part % k)
  if step.has_part(part + 1) {
    next = step.starts[(part + 1) / k]
    square_of_a_part(step.line, step.size, k, next, (part + 1) % k)
    if (part + 1) % k == 0 {
      prove (part + 1) / k == part / k + 1
      starts_are_apart(step.size + split_of(k), start, next)
      prove (part % k) << step.size < 1 << (step.size + split_of(k))
    }
  }
}

proof fn found_so_far(step: Step, cells: [u64], count: Int) {
  found = step.starts_found(count)

  require step.follows(cells), 0 <= count <= step.part_count()

  claim is_ascending(found),
    are_their_nodes(step.ranks_found(count), found, cells, step.line, step.size)
  claim every start in found {
    is_crossed(cells, step.line, step.size, start) and start < step.start(count)
  }

  claim every part in 0..count {
    if bit_at(step.words, step.position(part)) { found.has(step.start(part)) }
  }

  decreases count

  if count > 0 {
    found_so_far(step, cells, count - 1)
    bit_of_a_part(step, cells, count - 1)
    parts_are_in_order(step, cells, count - 1)
  }
}

proof fn crossed_square_is_found(step: Step, cells: [u64], start: Int) {
  require step.follows(cells), is_crossed(cells, step.line, step.size, start)
  claim step.starts_found(step.part_count()).has(start)

  (k, size) = (step.k, step.size)
  (first, along) = (node_start(size, k, start), (u32(start) >> size) % k)
  square_is_a_part(size, k, start)
  square_of_a_part(step.line, size, k, first, along)
  model.area_is_power(split_of(k))
  model.ancestor_divides(square_on(step.line, size, start), split_of(k))
  model.ancestor_is_occupied(cells, size, square_on(step.line, size, start), split_of(k))

  prove is_crossed(cells, step.line, size + split_of(k), first)
  found_so_far(step, cells, step.part_count())
  if step.starts.find(first) is some(at) { bit_of_a_part(step, cells, k * at + along) }
}

// A step that starts from the nodes on the line ends at the nodes on the line in the next level.
pub proof fn step_finds_the_parts(step: Step, cells: [u64]) {
  require step.follows(cells)
  claim are_visited(
    step.ranks_found(step.part_count()),
    step.starts_found(step.part_count()),
    cells,
    step.line,
    step.size,
  )

  found_so_far(step, cells, step.part_count())
  prove every start in 0..1 << 32 {
    if is_crossed(cells, step.line, step.size, start) {
      step.starts_found(step.part_count()).has(start)
    }
  } by {
    crossed_square_is_found(step, cells, start)
  }
}

pub proof fn nothing_is_past_the_end(step: Step, count: Int) {
  require step.is_valid(), count >= step.part_count()
  claim step.starts_found(count) == step.starts_found(step.part_count()),
    step.ranks_found(count) == step.ranks_found(step.part_count())
  decreases count

  if count > step.part_count() { nothing_is_past_the_end(step, count - 1) }
}

pub proof fn finds_at_most_every_part(step: Step, count: Int) {
  require step.is_valid()
  claim step.starts_found(count).size <= step.part_count()
}

// At the end of a walk, the squares are single cells.
pub proof fn crossed_cell(cells: [u64], line: Line, along: u32) {
  claim is_crossed(cells, line, 0, along) == cells.has(line.cell(along))
}
