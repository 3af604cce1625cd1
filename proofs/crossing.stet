part of top

// Where the bit is for the square that's this far along a line.
pub spec fn Top.place_on(self, line: Line, along: Int) -> Int {
  (row, column) = Line { axis: line.axis, number: line.number >> @shift }.crossing(u32.wrap(along))
  @place(row, column)
}

// Those of the line's first `count` squares that have a 1.
pub spec fn Top.ones_on(self, line: Line, count: Int) -> [Int] {
  claim result.size <= max(count, 0), every along in result { 0 <= along < count }

  if count <= 0 { return [] }
  @ones_on(line, count - 1)
    + if bit_at(@bits.words, @place_on(line, count - 1)) { [count - 1] } else { [] }
}

// Whether these are the ranks of those ones, and where their squares start.
pub spec fn Top.crosses(self, line: Line, count: Int, nodes: [Int], starts: [Int]) -> Bool {
  ones = @ones_on(line, count)
  nodes.size == ones.size and starts.size == ones.size and every at, along in ones {
    nodes[at] == @bits.rank_at(@place_on(line, along)) and starts[at] == along << @shift
  }
}

proof fn start_of_a_square(line: Line, shift: Shift, along: u32) {
  require along << shift < 1 << 32
  claim is_start(shift, along << shift)
  claim square_on(line, shift, along << shift)
    == Line { axis: line.axis, number: line.number >> shift }.cell(along)

  prove u32(along << shift) >> shift == along, along <<% shift == along << shift by { cases shift }

  unfold is_start(shift, along << shift)
  unfold square_on(line, shift, along << shift)
  (row, column) = line.crossing(u32(along << shift))
  z_order.square_of_cell(row, column, shift)
  cases line.axis
}

pub proof fn square_on_a_line(grid: Top, cells: [u64], line: Line, along: Int) {
  require grid.holds(cells), line.number >> grid.shift < grid.reach(), 0 <= along < grid.reach()
  claim is_start(grid.shift, along << grid.shift)
  claim has_square(
    grid.bits,
    grid.place_on(line, along),
    cells,
    grid.shift,
    square_on(line, grid.shift, along << grid.shift),
  )

  prove along << grid.shift < 1 << 32

  start_of_a_square(line, grid.shift, u32(along))
  (row, column) = Line { axis: line.axis, number: line.number >> grid.shift }.crossing(u32(along))
  holds_square(grid, cells, row, column)
}

proof fn ones_are_listed(grid: Top, line: Line, count: Int) {
  claim is_ascending(grid.ones_on(line, count))
  claim every along in grid.ones_on(line, count) {
    bit_at(grid.bits.words, grid.place_on(line, along))
  }

  claim every along in 0..count {
    if bit_at(grid.bits.words, grid.place_on(line, along)) { grid.ones_on(line, count).has(along) }
  }

  decreases max(count, 0)

  if count > 0 { ones_are_listed(grid, line, count - 1) }
}

proof fn crossed_square_is_inside(cells: [u64], side: Side, line: Line, shift: Shift, start: Int) {
  require are_inside(cells, side), is_crossed(cells, line, shift, start)
  claim start < side, (u32(start) >> shift) << shift == start

  along = u32(start) >> shift
  unfold is_start(shift, start)
  prove along << shift == start by { cases shift }
  start_of_a_square(line, shift, along)
  (row, column) = Line { axis: line.axis, number: line.number >> shift }.crossing(along)
  model.square_is_inside(cells, side, shift, row, column)
}

pub proof fn crossing_starts_the_walk(
  grid: Top,
  cells: [u64],
  side: Side,
  line: Line,
  count: Int,
  nodes: [Int],
  starts: [Int],
) {
  require grid.holds(cells),
    are_inside(cells, side),
    line.number < side,
    side <= count << grid.shift,
    count <= grid.reach()
  require grid.crosses(line, count, nodes, starts)
  claim are_visited(nodes, starts, cells, line, grid.shift)

  (ones, shift) = (grid.ones_on(line, count), grid.shift)
  prove line.number >> shift < grid.reach() by { cases shift }
  ones_are_listed(grid, line, count)
  prove is_ascending(starts)
  prove every at, start in starts {
    is_crossed(cells, line, shift, start)
      and nodes[at] == node_of(cells, shift, square_on(line, shift, start))
  } by {
    square_on_a_line(grid, cells, line, ones[at])
  }

  prove every start in 0..1 << 32 {
    if is_crossed(cells, line, shift, start) { starts.has(start) }
  } by {
    crossed_square_is_inside(cells, side, line, shift, start)
    along = u32(start) >> shift
    prove along < count
    square_on_a_line(grid, cells, line, along)
    prove ones.has(along)
  }
}
