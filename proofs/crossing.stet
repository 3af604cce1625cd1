part of top

// Where the bit is for the square that's this far along a line.
pub spec fn Top.place_on(self, line: Line, along: Int) -> Int {
  (row, column) = Line { axis: line.axis, number: line.number >> @shift }.crossing(u32.wrap(along))
  @place(row, column)
}

// Those of the line's first `count` squares that have a 1.
pub spec fn Top.ones_on(self, line: Line, count: Int) -> [Int] {
  claim result.size <= max(count, 0), every along in result { 0 <= along < count }

  if count <= 0 { return [] }
  @ones_on(line, count - 1)
    + if bit_at(@bits.words, @place_on(line, count - 1)) { [count - 1] } else { [] }
}

// Whether these are the ranks of those ones, and where their squares start.
pub spec fn Top.crosses(self, line: Line, count: Int, nodes: [Int], starts: [Int]) -> Bool {
  ones = @ones_on(line, count)
  nodes.size == ones.size and starts.size == ones.size and every at, along in ones {
    nodes[at] == @bits.rank_at(@place_on(line, along)) and starts[at] == along << @shift
  }
}

proof fn start_of_a_square(line: Line, shift: TopShift, along: u32) {
  require along << shift < 1 << 32
  claim is_start(shift, along << shift)
  claim square_on(line, shift, along << shift)
    == Line { axis: line.axis, number: line.number >> shift }.cell(along)

  (row, column) = line.crossing(u32(along << shift))
  z_order.square_of_cell(row, column, shift)
}

pub proof fn square_on_a_line(grid: Top, cells: [u64], line: Line, along: Int) {
  require grid.holds(cells), line.number >> grid.shift < grid.reach(), 0 <= along < grid.reach()
  claim is_start(grid.shift, along << grid.shift)
  claim has_square(
    grid.bits,
    grid.place_on(line, along),
    cells,
    grid.shift,
    square_on(line, grid.shift, along << grid.shift),
  )

  start_of_a_square(line, grid.shift, u32(along))
}

proof fn ones_are_listed(grid: Top, line: Line, count: Int) {
  claim is_ascending(grid.ones_on(line, count))
  claim every along in grid.ones_on(line, count) {
    bit_at(grid.bits.words, grid.place_on(line, along))
  }

  claim every along in 0..count {
    if bit_at(grid.bits.words, grid.place_on(line, along)) { grid.ones_on(line, count).has(along) }
  }

  decreases max(count, 0)

  if count > 0 { ones_are_listed(grid, line, count - 1) }
}

proof fn crossed_square_is_inside(
  cells: [u64],
  side: Side,
  line: Line,
  shift: TopShift,
  start: Int,
) {
  require are_inside(cells, side), is_crossed(cells, line, shift, start)
  claim start < side, (u32(start) >> shift) << shift == start

  along = u32(start) >> shift
  start_of_a_square(line, shift, along)
  (row, column) = Line { axis: line.axis, number: line.number >> shift }.crossing(along)
  model.square_is_inside(cells, side, shift, row, column)
}

pub proof fn crossing_starts_the_walk(
  grid: Top,
  cells: [u64],
  side: Side,
  line: Line,
  count: Int,
  nodes: [Int],
  starts: [Int],
) {
  require grid.holds(cells),
    are_inside(cells, side),
    line.number < side,
    side <= count << grid.shift,
    count <= grid.reach()
  require grid.crosses(line, count, nodes, starts)
  claim are_visited(nodes, starts, cells, line, grid.shift)

  (ones, shift) = (grid.ones_on(line, count), grid.shift)
  ones_are_listed(grid, line, count)
  prove every at, start in starts {
    is_crossed(cells, line, shift, start)
      and nodes[at] == node_of(cells, shift, square_on(line, shift, start))
  } by {
    square_on_a_line(grid, cells, line, ones[at])
  }

  prove every start in 0..1 << 32 {
    if is_crossed(cells, line, shift, start) { starts.has(start) }
  } by {
    crossed_square_is_inside(cells, side, line, shift, start)
    along = u32(start) >> shift
    square_on_a_line(grid, cells, line, along)
  }
}

// The position of the square that's this far along the track.
spec fn Track.at(self, along: Int) -> Int {
  @first + along / 64 * @stride + (z_order.spread_6(u32.wrap(along)) << @along_shift)
}

// Whether the bits that count along the line are clear, so that | adds to them.
spec fn Track.is_aligned(self) -> Bool {
  @stride % patch_bits == 0 and u32(@first % patch_bits) & (u32(0x555) << @along_shift) == 0
}

spec fn Track.runs_over(self, grid: Top) -> Bool {
  @shift == grid.shift
    and @patches_across == grid.patches_across
    and @line.number >> grid.shift < grid.reach()
}

spec fn Track.follows_its_line(self) -> Bool {
  own = @line.number >> @shift
  match @line.axis {
    :row => @along_shift == 0
      and @stride == patch_bits
      and @first == own / 64 * @patches_across * patch_bits + 2 * z_order.spread_6(own)
    :column => @along_shift == 1
      and @stride == @patches_across * patch_bits
      and @first == own / 64 * patch_bits + z_order.spread_6(own)
  }
}

// The word for one of the tiles that the track crosses in its first patch.
spec fn Track.tile(self, tiles_across: Int, at: Int) -> Int {
  if 0 <= at < min(tiles_across, 8) {
    (@first / 64) | u32(z_order.spread_3(u32(at)) << @along_shift)
  } else {
    0
  }
}

spec fn bit_in_tile(square: Int, along_shift: Int) -> Int {
  claim 0 <= result < 64

  z_order.spread_3(u32.wrap(square)) * if along_shift == 0 { 1 } else { 2 }
}

proof fn cell_in_a_patch(row: u32, column: u32) {
  claim z_order.cell(row % 64, column % 64) == 2 * z_order.spread_6(row) + z_order.spread_6(column)
}

proof fn square_on_the_track(grid: Top, track: Track, along: u32) {
  require track.runs_over(grid), along < grid.reach()
  claim track.at(along) == grid.place_on(track.line, along), is_place(grid.bits, track.at(along))
  claim along << grid.shift < 1 << 32, along < 64 * max_patches_across

  (row, column) =
    Line { axis: track.line.axis, number: track.line.number >> grid.shift }.crossing(along)
  cell_in_a_patch(row, column)
  prove is_place(grid.bits, place_of(grid.patches_across, row, column))
}

proof fn tile_by_or(first: u32, square: u32, along_shift: Int) {
  require 0 <= along_shift <= 1, square < 64, (first % 4096) & (u32(0x555) << along_shift) == 0
  claim first + (z_order.spread_6(square) << along_shift)
    == 64 * ((first / 64) | u32(z_order.spread_3(square / 8) << along_shift))
      + first % 64
      + bit_in_tile(square % 8, along_shift)

  claim first % 64 + bit_in_tile(square % 8, along_shift) < 64
}

proof fn square_in_its_tile(grid: Top, track: Track, patch: u32, square: Int) {
  tile = track.tile(grid.tiles_across_patch, square / 8) + patch * (track.stride / 64)
  bit = track.first % 64 + bit_in_tile(square % 8, track.along_shift)

  require track.runs_over(grid),
    patch < grid.patches_across,
    0 <= square < 8 * grid.tiles_across_patch

  claim 64 * patch + square < grid.reach(), 0 <= tile < grid.bits.words.size, bit < 64
  claim grid.place_on(track.line, 64 * patch + square) == 64 * tile + bit

  square_on_the_track(grid, track, u32(64 * patch + square))
  tile_by_or(track.first, u32(square), track.along_shift)
  prove z_order.spread_6(u32(64 * patch + square)) == z_order.spread_6(u32(square))
  prove (64 * patch + square) / 64 == patch, track.stride == 64 * (track.stride / 64)
}

proof fn tile_is_stored(grid: Top, track: Track, patch: u32, at: Int) {
  require track.runs_over(grid), patch < grid.patches_across, 0 <= at < 8
  claim track.tile(grid.tiles_across_patch, at) + patch * (track.stride / 64) < grid.bits.words.size

  square_in_its_tile(grid, track, patch, if at < grid.tiles_across_patch { 8 * at } else { 0 })
}

proof fn square_of_a_patch(grid: Top, track: Track, patch: u32, square: Int, word: u64, mask: u64) {
  tile = track.tile(grid.tiles_across_patch, square / 8) + patch * (track.stride / 64)
  in_matrix = u64.max_value() >> (64 - 8 * grid.tiles_across_patch)

  require track.runs_over(grid), patch < grid.patches_across, 0 <= square < 64
  require word == bits.word_at(grid.bits.words, tile) >> Int(track.first % 64)
  require has_bit(mask, square) == has_bit(word, bit_in_tile(square % 8, track.along_shift))

  claim has_bit(mask & in_matrix, square)
    == (64 * patch + square < grid.reach()
      and bit_at(grid.bits.words, grid.place_on(track.line, 64 * patch + square)))

  if square < 8 * grid.tiles_across_patch { square_in_its_tile(grid, track, patch, square) }
}

proof fn ones_of_a_patch(
  grid: Top,
  line: Line,
  patch: u32,
  mask: u64,
  squares: [u8; 64],
  count: Int,
) {
  earlier = grid.ones_on(line, min(64 * patch, grid.reach()))
  ones = grid.ones_on(line, min(64 * patch + count, grid.reach()))

  require 0 <= count <= 64, every square in 0..64 { squares[square] == square }
  require every square in 0..64 {
    has_bit(mask, square)
      == (64 * patch + square < grid.reach()
        and bit_at(grid.bits.words, grid.place_on(line, 64 * patch + square)))
  }

  claim ones.size == earlier.size + ones_below(mask, count), ones[..earlier.size] == earlier
  claim every at, square in batch.picked(squares, mask, count) {
    ones[earlier.size + at] == 64 * patch + square
  }

  decreases count

  if count > 0 { ones_of_a_patch(grid, line, patch, mask, squares, count - 1) }
}
