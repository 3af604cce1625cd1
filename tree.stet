// A k-squared tree: a square matrix of bits that only spends memory on its occupied squares.
//
// A node is a square that's split into a k by k grid, with one bit for each part, in Z order. A
// level holds its nodes side by side. The next level has a node for each 1 in this one, in the same
// order, so the rank of a 1 is the number of its child. The last level's parts are single cells.
// Each level has its own k, which is 2^split. The first level is one large grid (top.stet).

import sorted/numbers
import ./branching { Split }
import ./rank { RankedBits }
import ./top { Side, Top }
import ./visits { Axis, Line }
import ./walk { Shift, Walk }
import ./z_order

// The parts of its nodes have a side of 2^shift.
data Branches { split: Split, shift: Shift, bits: RankedBits }

// The last level has no children to find, so it needs no index.
data Leaves { split: Split, words: List<u64> }

pub type Tree {
  pub readonly side: Side,
  top: Top,
  levels: List<Branches>,  // These are the levels between the top and the last, from the top down.
  leaves: Leaves,
  pub readonly cell_count: Size,

  // An average line crosses a few less nodes than this in its busiest level.
  room: Size,
}

// The cells are numbered by z_order.cell, and may be repeated and in any order.
pub fn Tree.new(side: Side, take cells: List<u64>) -> Tree {
  claim result.side == side

  height = max((side - 1).bit_width(), branching.min_height)
  numbers.sort_u64s(edit cells)
  cells.dedup()
  square_counts = branching.count_squares(height, cells)
  pack(side, cells, square_counts, branching.choose_plan(side, square_counts))
}

// Builds the levels from the leaves up, with one for each split in the plan.
fn pack(side: Side, take cells: List<u64>, square_counts: [Size], plan: [Split]) -> Tree {
  claim result.side == side

  var squares = cells, size: Int = plan[0]
  leaves = Leaves { split: plan[0], words: pack_level(edit squares, plan[0], square_counts[size]) }

  var levels = List<Branches>(), crossed = square_counts[size] / side.ceil_div(1 << size)
  for split in plan[1..] {
    size += split
    crossed = max(crossed, square_counts[size] / side.ceil_div(1 << size))
    words = pack_level(edit squares, split, square_counts[size])
    levels.push(Branches { split, shift: size - split, bits: RankedBits.new(words) })
  }

  levels.reverse()
  var tiles = List.filled(1 << (2 * (square_counts.size - 1 - size - top.tile_split)), u64(0))
  for square in squares { tiles[Int(square >> 6)] |= u64(1) << Int(square & 63) }
  Tree {
    side,
    top: Top.new(side, size, tiles),
    levels,
    leaves,
    cell_count: square_counts[0],
    room: crossed + crossed / 8 + 4 * crossed.isqrt(),
  }
}

// Returns the level that marks these squares, which are sorted and distinct. Replaces them with the
// squares that its nodes stand for, which are the ones that the level above has to mark.
fn pack_level(edit squares: List<u64>, split: Split, node_count: Size) -> List<u64> {
  var words = List.filled((node_count << (2 * split)).ceil_div(64), u64(0))
  var node = -1, previous = u64.max_value()
  for at in 0..squares.size {
    square = squares[at]
    parent = square >> (2 * split)
    node += Int(parent != previous)
    position = position_of(u64(node), split, square)
    words[Int(position / 64)] |= u64(1) << Int(position % 64)
    squares[node] = parent
    previous = parent
  }

  squares.truncate(node_count)
  words
}

// Where a level keeps the bit for a square, given the node that the square is a part of.
inline fn position_of(node: u64, split: Split, square: u64) -> u64 {
  (node << (2 * split)) | (square & ((u64(1) << (2 * split)) - 1))
}

inline fn is_set(words: [u64], position: u64) -> Bool {
  (words[Int(position / 64)] >> Int(position % 64)) & 1 == 1
}

// `simd` lets this use the processor's instructions for counting and spreading bits.
pub simd fn Tree.has(self, row: u32, column: u32) -> Bool {
  proved require row < @side, column < @side

  cell = z_order.quick_cell(row, column)
  square = @top.position_of(row, column, cell)
  if not is_set(@top.bits.words, square) { return false }
  var node = @top.bits.rank(square)
  for level in @levels {
    position = position_of(node, level.split, cell >> (2 * level.shift))
    if not is_set(level.bits.words, position) { return false }
    node = level.bits.rank(position)
  }

  is_set(@leaves.words, position_of(node, @leaves.split, cell))
}

// Returns where a row or a column has its ones, in ascending order.
pub fn Tree.line(self, axis: Axis, number: u32) -> List<u32> {
  proved require number < @side

  line = Line { axis, number }
  if @cell_count == 0 { return [] }
  if @cell_count >= rank.batch_limit { return @line_by_nodes(line) }
  var path = Walk.new(line, @top, @room)
  for level in @levels { path.descend(level.bits, level.split, level.shift) }
  path.finish(@leaves.words, @leaves.split)
}

// A walk numbers nodes in 32 bits, so a tree with billions of cells takes them one at a time.
fn Tree.line_by_nodes(self, line: Line) -> List<u32> {
  var visits = List<Visit>()
  for along in 0..@side by 1 << @top.shift {
    start = u32(along)
    (row, column) = line.crossing(start)
    position = @top.position_of(row, column, line.cell(start))
    if is_set(@top.bits.words, position) {
      visits.push(Visit { number: @top.bits.rank(position), start })
    }
  }

  for level in @levels {
    visits = ones_on(line, level.bits.words, level.split, level.shift, visits)
    for edit visit in visits { visit.number = level.bits.rank(visit.number) }
  }

  ones_on(line, @leaves.words, @leaves.split, 0, visits).map(one => one.start)
}

// The number of a node, or the position of a 1, with how far along the line its square starts.
data Visit { number: u64, start: u32 }

fn ones_on(line: Line, words: [u64], split: Split, shift: Shift, nodes: [Visit]) -> List<Visit> {
  var ones = List<Visit>()
  for node in nodes {
    for along in 0..1 << split {
      start = node.start + (u32(along) << shift)
      position = position_of(node.number, split, line.cell(start) >> (2 * shift))
      if is_set(words, position) { ones.push(Visit { number: position, start }) }
    }
  }

  ones
}

// The memory that the levels and their indexes take.
pub fn Tree.size_in_bytes(self) -> Int {
  @top.bits.size_in_bytes()
    + @levels.sum(level => level.bits.size_in_bytes())
    + 8 * @leaves.words.size
}
