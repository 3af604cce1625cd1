// A k-squared tree: a square matrix of bits that only spends memory on its occupied squares.
//
// A node is a square that's split into a k by k grid, with one bit for each part, in Z order. A
// level holds its nodes side by side. The next level has a node for each 1 in this one, in the same
// order, so the rank of a 1 is the number of its child. The last level's parts are single cells.
// Each level has its own k, which is 2^split.

import sorted/numbers
import ./branching { Height, Split }
import ./rank { RankedBits }
import ./walk { Axis, Line, Shift, Walk }

data Branches { split: Split, bits: RankedBits }

// The last level has no children to find, so it needs no index.
data Leaves { split: Split, words: List<u64> }

pub type Tree {
  pub readonly height: Height,
  levels: List<Branches>,  // These are the levels above the last, from the root down.
  leaves: Leaves,
  pub readonly cell_count: Size,
}

const usual_room = 224

// The cells are numbered by z_order.cell, and may be repeated and in any order.
pub fn Tree.new(height: Height, take cells: List<u64>) -> Tree {
  proved require every cell in cells { cell.bit_width() <= 2 * height }
  claim result.height == height

  numbers.sort_u64s(edit cells)
  cells.dedup()
  square_counts = branching.count_squares(height, cells)
  pack(cells, square_counts, branching.smallest_plan(square_counts))
}

// Builds the levels from the leaves up, with one for each split in the plan.
fn pack(take cells: List<u64>, square_counts: [Size], plan: [Split]) -> Tree {
  proved require not plan.is_empty(), plan.sum() == square_counts.size - 1
  claim result.height == plan.sum()

  var squares = cells, height: Int = plan[0]
  leaves = Leaves {
    split: plan[0],
    words: pack_level(edit squares, plan[0], square_counts[height]),
  }

  var levels = List<Branches>()
  for split in plan[1..] {
    height += split
    words = pack_level(edit squares, split, square_counts[height])
    levels.push(Branches { split, bits: RankedBits.new(words) })
  }

  levels.reverse()
  Tree { height, levels, leaves, cell_count: square_counts[0] }
}

// Returns the level that marks these squares, which are sorted and distinct. Replaces them with the
// squares that its nodes stand for, which are the ones that the level above has to mark.
fn pack_level(edit squares: List<u64>, split: Split, node_count: Size) -> List<u64> {
  var words = List.filled((node_count << (2 * split)).ceil_div(64), u64(0))
  var node = -1, previous = u64.max_value()
  for at in 0..squares.size {
    square = squares[at]
    parent = square >> (2 * split)
    node += Int(parent != previous)
    (word, bit) = locate(node, split, square)
    words[word] |= u64(1) << bit
    squares[node] = parent
    previous = parent
  }

  squares.truncate(node_count)
  words
}

// The word that holds a part of a node, and the part's bit in that word.
inline fn locate(node: Size, split: Split, square: u64) -> (Size, Int) {
  part = Int(square & ((u64(1) << (2 * split)) - 1))
  (node >> (6 - 2 * split), ((node << (2 * split)) | part) & 63)
}

// `simd` lets this use the processor's instruction for counting ones.
pub simd fn Tree.has(self, cell: u64) -> Bool {
  proved require cell.bit_width() <= 2 * @height

  if @cell_count == 0 { return false }
  var node = 0, shift = 2 * @height
  for level in @levels {
    shift -= 2 * level.split
    (at, bit) = locate(node, level.split, cell >> shift)
    if (level.bits.words[at] >> bit) & 1 == 0 { return false }
    node = level.bits.rank(at, bit)
  }

  (at, bit) = locate(node, @leaves.split, cell)
  (@leaves.words[at] >> bit) & 1 == 1
}

// Returns where a row or a column has its ones, in ascending order.
pub fn Tree.line(self, axis: Axis, number: u32) -> List<u32> {
  proved require number.bit_width() <= @height

  if @cell_count == 0 { return [] }
  if @cell_count >= rank.batch_limit { return @line_by_nodes(Line { axis, number }) }
  var path = Walk.new(Line { axis, number }, usual_room), shift: Int = @height
  for level in @levels {
    shift -= level.split
    path.descend(level.bits, level.split, shift)
  }

  path.finish(@leaves.words, @leaves.split)
}

// A walk numbers nodes in 32 bits, so a tree with billions of cells takes them one at a time.
fn Tree.line_by_nodes(self, line: Line) -> List<u32> {
  var visits: List<Visit> = [Visit { node: 0, start: 0 }], shift: Int = @height
  for level in @levels {
    shift -= level.split
    visits = ones_on(line, level.bits.words, level.split, shift, visits).map(one => {
      Visit { node: level.bits.rank(one.at, one.bit), start: one.start }
    })
  }

  ones_on(line, @leaves.words, @leaves.split, 0, visits).map(one => one.start)
}

// A node that a line crosses, or a 1 in its grid, with how far along the line its square starts.
data Visit { node: Size, start: u32 }
data One { at: Size, bit: Int, start: u32 }

fn ones_on(line: Line, words: [u64], split: Split, shift: Shift, visits: [Visit]) -> List<One> {
  var ones = List<One>()
  for visit in visits {
    for along in 0..1 << split {
      start = visit.start + (u32(along) << shift)
      (at, bit) = locate(visit.node, split, line.cell(start) >> (2 * shift))
      if (words[at] >> bit) & 1 == 1 { ones.push(One { at, bit, start }) }
    }
  }

  ones
}

// The memory that the levels and their indexes take.
pub fn Tree.size_in_bytes(self) -> Int {
  @levels.sum(level => level.bits.size_in_bytes()) + 8 * @leaves.words.size
}
