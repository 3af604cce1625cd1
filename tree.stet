// A k-squared tree: a square matrix of bits that only spends memory on its occupied squares.
//
// A node is a square that's split into a k by k grid, with one bit for each part, in Z order. A
// level holds its nodes side by side. The next level has a node for each 1 in this one, in the same
// order, so the rank of a 1 is the number of its child. The last level's parts are single cells.

import sorted/numbers
import ./rank { RankedBits }

// The matrix has 2^height rows and as many columns.
pub type Height = Int where 1 <= it <= 32

// A node has 4 bits, as k is 2.
const node_shift = 2

pub type Tree {
  height: Height,
  branches: List<RankedBits>,  // These are the levels above the last, from the root down.
  leaves: List<u64>,           // The last level has no children to find, so it needs no index.
  pub readonly cell_count: Size,
}

// The cells are numbered by z_order.cell, and may be repeated and in any order.
pub fn Tree.new(height: Height, take cells: List<u64>) -> Tree {
  require every cell in cells { cell.bit_width() <= 2 * height }

  var squares = cells
  numbers.sort_u64s(edit squares)
  squares.dedup()
  cell_count = squares.size

  leaves = pack_level(edit squares)
  var branches = List<RankedBits>()
  for _ in 1..height { branches.push(RankedBits.new(pack_level(edit squares))) }
  branches.reverse()
  Tree { height, branches, leaves, cell_count }
}

// Returns the level that marks these squares, which are sorted and distinct. Replaces them with the
// squares that its nodes stand for, which are the ones that the level above has to mark.
fn pack_level(edit squares: List<u64>) -> List<u64> {
  var node_count = Int(not squares.is_empty())
  for at in 1..squares.size {
    node_count += Int(squares[at] >> node_shift != squares[at - 1] >> node_shift)
  }

  var words = List.filled((node_count << node_shift).ceil_div(64), u64(0))
  var node = -1, previous = u64.max_value()
  for at in 0..squares.size {
    square = squares[at]
    parent = square >> node_shift
    node += Int(parent != previous)
    position = (node << node_shift) + Int(square & ((1 << node_shift) - 1))
    words[position >> 6] |= u64(1) << (position & 63)
    squares[node] = parent
    previous = parent
  }

  squares.truncate(node_count)
  words
}

// `simd` lets this use the processor's instruction for counting ones.
pub simd fn Tree.has(self, cell: u64) -> Bool {
  require cell.bit_width() <= 2 * @height

  if @cell_count == 0 { return false }
  var node = 0, shift = 2 * @height
  for branch in @branches {
    shift -= node_shift
    position = (node << node_shift) + Int((cell >> shift) & ((1 << node_shift) - 1))
    if bit_at(branch.words, position) == 0 { return false }
    node = branch.rank(position)
  }

  bit_at(@leaves, (node << node_shift) + Int(cell & ((1 << node_shift) - 1))) == 1
}

inline fn bit_at(words: [u64], position: Size) -> Int {
  Int((words[position >> 6] >> (position & 63)) & 1)
}

// The memory that the levels and their indexes take.
pub fn Tree.size_in_bytes(self) -> Int {
  @branches.sum(branch => branch.size_in_bytes()) + 8 * @leaves.size
}
