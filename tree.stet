// A k-squared tree: a square matrix of bits that only spends memory on its occupied squares.
//
// A node is a square that's split into a k by k grid, with one bit for each part, in Z order. A
// level holds its nodes side by side. The next level has a node for each 1 in this one, in the same
// order, so the rank of a 1 is the number of its child. The last level's parts are single cells.

import sorted/numbers
import ./rank { RankedBits }
import ./z_order

// The matrix has 2^height rows and as many columns.
pub type Height = Int where 1 <= it <= 32

// A node has 4 bits, as k is 2.
const node_shift = 2

pub type Tree {
  height: Height,
  branches: List<RankedBits>,  // These are the levels above the last, from the root down.
  leaves: List<u64>,           // The last level has no children to find, so it needs no index.
  pub readonly cell_count: Size,
}

pub type Axis = row | column

// A node that a row or a column crosses. The offset counts the squares of its size that come before
// it along that line.
data Visit { node: Size, offset: u32 }

// The cells are numbered by z_order.cell, and may be repeated and in any order.
pub fn Tree.new(height: Height, take cells: List<u64>) -> Tree {
  require every cell in cells { cell.bit_width() <= 2 * height }

  var squares = cells
  numbers.sort_u64s(edit squares)
  squares.dedup()
  cell_count = squares.size

  leaves = pack_level(edit squares)
  var branches = List<RankedBits>()
  for _ in 1..height { branches.push(RankedBits.new(pack_level(edit squares))) }
  branches.reverse()
  Tree { height, branches, leaves, cell_count }
}

// Returns the level that marks these squares, which are sorted and distinct. Replaces them with the
// squares that its nodes stand for, which are the ones that the level above has to mark.
fn pack_level(edit squares: List<u64>) -> List<u64> {
  var node_count = Int(not squares.is_empty())
  for at in 1..squares.size {
    node_count += Int(squares[at] >> node_shift != squares[at - 1] >> node_shift)
  }

  var words = List.filled((node_count << node_shift).ceil_div(64), u64(0))
  var node = -1, previous = u64.max_value()
  for at in 0..squares.size {
    square = squares[at]
    parent = square >> node_shift
    node += Int(parent != previous)
    position = (node << node_shift) + Int(square & ((1 << node_shift) - 1))
    words[position >> 6] |= u64(1) << (position & 63)
    squares[node] = parent
    previous = parent
  }

  squares.truncate(node_count)
  words
}

// `simd` lets this use the processor's instruction for counting ones.
pub simd fn Tree.has(self, cell: u64) -> Bool {
  require cell.bit_width() <= 2 * @height

  if @cell_count == 0 { return false }
  var node = 0, shift = 2 * @height
  for branch in @branches {
    shift -= node_shift
    position = (node << node_shift) + Int((cell >> shift) & ((1 << node_shift) - 1))
    if bit_at(branch.words, position) == 0 { return false }
    node = branch.rank(position)
  }

  bit_at(@leaves, (node << node_shift) + Int(cell & ((1 << node_shift) - 1))) == 1
}

// Returns where a row or a column has its ones, in ascending order.
//
// The walk goes a level at a time, and not depth first. It then reads each level forward, and no
// node's lookup has to wait for its neighbor's.
pub simd fn Tree.line(self, axis: Axis, line: u32) -> List<u32> {
  require line.bit_width() <= @height

  if @cell_count == 0 { return [] }
  var visits: List<Visit> = [Visit { node: 0, offset: 0 }], next = List<Visit>()
  var visit_count = 1, shift: Int = @height
  for branch in @branches {
    shift -= 1
    parts = parts_on(axis, (line >> shift) & 1)
    next.grow_to(2 * visit_count, Visit { node: 0, offset: 0 })

    // Every part is written, and an empty one is then overwritten, since whether a part is occupied
    // is too hard to predict for a branch.
    var found = 0
    for visit in visits[..visit_count] {
      start = visit.node << node_shift
      bits = branch.words[start >> 6] >> (start & 63)
      first_child = branch.rank(start)
      for step, part in parts {
        node = first_child + (bits & ((u64(1) << part) - 1)).count_ones()
        next[found] = Visit { node, offset: 2 * visit.offset + u32(step) }
        found += Int((bits >> part) & 1)
      }
    }

    swap(edit visits, edit next)
    visit_count = found
  }

  parts = parts_on(axis, line & 1)
  var ones = List.filled(2 * visit_count, u32(0)), found = 0
  for visit in visits[..visit_count] {
    start = visit.node << node_shift
    bits = @leaves[start >> 6] >> (start & 63)
    for step, part in parts {
      ones[found] = 2 * visit.offset + u32(step)
      found += Int((bits >> part) & 1)
    }
  }

  ones.truncate(found)
  ones
}

// Returns the bits of a node that lie on one of its grid's rows or columns, in order along it.
fn parts_on(axis: Axis, line: u32) -> [Int; 2] {
  match axis {
    :row => [Int(z_order.cell(line, 0)), Int(z_order.cell(line, 1))]
    :column => [Int(z_order.cell(0, line)), Int(z_order.cell(1, line))]
  }
}

inline fn bit_at(words: [u64], position: Size) -> Int {
  Int((words[position >> 6] >> (position & 63)) & 1)
}

// The memory that the levels and their indexes take.
pub fn Tree.size_in_bytes(self) -> Int {
  @branches.sum(branch => branch.size_in_bytes()) + 8 * @leaves.size
}
