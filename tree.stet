// A k-squared tree: a square matrix of bits that only spends memory on its occupied squares.
//
// A node is a square that's split into a k by k grid, with one bit for each part, in Z order. A
// level holds its nodes side by side. The next level has a node for each 1 in this one, in the same
// order, so the rank of a 1 is the number of its child. The last level's parts are single cells.
// Each level has its own k, which is 2^split.

import sorted/numbers
import ./branching { Height, Split }
import ./rank { RankedBits }
import ./z_order

data Branches { split: Split, bits: RankedBits }

// The last level has no children to find, so it needs no index.
data Leaves { split: Split, words: List<u64> }

pub type Tree {
  pub readonly height: Height,
  levels: List<Branches>,  // These are the levels above the last, from the root down.
  leaves: Leaves,
  pub readonly cell_count: Size,
}

pub type Axis = row | column

// A node that a row or a column crosses. The offset counts the squares of its size that come before
// it along that line.
data Visit { node: Size, offset: u32 }

// The cells are numbered by z_order.cell, and may be repeated and in any order.
pub fn Tree.new(height: Height, take cells: List<u64>) -> Tree {
  proved require every cell in cells { cell.bit_width() <= 2 * height }
  claim result.height == height

  numbers.sort_u64s(edit cells)
  cells.dedup()
  square_counts = branching.count_squares(height, cells)
  pack(cells, square_counts, branching.smallest_plan(square_counts))
}

// Builds the levels from the leaves up, with one for each split in the plan.
fn pack(take cells: List<u64>, square_counts: [Size], plan: [Split]) -> Tree {
  proved require not plan.is_empty(), plan.sum() == square_counts.size - 1
  claim result.height == plan.sum()

  var squares = cells, height: Int = plan[0]
  leaves = Leaves {
    split: plan[0],
    words: pack_level(edit squares, plan[0], square_counts[height]),
  }

  var levels = List<Branches>()
  for split in plan[1..] {
    height += split
    words = pack_level(edit squares, split, square_counts[height])
    levels.push(Branches { split, bits: RankedBits.new(words) })
  }

  levels.reverse()
  Tree { height, levels, leaves, cell_count: square_counts[0] }
}

// Returns the level that marks these squares, which are sorted and distinct. Replaces them with the
// squares that its nodes stand for, which are the ones that the level above has to mark.
fn pack_level(edit squares: List<u64>, split: Split, node_count: Size) -> List<u64> {
  var words = List.filled((node_count << (2 * split)).ceil_div(64), u64(0))
  var node = -1, previous = u64.max_value()
  for at in 0..squares.size {
    square = squares[at]
    parent = square >> (2 * split)
    node += Int(parent != previous)
    position = position_of(node, split, square)
    words[position >> 6] |= u64(1) << (position & 63)
    squares[node] = parent
    previous = parent
  }

  squares.truncate(node_count)
  words
}

// Where a level keeps the bit for a square, given the node that the square is a part of.
inline fn position_of(node: Size, split: Split, square: u64) -> Size {
  (node << (2 * split)) + Int(square & ((u64(1) << (2 * split)) - 1))
}

// Returns the bit at this position as bit 0, with the rest of its word above it.
inline fn bits_from(words: [u64], position: Size) -> u64 { words[position >> 6] >> (position & 63) }

// `simd` lets this use the processor's instruction for counting ones.
pub simd fn Tree.has(self, cell: u64) -> Bool {
  proved require cell.bit_width() <= 2 * @height

  if @cell_count == 0 { return false }
  var node = 0, shift = 2 * @height
  for level in @levels {
    shift -= 2 * level.split
    position = position_of(node, level.split, cell >> shift)
    if bits_from(level.bits.words, position) & 1 == 0 { return false }
    node = level.bits.rank(position)
  }

  bits_from(@leaves.words, position_of(node, @leaves.split, cell)) & 1 == 1
}

// Returns where a row or a column has its ones, in ascending order.
//
// The walk goes a level at a time, and not depth first. It then reads each level forward, and no
// node's lookup has to wait for its neighbor's.
pub fn Tree.line(self, axis: Axis, line: u32) -> List<u32> {
  proved require line.bit_width() <= @height

  if @cell_count == 0 { return [] }
  var visits: List<Visit> = [Visit { node: 0, offset: 0 }], next = List<Visit>()
  var count = 1, shift: Int = @height
  for level in @levels {
    shift -= level.split
    next.grow_to(count << level.split, Visit { node: 0, offset: 0 })

    // Each k has its own copy of the loop, so that the steps across a node are unrolled.
    count = match level.split {
      1 => descend(level.bits, parts_on<2>(axis, line >> shift), visits[..count], edit next)
      2 => descend(level.bits, parts_on<4>(axis, line >> shift), visits[..count], edit next)
      3 => descend(level.bits, parts_on<8>(axis, line >> shift), visits[..count], edit next)
    }

    swap(edit visits, edit next)
  }

  match @leaves.split {
    1 => collect(@leaves.words, parts_on<2>(axis, line), visits[..count])
    2 => collect(@leaves.words, parts_on<4>(axis, line), visits[..count])
    3 => collect(@leaves.words, parts_on<8>(axis, line), visits[..count])
  }
}

// One of a node's bits.
type Part = Int where 0 <= it < 64

// Returns the parts of a k by k grid that a line crosses, in order along it.
fn parts_on<k>(axis: Axis, line: u32) -> [Part; k] {
  var parts = [Part(0); k]
  across = line % u32(k)
  for along in 0..k {
    parts[along] = Int(match axis {
      :row => z_order.cell(across, u32(along))
      :column => z_order.cell(u32(along), across)
    })
  }

  parts
}

// Writes the children of these nodes that lie on the line to `next`, and returns how many there
// are.
simd fn descend<k>(
  level: RankedBits,
  parts: [Part; k],
  visits: [Visit],
  edit next: [Visit],
) -> Size {
  require next.size >= k * visits.size

  // Every part is written, and an empty one is then overwritten, since whether a part is occupied
  // is too hard to predict for a branch.
  var found = 0
  for visit in visits {
    start = visit.node * k * k
    bits = bits_from(level.words, start)
    first_child = level.rank(start)
    for along in 0..k {
      node = first_child + (bits & ((u64(1) << parts[along]) - 1)).count_ones()
      next[found] = Visit { node, offset: visit.offset * u32(k) + u32(along) }
      found += Int((bits >> parts[along]) & 1)
    }
  }

  found
}

// Returns the offsets of these leaves' ones that lie on the line. Like descend, it doesn't branch.
simd fn collect<k>(words: [u64], parts: [Part; k], visits: [Visit]) -> List<u32> {
  var ones = List.filled(k * visits.size, u32(0)), found = 0
  for visit in visits {
    bits = bits_from(words, visit.node * k * k)
    for along in 0..k {
      ones[found] = visit.offset * u32(k) + u32(along)
      found += Int((bits >> parts[along]) & 1)
    }
  }

  ones.truncate(found)
  ones
}

// The memory that the levels and their indexes take.
pub fn Tree.size_in_bytes(self) -> Int {
  @levels.sum(level => level.bits.size_in_bytes()) + 8 * @leaves.words.size
}
