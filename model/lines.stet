// What claims say about a walk along one row or column. A square on the line is named by its start,
// which is how far along the line its first cell is.

part proofs/lines

import ../quadtree { splits }
import ../visits { Line }
import ../z_order
import ./bits { bit_at, ones_before }
import ./squares as model { area, is_ascending, is_occupied, node_of }

// The square of this size that the line is in at `start`.
pub spec fn square_on(line: Line, size: Int, start: Int) -> u64 {
  opaque

  if 0 <= size < 32 and 0 <= start < 1 << 32 { line.cell(u32(start)) >> (2 * size) } else { 0 }
}

// Whether a square of this size can start here.
pub spec fn is_start(size: Int, start: Int) -> Bool {
  opaque

  claim if result { 0 <= size < 32 and 0 <= start < 1 << 32 }

  0 <= size < 32 and 0 <= start < 1 << 32 and u32(start) >> size <<% size == start
}

pub spec fn is_crossed(cells: [u64], line: Line, size: Int, start: Int) -> Bool {
  is_start(size, start) and is_occupied(cells, size, square_on(line, size, start))
}

// Whether these are all the occupied squares of this size on the line, in order and once each.
pub spec fn are_crossed(starts: [Int], cells: [u64], line: Line, size: Int) -> Bool {
  is_ascending(starts)
    and (every start in starts { is_crossed(cells, line, size, start) })
    and every start in 0..1 << 32 {
      if is_crossed(cells, line, size, start) { starts.has(start) }
    }
}

// The same, with the number of each one's node.
pub spec fn are_visited(nodes: [Int], starts: [Int], cells: [u64], line: Line, size: Int) -> Bool {
  are_crossed(starts, cells, line, size) and are_their_nodes(nodes, starts, cells, line, size)
}

pub spec fn are_their_nodes(
  nodes: [Int],
  starts: [Int],
  cells: [u64],
  line: Line,
  size: Int,
) -> Bool {
  nodes.size == starts.size and every at, node in nodes {
    node == node_of(cells, size, square_on(line, size, starts[at]))
  }
}

// One step of a walk, as plain code would take it: the line crosses these nodes of a level, and k
// parts of each. Those parts are counted from 0, along the whole line.
pub spec data Step {
  words: List<u64>,
  nodes: List<Int>,
  starts: List<Int>,
  line: Line,
  size: Int,
  k: Int,
}

pub spec fn Step.is_valid(self) -> Bool {
  (@k == 2 or @k == 4 or @k == 8)
    and @size >= 0
    and @size + split_of(@k) < 32
    and @nodes.size == @starts.size
    and (every node in @nodes { 0 <= node and (node + 1) * @k * @k <= 64 * @words.size })
    and every start in @starts { is_start(@size + split_of(@k), start) }
}

pub spec fn split_of(k: Int) -> Int {
  if k == 2 { 1 } else if k == 4 { 2 } else { 3 }
}

// Which of its node's bits is for this part along the line.
pub spec fn bit_for(line: Line, size: Int, k: Int, part: Int) -> Int {
  opaque

  if not (0 <= size < 32 and 0 <= part < k <= 8) { return 0 }
  Line { axis: line.axis, number: (line.number >> size) % u32(k) }.cell(u32(part))
}

pub spec fn part_start(start: Int, size: Int, part: Int) -> Int {
  opaque

  if 0 <= size < 32 { start + (part << size) } else { 0 }
}

pub spec fn Step.has_part(self, part: Int) -> Bool {
  @k > 0 and 0 <= part and part / @k < min(@nodes.size, @starts.size)
}

pub spec fn Step.position(self, part: Int) -> Int {
  if @has_part(part) {
    @nodes[part / @k] * @k * @k + bit_for(@line, @size, @k, part % @k)
  } else {
    -1
  }
}

pub spec fn Step.start(self, part: Int) -> Int {
  if @has_part(part) { part_start(@starts[part / @k], @size, part % @k) } else { 1 << 32 }
}

// The starts of those of the first `count` parts that have a 1, and the ranks of those ones.
pub spec fn Step.starts_found(self, count: Int) -> [Int] {
  claim result.size <= max(count, 0)

  if count <= 0 { return [] }
  @starts_found(count - 1)
    + if bit_at(@words, @position(count - 1)) { [@start(count - 1)] } else { [] }
}

pub spec fn Step.ranks_found(self, count: Int) -> [Int] {
  claim result.size == @starts_found(count).size

  if count <= 0 { return [] }
  position = @position(count - 1)
  @ranks_found(count - 1)
    + if bit_at(@words, position) { [ones_before(@words, position)] } else { [] }
}

pub spec fn Step.part_count(self) -> Int { @k * @nodes.size }
