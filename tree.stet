// A k-squared tree: a square matrix of bits that only spends memory on its occupied squares.
//
// A node is a square that's split into a k by k grid, with one bit for each part, in Z order. A
// level holds its nodes side by side. The next level has a node for each 1 in this one, in the same
// order, so the rank of a 1 is the number of its child. The last level's parts are single cells.
// Each level has its own k, which is 2^split. The first level is one large grid (top.stet).

part tree_by_nodes, proofs/tree, proofs/tree_by_nodes

import ./branching { Height, Split }
import ./model/bits { bit_at, ones_before }
import ./model/lines { Step, are_crossed, are_visited, is_crossed, square_on }
import ./model/squares as model {
  is_ascending, ancestor, are_inside, area, is_occupied, node_of, occupied_count,
}
import ./quadtree { Quadtree, position_in, splits }
import ./rank { RankedBits, is_set }
import ./top { Side, Top }
import ./visits { Axis, Line }
import ./walk { Shift, Walk }
import ./z_order

// The parts of its nodes have a side of 2^shift.
data Branches { split: Split, shift: Shift, bits: RankedBits }

// The last level has no children to find, so it needs no index.
data Leaves { split: Split, words: List<u64> }

pub type Tree {
  pub readonly side: Side,
  top: Top,
  levels: List<Branches>,  // These are the levels between the top and the last, from the top down.
  leaves: Leaves,
  pub readonly cell_count: Size,
  room: Size,                                // A walk starts with room for this many nodes.
  pub readonly cells: ProofOnly<List<u64>>,  // The list that it was built from, which isn't stored.
}
  // Every cell lies inside the matrix, and the top covers all of that.
  claim are_inside(@cells, @side), @side <= @top.reach() << @top.shift
  // The levels divide the top's squares exactly, down to single cells.
  claim every at, level in @levels { level.shift + level.split == node_size(@top, @levels, at) }
  claim @leaves.split == node_size(@top, @levels, @levels.size), @levels.size <= 32
  // Each of them marks just the occupied squares.
  claim @top.holds(@cells), splits(@leaves.words, @cells, 0, @leaves.split)
  claim every level in @levels { level.holds(@cells) }
  claim @cell_count == occupied_count(@cells, 0)

// The nodes of this level have a side of 2^size, as do the parts of the one above.
spec fn node_size(grid: Top, levels: [Branches], at: Int) -> Int {
  if 0 < at <= levels.size { levels[at - 1].shift } else { grid.shift }
}

spec fn Branches.holds(self, cells: [u64]) -> Bool {
  @bits.counts_its_ones() and splits(@bits.words, cells, @shift, @split)
}

// The side is padded to 2^height.
pub fn height_for(side: Side) -> Height {
  claim side <= 1 << result

  max(u64(side - 1).bit_width(), branching.min_height)
}

pub fn Tree.new(side: Side, take plain: Quadtree) -> Tree {
  require plain.levels.size == height_for(side)
  proved require plain.holds_its_cells(), are_inside(plain.cells, side)
  claim result.side == side, result.cells == old plain.cells

  plan = branching.choose_plan(side, plain.square_counts())
  proof plan_fits_the_top(side, plain.cells, plain.square_counts(), plan.sum())
  pack(side, plain, plan)
}

// Merges the plain tree's levels from the top down, into one for the top and one for each split.
fn pack(side: Side, take plain: Quadtree, plan: [Split]) -> Tree {
  proved require plain.holds_its_cells(),
    are_inside(plain.cells, side),
    side <= 1 << plain.levels.size <= 1 << 32
  proved require 1 <= plan.sum() <= plain.levels.size - top.tile_split
  proved require top.spec_fits_limit(side, plan.sum(), occupied_count(plain.cells, plan.sum()))
  claim result.side == side, result.cells == old plain.cells

  room = usual_room(side, plain.square_counts(), plan)
  var shift = plan.sum()
  grid = Top.new(side, shift, edit plain)
  var levels = List<Branches>()
  for left, split in reverse plan[1..] {
    invariant plain.holds_its_cells(), plain.cells == old plain.cells, plain.levels.size == shift
    invariant shift == plan[..left + 1].sum(), shift == node_size(grid, levels, levels.size)
    invariant levels.size + shift <= 32

    // Each level so far divides the parts of the one above exactly, and marks the occupied ones.
    invariant every at, level in levels {
      level.shift + level.split == node_size(grid, levels, at) and level.holds(plain.cells)
    }

    shift -= split
    levels.push(Branches { split, shift, bits: RankedBits.new(plain.merge_top(split)) })
  }

  leaves = Leaves { split: plan[0], words: plain.merge_top(plan[0]) }
  Tree { side, top: grid, levels, leaves, cell_count: plain.cell_count, room, cells: plain.cells }
}

// How many nodes an average line crosses in its busiest level, with a margin that few lines exceed.
fn usual_room(side: Side, square_counts: [Size], plan: [Split]) -> Size {
  proved require plan.sum() < square_counts.size <= 33
  proved require every size in 1..square_counts.size { square_counts[size] <= quadtree.most_nodes }

  var size = 0, crossed = 0
  for split in plan {
    size += split
    crossed = max(crossed, square_counts[size] / side.ceil_div(1 << size))
  }

  crossed + crossed / 8 + 4 * crossed.isqrt()
}

// Where a level keeps the bit for a square, given the node that the square is a part of.
inline fn position_of(node: u64, split: Split, square: u64) -> u64 {
  proved require node * area(split) < 1 << 64
  claim result == node * area(split) + square % area(split)

  (node << (2 * split)) | (square & ((u64(1) << (2 * split)) - 1))
}

// `simd` lets this use the processor's instructions for counting and spreading bits.
pub simd fn Tree.has(self, row: u32, column: u32) -> Bool {
  proved require row < @side, column < @side
  claim result == @cells.has(z_order.cell(row, column))

  cell = z_order.quick_cell(row, column)
  proof cell_in_the_top(self, row, column)
  square = @top.position_of(row, column, cell)
  if not is_set(@top.bits.words, square) { return false }
  var node = @top.bits.rank(square)
  for at, level in @levels {
    invariant is_in_node(@cells, cell, node_size(@top, @levels, at), node)

    proof cell_in_a_level(level.bits.words, @cells, level.shift, level.split, node, cell)
    position = position_of(node, level.split, cell >> (2 * level.shift))
    if not is_set(level.bits.words, position) { return false }
    node = level.bits.rank(position)
  }

  proof cell_in_a_level(@leaves.words, @cells, 0, @leaves.split, node, cell)
  is_set(@leaves.words, position_of(node, @leaves.split, cell))
}

// Returns where a row or a column has its ones, in ascending order.
pub fn Tree.line(self, axis: Axis, number: u32) -> List<u32> {
  spec asked = Line { axis, number }

  proved require number < @side
  claim is_ascending(result),
    every along: u32 { result.has(along) == @cells.has(asked.cell(along)) }

  line = Line { axis, number }
  proof model.nothing_is_occupied(@cells, 0)
  if @cell_count == 0 { return [] }
  ones = if @cell_count >= rank.batch_limit { @line_by_nodes(line) } else { @line_by_batches(line) }
  prove every along: u32 { ones.has(along) == @cells.has(line.cell(along)) } by {
    lines.crossed_cell(@cells, line, along)
  }

  ones
}

inline fn Tree.line_by_batches(self, line: Line) -> List<u32> {
  proved require line.number < @side, 0 < @cell_count < rank.batch_limit
  claim are_crossed(result, @cells, line, 0)

  var path = Walk.new(line, @top, @room)
  proof top.crossing_starts_the_walk(
    @top,
    @cells,
    @side,
    line,
    @top.reach(),
    path.visits.nodes(),
    path.visits.starts(),
  )
  for at, level in @levels {
    invariant path.line == line,
      are_visited(
        path.visits.nodes(),
        path.visits.starts(),
        @cells,
        line,
        node_size(@top, @levels, at),
      )

    proof batch_takes_the_step(
      walk.step_from(path.visits, line, level.bits.words, level.shift, 1 << level.split),
      @cells,
      level.split,
    )
    path.descend(level.bits, level.split, level.shift)
  }

  proof batch_takes_the_step(
    walk.step_from(path.visits, line, @leaves.words, 0, 1 << @leaves.split),
    @cells,
    @leaves.split,
  )
  path.finish(@leaves.words, @leaves.split)
}

// The memory that the levels and their indexes take.
pub fn Tree.size_in_bytes(self) -> Int {
  claim 0 <= result <= 1 << 62

  prove 0 <= @levels.sum(level => level.bits.size_in_bytes()) <= @levels.size * (1 << 56)
  @top.bits.size_in_bytes()
    + @levels.sum(level => level.bits.size_in_bytes())
    + 8 * @leaves.words.size
}
