import random
import ./all_plans { every_plan }
import ./connection { Connection }
import ./fixtures/brains { anywhere }
import ./regions
import ./z_order

fn with_plan(side: Side, ones: [(u32, u32)], plan: [Split]) -> Tree {
  cells = ones.map(((row, column)) => z_order.cell(row, column))
  pack(side, Quadtree.of_cells(height_for(side), cells), plan)
}

fn expect_random_matrix(side: Side, plan: [Split], per_line: Int) {
  var rng = random.new(side)
  ones = Set.of(List.filled_by(per_line * side, _ => (u32(rng.below(side)), u32(rng.below(side)))))
  tree = with_plan(side, ones.keys(), plan)
  expect tree.top.bits.words.size == top.tile_count(side, plan.sum())

  lines = List.filled_by(side, at => u32(at))
  for line in rng.sample(lines, 32) + [0, u32(side - 1)] {
    expect tree.line(:row, line) == lines.filter(column => ones.has((line, column)))
    expect tree.line(:column, line) == lines.filter(row => ones.has((row, line)))
    for axis in Axis.all {
      expect tree.line_by_nodes(Line { axis, number: line }) == tree.line(axis, line)
    }

    expect lines.all(column => tree.has(line, column) == ones.has((line, column)))
  }
}

// The builder would seldom choose most of these plans, so they're given by hand.
test "every mix of branching factors holds the same matrix" {
  plan: [Split; 3] = [each(1, 2, 3), each(1, 2, 3), each(1, 2, 3)]
  expect_random_matrix(5 << plan.sum(), plan, 4)
}

test "a top of any number of tiles and patches holds the same matrix" {
  expect_random_matrix(
    each(1, 16, 17, 33, 49, 65, 112, 113, 128, 129, 256, 300, 650),
    [1],
    each(2, 40),
  )
}

test "only occupied squares are split, and each level follows the one above" {
  tree = with_plan(32, [(0, 1), (6, 0), (7, 3)], [1, 1])
  expect tree.top.bits.words == [0b0101]
  expect tree.levels.map(level => level.bits.words) == [[0b1100_0001]]
  expect tree.leaves == Leaves { split: 1, words: [0b1000_0001_0010] }
}

test "a full matrix takes little more than a bit per cell" {
  tree = Tree.new(64, Quadtree.of_cells(6, List.filled_by(4096, cell => u64(cell))))
  expect tree.size_in_bytes() == 4096 / 8 + 12
}

// The tests of bits per connection rely on this, and would pass if it reported too little.
test "the size counts every level's words, and every index" {
  // One cell takes a word in each of four levels, and an index entry in all but the last.
  expect with_plan(64, [(0, 0)], [1, 1, 1]).size_in_bytes() == 4 * 8 + 3 * 4

  // Full levels have 1, 4, 16 and 64 words, and there's an entry for every four.
  full = List.filled_by(4096, at => (u32(at / 64), u32(at % 64)))
  expect with_plan(64, full, [1, 1, 1]).size_in_bytes() == (1 + 4 + 16 + 64) * 8 + (1 + 1 + 4) * 4
}

test "a line may cross far more nodes than the walk first has room for" {
  step = each(1, 37)
  along = List.filled_by(each(1, 15, 16, 17, 33, 3000), at => u32(at * step))
  axis = each(Axis.all)
  ones = along.map(at => Line { axis, number: 5 }.crossing(at))
  expect with_plan(120_000, ones, [each(1, 3), 2, 3]).line(axis, 5) == along
}

// The builder would choose a smaller top for so few cells.
test "the largest top holds the far corners of the matrix" {
  set_time_limit(120s)

  plan: List<Split> = each([1], [3, 3, 3, 3, 3, 2])
  side = 32_768 << plan.sum()
  last = u32(side - 1)
  tree = with_plan(side, [(0, 0), (0, last), (last, 0), (last, last)], plan)
  for axis in Axis.all {
    expect tree.line(axis, 0) == [0, last] and tree.line(axis, last) == [0, last]
    expect tree.line_by_nodes(Line { axis, number: last }) == [0, last]
    expect tree.line(axis, last - 1).is_empty()
  }

  expect tree.has(last, last) and not tree.has(last, last - 1)
}

fn of_list(neuron_count: Side, connections: [Connection]) -> Tree {
  Tree.new(neuron_count, regions.quadtree_of(height_for(neuron_count), neuron_count, connections))
}

test "the order of the list and its repeats leave no trace" (seed: Int) {
  var rng = random.new(seed)
  connections = anywhere(20, 120, edit rng)
  (one, other) = (of_list(20, connections), of_list(20, connections.reversed() + connections))
  expect one.top == other.top and one.levels == other.levels and one.leaves == other.leaves
  expect (one.side, one.cell_count, one.room) == (other.side, other.cell_count, other.room)
}

type SmallSide = Int where 8 <= it <= 128
type ClusterSide = Int where 4 <= it <= 24

// The matrix fills up a cell at a time, so it passes through the limit and not over it.
test "a tree is within 5 bits a cell if any plan's is" (side: SmallSide, cluster: ClusterSide) {
  height = height_for(side)
  plans = List.filled_by(height - top.tile_split, below => every_plan(below + 1)).flatten()
  var rng = random.new(side), cells = Set<u64>()
  for _ in 0..200 {
    row = rng.below(side)
    column = min(row - row % cluster + rng.below(cluster), side - 1)
    if not cells.add(z_order.cell(u32(row), u32(column))) { continue }
    plain = Quadtree.of_cells(height, cells.keys())
    if 8 * Tree.new(side, plain).size_in_bytes() > 5 * cells.size {
      expect plans.all(plan => 8 * pack(side, plain, plan).size_in_bytes() > 5 * cells.size)
    }
  }
}
