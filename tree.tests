import random
import ./z_order

// The builder would seldom choose most of these plans, so they're given by hand.
test "every mix of branching factors holds the same matrix" {
  plan: [Split; 3] = [each(1, 2, 3), each(1, 2, 3), each(1, 2, 3)]
  height = plan.sum()
  side = 1 << height
  var rng = random.new(height)
  ones = Set.of(List.filled_by(4 * side, _ => (u32(rng.below(side)), u32(rng.below(side)))))
  cells = ones.map(((row, column)) => z_order.cell(row, column)).sorted()
  tree = pack(cells, branching.count_squares(height, cells), plan)

  lines = List.filled_by(side, at => u32(at))
  for line in rng.sample(lines, 32) {
    expect tree.line(:row, line) == lines.filter(column => ones.has((line, column)))
    expect tree.line(:column, line) == lines.filter(row => ones.has((row, line)))
    for axis in Axis.all {
      expect tree.line_by_nodes(Line { axis, number: line }) == tree.line(axis, line)
    }

    expect lines.all(column => tree.has(z_order.cell(line, column)) == ones.has((line, column)))
  }
}

test "only occupied squares are split, and each level follows the one above" {
  cells = [z_order.cell(0, 1), z_order.cell(6, 0), z_order.cell(7, 3)]
  tree = Tree.new(3, cells)
  expect tree.levels.map(level => level.bits.words) == [[0b0101], [0b1100_0001]]
  expect tree.leaves == Leaves { split: 1, words: [0b1000_0001_0010] }
}

test "a full matrix takes little more than a bit per cell" {
  tree = Tree.new(6, List.filled_by(4096, cell => u64(cell)))
  expect tree.size_in_bytes() == 4096 / 8 + 12
}

test "a line may cross far more nodes than the walk first has room for" {
  step = each(1, 37)
  along = List.filled_by(each(usual_room, usual_room + 1, 3000), at => u32(at * step))
  axis = each(Axis.all)
  tree = Tree.new(17, along.map(at => Line { axis, number: 5 }.cell(at)))
  expect tree.line(axis, 5) == along
}
