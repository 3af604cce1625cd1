part of regions

spec fn are_regions(trees: [Quadtree], cells: [u64], height: Int) -> Bool {
  height >= 1
    and are_in_regions(cells, height)
    and trees.size == max_regions
    and every region, tree in trees {
      tree.levels.size == height
        and tree.cells == cells_in(cells, height, region, cells.size)
        and tree.holds_its_cells()
    }
}

// The first square of a region, which is `count` sizes larger than it.
spec fn first_in(region: Int, count: Int) -> Int {
  claim result == region * area(count)

  if count <= 0 { region } else { 4 * first_in(region, count - 1) }
}

proof fn cell_of_a_region(cells: [u64], height: Int, region: Int, count: Int, own: Int) {
  require height >= 0, 0 <= count <= cells.size
  claim (any cell in cells_in(cells, height, region, count) { cell == own })
    == (0 <= own < area(height)
      and any cell in cells[..count] { cell == first_in(region, height) + own })
  decreases count

  if count > 0 {
    cell_of_a_region(cells, height, region, count - 1, own)
    cell = cells[count - 1]
    model.ancestor_divides(cell, height)
  }
}

proof fn square_of_a_region(cells: [u64], height: Int, region: Int, size: Int, square: Int) {
  own = cells_in(cells, height, region, cells.size)

  require 0 <= size <= height, square >= 0

  claim is_occupied(own, size, square)
    == (square < area(height - size)
      and is_occupied(cells, size, first_in(region, height - size) + square))

  decreases size

  if size == 0 {
    cell_of_a_region(cells, height, region, cells.size, square)
  } else {
    square_of_a_region(cells, height, region, size - 1, 4 * square)
    square_of_a_region(cells, height, region, size - 1, 4 * square + 1)
    square_of_a_region(cells, height, region, size - 1, 4 * square + 2)
    square_of_a_region(cells, height, region, size - 1, 4 * square + 3)
  }
}

proof fn node_of_a_region(cells: [u64], height: Int, region: Int, size: Int, square: Int) {
  first = first_in(region, height - size)

  require 0 <= size <= height, region >= 0, 0 <= square <= area(height - size)

  claim node_of(cells, size, first + square)
    == node_of(cells, size, first)
      + node_of(cells_in(cells, height, region, cells.size), size, square)

  decreases square

  if square > 0 {
    node_of_a_region(cells, height, region, size, square - 1)
    square_of_a_region(cells, height, region, size, square - 1)
  }
}

proof fn count_of_a_region(cells: [u64], height: Int, region: Int, size: Int) {
  own = cells_in(cells, height, region, cells.size)

  require 0 <= size <= height, region >= 0

  claim node_of(cells, size, first_in(region + 1, height - size))
    == node_of(cells, size, first_in(region, height - size)) + occupied_count(own, size)

  node_of_a_region(cells, height, region, size, area(height - size))
  prove every square in area(height - size)..1 << 64 { not is_occupied(own, size, square) } by {
    square_of_a_region(cells, height, region, size, square)
  }

  model.counted_up_to(own, size, area(height - size))
}

proof fn regions_have_every_square(cells: [u64], height: Int, size: Int) {
  end = first_in(max_regions, height - size)

  require 0 <= size <= height, are_in_regions(cells, height)

  claim every square in end..1 << 64 { not is_occupied(cells, size, square) }
  claim occupied_count(cells, size) == node_of(cells, size, end)

  prove every square in end..1 << 64 { not is_occupied(cells, size, square) } by {
    model.occupied_is_inside(cells, size, square, height - size, max_regions)
  }
}

proof fn nodes_of_earlier_regions(
  trees: [Quadtree],
  cells: [u64],
  height: Int,
  size: Int,
  region: Int,
) {
  require are_regions(trees, cells, height), 0 <= size < height, 0 <= region <= max_regions
  claim quadtree.nodes_before(trees, size, region)
    == node_of(cells, size + 1, first_in(region, height - size - 1))
  decreases region

  if region > 0 {
    nodes_of_earlier_regions(trees, cells, height, size, region - 1)
    count_of_a_region(cells, height, region - 1, size + 1)
  }
}

proof fn cells_of_earlier_regions(trees: [Quadtree], cells: [u64], height: Int, region: Int) {
  require are_regions(trees, cells, height), 0 <= region <= max_regions
  claim trees[..region].sum(tree => tree.cell_count) == node_of(cells, 0, first_in(region, height))
  decreases region

  if region > 0 {
    cells_of_earlier_regions(trees, cells, height, region - 1)
    count_of_a_region(cells, height, region - 1, 0)
  }
}

proof fn regions_count_the_cells(trees: [Quadtree], cells: [u64], height: Int) {
  require are_regions(trees, cells, height)
  claim trees.sum(tree => tree.cell_count) == occupied_count(cells, 0) <= cells.size

  cells_of_earlier_regions(trees, cells, height, max_regions)
  regions_have_every_square(cells, height, 0)
  model.no_more_squares_than_items(cells, 0)
}

proof fn regions_have_few_nodes(trees: [Quadtree], cells: [u64], height: Int) {
  require are_regions(trees, cells, height)
  claim every size in 0..height {
    quadtree.nodes_before(trees, size, trees.size) <= cells.size
  } by {
    nodes_of_earlier_regions(trees, cells, height, size, max_regions)
    regions_have_every_square(cells, height, size + 1)
    model.no_more_squares_than_items(cells, size + 1)
  }
}

proof fn joined_bit(
  level: Level,
  trees: [Quadtree],
  cells: [u64],
  height: Int,
  size: Int,
  square: Int,
) {
  require are_regions(trees, cells, height), 0 <= size < height, level.joins(trees, size)
  require square >= 0, is_occupied(cells, size + 1, square / 4)
  claim bit_at(level.words, 4 * node_of(cells, size + 1, square / 4) + square % 4)
    == is_occupied(cells, size, square)

  count = height - size - 1
  region = ancestor(square / 4, count)
  model.ancestor_divides(square / 4, count)
  regions_have_every_square(cells, height, size + 1)
  parent = square / 4 - first_in(region, count)
  (own, part) = (cells_in(cells, height, region, cells.size), 4 * parent + square % 4)
  square_of_a_region(cells, height, region, size + 1, parent)
  square_of_a_region(cells, height, region, size, part)
  node_of_a_region(cells, height, region, size + 1, parent)
  nodes_of_earlier_regions(trees, cells, height, size, region)
  model.node_is_counted(own, size + 1, parent)
}

proof fn joined_regions_mark_the_squares(
  level: Level,
  trees: [Quadtree],
  cells: [u64],
  height: Int,
  size: Int,
) {
  require are_regions(trees, cells, height), 0 <= size < height, level.joins(trees, size)
  claim level.marks(cells, size)

  nodes_of_earlier_regions(trees, cells, height, size, max_regions)
  regions_have_every_square(cells, height, size + 1)
  prove every square in 0..1 << 64 {
    if is_occupied(cells, size + 1, square / 4) {
      bit_at(level.words, 4 * node_of(cells, size + 1, square / 4) + square % 4)
        == is_occupied(cells, size, square)
    }
  } by {
    joined_bit(level, trees, cells, height, size, square)
  }
}

// The grid is a small matrix, with a cell for each region that's occupied.
spec fn is_grid(grid: [u64], trees: [Quadtree]) -> Bool {
  (every region in grid { region < trees.size and trees[region].cell_count > 0 })
    and every region, tree in trees {
      tree.cell_count == 0 or any each in grid { each == region }
    }
}

proof fn square_of_the_grid(
  grid: [u64],
  trees: [Quadtree],
  cells: [u64],
  height: Int,
  size: Int,
  square: Int,
) {
  require are_regions(trees, cells, height), is_grid(grid, trees), size >= 0, square >= 0
  claim is_occupied(grid, size, square) == is_occupied(cells, height + size, square)
  decreases size

  if size == 0 {
    own = cells_in(cells, height, square, cells.size)
    count_of_a_region(cells, height, square, height)
    model.nothing_is_occupied(own, 0)
    model.nothing_is_occupied(own, height)
  } else {
    square_of_the_grid(grid, trees, cells, height, size - 1, 4 * square)
    square_of_the_grid(grid, trees, cells, height, size - 1, 4 * square + 1)
    square_of_the_grid(grid, trees, cells, height, size - 1, 4 * square + 2)
    square_of_the_grid(grid, trees, cells, height, size - 1, 4 * square + 3)
  }
}

proof fn node_of_the_grid(
  grid: [u64],
  trees: [Quadtree],
  cells: [u64],
  height: Int,
  size: Int,
  square: Int,
) {
  require are_regions(trees, cells, height), is_grid(grid, trees), size >= 0, square >= 0
  claim node_of(grid, size, square) == node_of(cells, height + size, square)
  decreases square

  if square > 0 {
    node_of_the_grid(grid, trees, cells, height, size, square - 1)
    square_of_the_grid(grid, trees, cells, height, size, square - 1)
  }
}

proof fn grid_marks_the_squares(
  level: Level,
  grid: [u64],
  trees: [Quadtree],
  cells: [u64],
  height: Int,
  size: Int,
) {
  require are_regions(trees, cells, height),
    is_grid(grid, trees),
    size >= 0,
    level.marks(grid, size)
  claim level.marks(cells, height + size)

  node_of_the_grid(grid, trees, cells, height, size + 1, 1 << 64)
  prove every square in 0..1 << 64 {
    if is_occupied(cells, height + size + 1, square / 4) {
      bit_at(level.words, 4 * node_of(cells, height + size + 1, square / 4) + square % 4)
        == is_occupied(cells, height + size, square)
    }
  } by {
    square_of_the_grid(grid, trees, cells, height, size, square)
    square_of_the_grid(grid, trees, cells, height, size + 1, square / 4)
    node_of_the_grid(grid, trees, cells, height, size + 1, square / 4)
  }
}
