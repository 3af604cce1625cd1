// What claims say about a matrix, given a list of its occupied cells in any order.
//
// Cells are numbered by z_order.cell. A square of size n has a side of 2^n, so a cell has size 0.
// Squares are numbered in Z order too, so the four parts of square q are 4q to 4q + 3.

import ../z_order

// The square that holds this one, and is `count` sizes larger.
pub spec fn ancestor(square: Int, count: Int) -> Int {
  claim if square >= 0 { 0 <= result <= square }

  if count <= 0 { square } else { ancestor(square, count - 1) / 4 }
}

// How many squares make up one that's `count` sizes larger.
pub spec fn area(count: Int) -> Int {
  claim result >= 1

  if count <= 0 { 1 } else { 4 * area(count - 1) }
}

pub spec fn is_occupied(cells: [u64], size: Int, square: Int) -> Bool {
  opaque

  claim if result { 0 <= square < 1 << 64 }

  any cell in cells { ancestor(cell, size) == square }
}

// How many occupied squares come before this one. That's the number of its node, if it has one.
pub spec fn node_of(cells: [u64], size: Int, square: Int) -> Int {
  claim 0 <= result <= max(square, 0)

  if square <= 0 { return 0 }
  node_of(cells, size, square - 1) + Int(is_occupied(cells, size, square - 1))
}

pub spec fn occupied_count(cells: [u64], size: Int) -> Int {
  opaque

  claim result >= 0

  node_of(cells, size, 1 << 64)
}

// Whether this is a list of the occupied squares, in ascending order and once each.
pub spec fn lists_squares(squares: [Int], cells: [u64], size: Int) -> Bool {
  is_ascending(squares)
    and (every square in squares { is_occupied(cells, size, square) })
    and every square in 0..1 << 64 {
      if is_occupied(cells, size, square) { squares.has(square) }
    }
}

// Whether every cell is in the first `side` rows and columns.
pub spec fn are_inside(cells: [u64], side: Int) -> Bool {
  opaque

  every cell in cells { is_inside(cell, side) }
}

pub spec fn is_inside(cell: u64, side: Int) -> Bool {
  z_order.row_of(cell) < side and z_order.column_of(cell) < side
}

pub proof fn cell_is_inside(row: u32, column: u32, side: Int) {
  require row < side, column < side
  claim is_inside(z_order.cell(row, column), side)

  z_order.cell_keeps_its_place(row, column)
}

pub spec fn is_ascending(numbers: [Int]) -> Bool {
  every later in 0..numbers.size {
    every at in 0..later { numbers[at] < numbers[later] }
  }
}

pub proof fn occupied_by_parts(cells: [u64], size: Int, square: Int) {
  require size >= 0
  claim is_occupied(cells, size + 1, square)
    == (is_occupied(cells, size, 4 * square)
      or is_occupied(cells, size, 4 * square + 1)
      or is_occupied(cells, size, 4 * square + 2)
      or is_occupied(cells, size, 4 * square + 3))
}

pub proof fn ancestor_is_occupied(cells: [u64], size: Int, square: Int, count: Int) {
  require size >= 0, count >= 0
  claim if is_occupied(cells, size, square) {
    is_occupied(cells, size + count, ancestor(square, count))
  }

  decreases count

  if count > 0 { ancestor_is_occupied(cells, size, square, count - 1) }
}

pub proof fn ancestors_add_up(square: Int, first: Int, then: Int) {
  require first >= 0, then >= 0
  claim ancestor(ancestor(square, first), then) == ancestor(square, first + then)
  decreases then

  if then > 0 { ancestors_add_up(square, first, then - 1) }
}

pub proof fn ancestor_divides(square: Int, count: Int) {
  require square >= 0, count >= 0
  claim ancestor(square, count) * area(count)
    <= square
    < (ancestor(square, count) + 1) * area(count)
  claim ancestor(square, count) == square / area(count)
  decreases count

  if count > 0 { ancestor_divides(square, count - 1) }
}

pub proof fn area_is_power(count: Int) {
  require 0 <= count <= 32
  claim area(count) == 1 << (2 * count)
  decreases count

  if count > 0 { area_is_power(count - 1) }
}

pub proof fn ancestor_shifts(cell: u64, count: Int) {
  require 0 <= count < 32
  claim ancestor(cell, count) == cell >> (2 * count)
  decreases count

  if count > 0 { ancestor_shifts(cell, count - 1) }
}

pub proof fn node_is_counted(cells: [u64], size: Int, square: Int) {
  claim node_of(cells, size, square) + Int(is_occupied(cells, size, square))
    <= occupied_count(cells, size)
  claim if square >= 1 << 64 { node_of(cells, size, square) == occupied_count(cells, size) }
}

// A square's place in the list is the number of its node.
pub proof fn listed_at_its_node(squares: [Int], cells: [u64], size: Int, at: Int) {
  require lists_squares(squares, cells, size), 0 <= at <= squares.size
  claim if at < squares.size {
    node_of(cells, size, squares[at]) == at
  } else {
    occupied_count(cells, size) == at
  }

  decreases at

  if at > 0 { listed_at_its_node(squares, cells, size, at - 1) }
}

// An occupied square is in a larger one that holds one of the cells.
pub proof fn occupied_is_inside(cells: [u64], size: Int, square: Int, count: Int, limit: Int) {
  require size >= 0, count >= 0, every cell in cells { ancestor(cell, size + count) < limit }
  claim if is_occupied(cells, size, square) { square < limit * area(count) }

  if is_occupied(cells, size, square) {
    ancestor_is_occupied(cells, size, square, count)
    ancestor_divides(square, count)
  }
}

pub proof fn counted_up_to(cells: [u64], size: Int, end: Int) {
  require every square in end..1 << 64 { not is_occupied(cells, size, square) }
  claim occupied_count(cells, size) == node_of(cells, size, end)
}

pub proof fn nothing_is_occupied(cells: [u64], size: Int) {
  require size >= 0
  claim (occupied_count(cells, size) == 0) == cells.is_empty()

  if cells.is_empty() {
    prove every square in 0..1 << 64 { not is_occupied(cells, size, square) } by {
      unfold is_occupied(cells, size, square)
    }
  } else {
    unfold is_occupied(cells, size, ancestor(cells[0], size))
  }
}

pub proof fn one_square_holds_all(cells: [u64], side: Int, height: Int) {
  require 0 <= height <= 32, side <= 1 << height, are_inside(cells, side)
  claim every cell in cells { ancestor(cell, height) == 0 }
  claim is_occupied(cells, height, 0) == not cells.is_empty(),
    occupied_count(cells, height) == Int(not cells.is_empty())

  area_is_power(height)

  prove every cell in cells { ancestor(cell, height) == 0 } by {
    z_order.place_gives_the_cell(cell)
    ancestor_divides(cell, height)
  }

  counted_up_to(cells, height, 1)
}

// An occupied square starts in a row and a column that are in use.
pub proof fn square_is_inside(cells: [u64], side: Int, size: Int, row: u32, column: u32) {
  require 0 <= size < 32,
    side >= 1,
    are_inside(cells, side),
    is_occupied(cells, size, z_order.cell(row, column))
  claim row << size < side, column << size < side

  prove every cell in cells {
    if ancestor(cell, size) == z_order.cell(row, column) {
      row << size < side and column << size < side
    }
  } by {
    (own_row, own_column) = (z_order.row_of(cell), z_order.column_of(cell))
    z_order.place_gives_the_cell(cell)
    ancestor_shifts(z_order.cell(own_row, own_column), size)
    z_order.square_of_cell(own_row, own_column, size)
    z_order.cells_are_distinct(own_row >> size, own_column >> size, row, column)
  }
}

proof fn one_more_cell(cells: [u64], cell: u64, end: Int) {
  claim node_of(cells + [cell], 0, end)
    == node_of(cells, 0, end) + Int(cell < end and not cells.has(cell))
  decreases max(end, 0)

  if end > 0 { one_more_cell(cells, cell, end - 1) }
}

pub proof fn a_repeat_counts_once(cells: [u64], cell: u64) {
  claim occupied_count(cells + [cell], 0) == occupied_count(cells, 0) + Int(not cells.has(cell))

  one_more_cell(cells, cell, 1 << 64)
}

proof fn fewer_parents_before(cells: [u64], size: Int, square: Int) {
  require size >= 0, square >= 0
  claim node_of(cells, size + 1, square) <= node_of(cells, size, 4 * square)
  decreases square

  if square > 0 { fewer_parents_before(cells, size, square - 1) }
}

pub proof fn fewer_squares_than_cells(cells: [u64], size: Int) {
  require size >= 0
  claim occupied_count(cells, size) <= occupied_count(cells, 0)
  decreases size

  if size > 0 {
    fewer_squares_than_cells(cells, size - 1)
    fewer_parents_before(cells, size - 1, 1 << 64)
  }
}

pub proof fn no_more_squares_than_items(cells: [u64], size: Int) {
  require size >= 0
  claim occupied_count(cells, size) <= cells.size
  decreases cells.size

  fewer_squares_than_cells(cells, size)
  if cells.last() is some(last) {
    earlier = cells[..cells.size - 1]
    no_more_squares_than_items(earlier, 0)
    a_repeat_counts_once(earlier, last)
  }
}
