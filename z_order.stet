// Numbers the cells of a matrix in Z order, by interleaving the bits of their row and column.
//
// The cells of any square that the tree splits off then have consecutive numbers, so sorting
// connections by cell puts them in the order that each level of the tree needs.

import cpu/simd

// The column takes the even bits, and the row takes the odd ones.
pub fn cell(row: u32, column: u32) -> u64 {
  claim every bit in 0..32 { (result >> (2 * bit + 1)) & 1 == (u64(row) >> bit) & 1 } by bits
  claim every bit in 0..32 { (result >> (2 * bit)) & 1 == (u64(column) >> bit) & 1 } by bits
  claim result.bit_width() <= 2 * max(row.bit_width(), column.bit_width()) by bits

  (spread(row) << 1) | spread(column)
}

// The same in two instructions, on a processor that has them, when it's called from a `simd fn`.
pub inline fn quick_cell(row: u32, column: u32) -> u64 {
  claim result == cell(row, column)

  even_bits: u64 = 0x5555_5555_5555_5555
  simd.deposit_bits(u64(row), even_bits << 1) | simd.deposit_bits(u64(column), even_bits)
}

// Moves bit n of a number to bit 2n.
fn spread(number: u32) -> u64 {
  var bits = u64(number)
  bits = (bits | (bits << 16)) & 0x0000_ffff_0000_ffff
  bits = (bits | (bits << 8)) & 0x00ff_00ff_00ff_00ff
  bits = (bits | (bits << 4)) & 0x0f0f_0f0f_0f0f_0f0f
  bits = (bits | (bits << 2)) & 0x3333_3333_3333_3333
  (bits | (bits << 1)) & 0x5555_5555_5555_5555
}

// These do that for just a number's low three bits, or its low six, in a way that suits a batch.
pub inline fn spread_3(number: u32) -> u32 { spread_eight[number % 8] }
pub inline fn spread_6(number: u32) -> u32 { (spread_3(number / 8) << 6) | spread_3(number) }

const spread_eight: [u32; 8] = [0, 1, 4, 5, 16, 17, 20, 21]

// The row and the column that a cell is in.
pub spec fn row_of(cell: u64) -> u32 { column_of(cell >> 1) }

pub spec fn column_of(cell: u64) -> u32 {
  ones = cell & 0x5555_5555_5555_5555
  twos = (ones | (ones >> 1)) & 0x3333_3333_3333_3333
  fours = (twos | (twos >> 2)) & 0x0f0f_0f0f_0f0f_0f0f
  eights = (fours | (fours >> 4)) & 0x00ff_00ff_00ff_00ff
  sixteens = (eights | (eights >> 8)) & 0x0000_ffff_0000_ffff
  u32.wrap(sixteens | (sixteens >> 16))
}

pub proof fn cell_keeps_its_place(row: u32, column: u32) {
  claim row_of(cell(row, column)) == row, column_of(cell(row, column)) == column by bits
}

pub proof fn place_gives_the_cell(number: u64) {
  claim cell(row_of(number), column_of(number)) == number by bits
}

// If two pairs of neurons shared a cell, a link between one pair would be reported for the other.
pub proof fn cells_are_distinct(row: u32, column: u32, other_row: u32, other_column: u32) {
  claim if cell(row, column) == cell(other_row, other_column) {
    row == other_row and column == other_column
  } by bits
}

// The cell's square of any size is numbered by the square's own row and column.
pub proof fn square_of_cell(row: u32, column: u32, size: Int) {
  require 0 <= size < 32
  claim cell(row, column) >> (2 * size) == cell(row >> size, column >> size)
}

pub proof fn part_of_square(row: u32, column: u32, split: Int) {
  require 1 <= split <= 6
  claim cell(row, column)
    == (cell(row >> split, column >> split) << (2 * split))
      + cell(row % u32(1 << split), column % u32(1 << split))
}

pub proof fn small_cell(row: u32, column: u32) {
  require row < 8, column < 8
  claim cell(row, column) == (spread_3(row) << 1) | spread_3(column)
}

// The first square of this size has a side of 2^size.
pub proof fn cell_is_in_first_square(row: u32, column: u32, size: Int) {
  require 0 <= size <= 32, row < 1 << size, column < 1 << size
  claim cell(row, column) < 1 << (2 * size)
}

test cell {
  0, 1           => 1
  1, 0           => 2
  2, 3           => 13
  0xffff_ffff, 0 => 0xaaaa_aaaa_aaaa_aaaa
}
