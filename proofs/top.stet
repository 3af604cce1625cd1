part of top

proof fn patch_and_place(row: u32, column: u32) {
  claim z_order.cell(row, column) / 4096 == z_order.cell(row / 64, column / 64) by bits
  claim z_order.cell(row, column) % 4096 == z_order.cell(row % 64, column % 64) by bits
}

proof fn place_of_cell(patches_across: Int, row: u32, column: u32, shift: TopShift) {
  claim place_of(patches_across, row >> shift, column >> shift)
    == (
      (u64(row) >> (shift + patch_split)) * patches_across + (u64(column) >> (shift + patch_split))
    ) * patch_bits + (z_order.cell(row, column) >> (2 * shift)) % patch_bits

  z_order.square_of_cell(row, column, shift)
  patch_and_place(row >> shift, column >> shift)
  prove u64(row) >> (shift + patch_split) == (row >> shift) / 64 by bits
}

proof fn tiles_cover_the_side(side: Side, shift: TopShift, levels: Int) {
  across = tiles_across(side, shift)

  require levels >= tile_split, shift + levels <= 32, side <= 1 << (shift + levels)

  claim 1 <= across <= 1 << (levels - tile_split)
  claim side <= (8 * min(across, 8) * across.ceil_div(8)) << shift
  claim 8 * min(across, 8) * across.ceil_div(8) <= 1 << levels
}

// A level that's merged from the root has every square, in Z order.
proof fn square_below_the_root(
  words: [u64],
  cells: [u64],
  side: Side,
  size: Int,
  count: Int,
  row: u32,
  column: u32,
) {
  square = z_order.cell(row, column)

  require size >= 0,
    count >= 0,
    size + count <= 32,
    side <= 1 << (size + count),
    are_inside(cells, side)
  require not cells.is_empty(),
    splits(words, cells, size, count),
    row < 1 << count,
    column < 1 << count

  claim square < 64 * words.size, bit_at(words, square) == is_occupied(cells, size, square)
  claim ones_before(words, square) == node_of(cells, size, square)

  model.one_square_holds_all(cells, side, size + count)
  z_order.cell_is_in_first_square(row, column, count)
  model.area_is_power(count)
  model.ancestor_divides(square, count)
  quadtree.position_is_in_its_node(cells, size, count, square)
}

proof fn tiles_are_stored(side: Side, shift: TopShift, row: u32, column: u32) {
  across = tiles_across(side, shift)
  reach = 8 * min(across, 8) * across.ceil_div(8)

  require 1 <= across <= 8 * max_patches_across, row < reach, column < reach

  claim 0 <= place_of(across.ceil_div(8), row, column) < 64 * tile_count(side, shift)
  claim if across <= 8 {
    place_of(across.ceil_div(8), row, column) == z_order.cell(row, column)
  }

  z_order.cell_is_in_first_square(row % 64, column % 64, 6)
  if across >= 8 {
    patches = across.ceil_div(8)
    prove tile_count(side, shift) == 64 * patches * patches
    prove row / 64 * patches <= (patches - 1) * patches
  }
}

// Whether `whole` is a lone patch, or an empty top, made of the merged levels and then zeros.
spec fn is_in_z_order(
  whole: RankedBits,
  merged: [u64],
  cells: [u64],
  side: Side,
  shift: TopShift,
  levels: Int,
) -> Bool {
  levels >= tile_split
    and shift + levels <= 32
    and side <= 1 << (shift + levels)
    and are_inside(cells, side)
    and (levels <= patch_split or cells.is_empty())
    and spec_fits_limit(side, shift, occupied_count(cells, shift))
    and splits(merged, cells, shift, levels)
    and whole.counts_its_ones()
    and whole.words.size >= merged.size
    and every at, word in whole.words { word == bits.word_at(merged, at) }
}

proof fn square_in_z_order(
  whole: RankedBits,
  merged: [u64],
  cells: [u64],
  side: Side,
  shift: TopShift,
  levels: Int,
  row: u32,
  column: u32,
) {
  across = tiles_across(side, shift)
  reach = 8 * min(across, 8) * across.ceil_div(8)

  require is_in_z_order(whole, merged, cells, side, shift, levels),
    whole.words.size >= tile_count(side, shift)
  require row < reach, column < reach

  claim has_square(
    whole,
    place_of(across.ceil_div(8), row, column),
    cells,
    shift,
    z_order.cell(row, column),
  )

  position = place_of(across.ceil_div(8), row, column)
  tiles_cover_the_side(side, shift, levels)
  tiles_are_stored(side, shift, row, column)
  bits.zeros_add_nothing(merged, whole.words, position)
  bits.ones_are_counted(merged, position)
  if cells.is_empty() {
    model.nothing_is_occupied(cells, shift + levels)
    prove merged.size == 0
  } else {
    prove across <= 8
    square_below_the_root(merged, cells, side, shift, levels, row, column)
  }
}

proof fn squares_in_z_order(
  whole: RankedBits,
  merged: [u64],
  cells: [u64],
  side: Side,
  shift: TopShift,
  levels: Int,
) {
  across = tiles_across(side, shift)
  (patches_across, reach) = (across.ceil_div(8), 8 * min(across, 8) * across.ceil_div(8))

  require is_in_z_order(whole, merged, cells, side, shift, levels),
    whole.words.size >= tile_count(side, shift)

  claim has_squares(whole, patches_across, reach, cells, shift)
  claim ones_before(whole.words, 64 * whole.words.size) < rank.span_bits

  bits.zeros_add_nothing(merged, whole.words, 64 * whole.words.size)
  bits.ones_are_counted(merged, 64 * whole.words.size)
  prove every row: u32 {
    every column: u32 {
      if row < reach and column < reach {
        has_square(
          whole,
          place_of(patches_across, row, column),
          cells,
          shift,
          z_order.cell(row, column),
        )
      }
    }
  } by {
    square_in_z_order(whole, merged, cells, side, shift, levels, row, column)
  }
}

spec fn can_be_in_rows(patches_across: Int, occupied: RankedBits, tiles: [u64]) -> Bool {
  occupied.counts_its_ones()
    and tiles.size == patch_tiles * ones_before(occupied.words, 64 * occupied.words.size)
    and ones_before(tiles, 64 * tiles.size) < rank.span_bits
    and every patch: u64 {
      if model.is_inside(patch, patches_across) { patch < 64 * occupied.words.size }
    }
}

// Which of the occupied patches this is, or `empty` if it's none of them.
spec fn patch_number(occupied: RankedBits, row: u32, column: u32, empty: Int) -> Int {
  patch = z_order.cell(row, column)
  if bit_at(occupied.words, patch) { ones_before(occupied.words, patch) } else { empty }
}

spec fn lists_patches(
  patches: [Int],
  patches_across: u32,
  occupied: RankedBits,
  empty: Int,
) -> Bool {
  patches.size <= patches_across * patches_across and every at, patch in patches {
    patch
      == patch_number(occupied, u32.wrap(at / patches_across), u32.wrap(at % patches_across), empty)
  }
}

proof fn row_and_column(across: u32, row: u32, column: u32) {
  require row < across, column < across
  claim (row * across + column) / across == row,
    (row * across + column) % across == column,
    row * across + column < across * across
}

spec fn is_in_rows(
  rows: RankedBits,
  patches_across: u32,
  occupied: RankedBits,
  tiles: [u64],
) -> Bool {
  every row: u32 {
    every column: u32 {
      if row < 64 * patches_across and column < 64 * patches_across {
        has_moved(rows, patches_across, occupied, tiles, row, column)
      }
    }
  }
}

spec fn has_moved(
  rows: RankedBits,
  patches_across: u32,
  occupied: RankedBits,
  tiles: [u64],
  row: u32,
  column: u32,
) -> Bool {
  to = place_of(patches_across, row, column)
  from = patch_bits * patch_number(occupied, row / 64, column / 64, tiles.size / patch_tiles)
    + z_order.cell(row % 64, column % 64)
  0 <= to < 64 * rows.words.size
    and bit_at(rows.words, to) == bit_at(tiles, from)
    and rows.rank_at(to) == ones_before(tiles, from)
}

proof fn patches_are_in_rows(
  rows: RankedBits,
  in_z_order: RankedBits,
  patches: [Int],
  patches_across: u32,
  occupied: RankedBits,
  tiles: [u64],
) {
  require can_be_in_rows(patches_across, occupied, tiles),
    patches.size == patches_across * patches_across
  require lists_patches(patches, patches_across, occupied, tiles.size / patch_tiles),
    in_z_order.counts_its_ones()
  require in_z_order.words.size == tiles.size + patch_tiles,
    every at, word in in_z_order.words { word == bits.word_at(tiles, at) }
  require rows.words.size == patches.size * patch_tiles
  require every at, patch in patches {
    every place in 0..patch_bits {
      (to, from) = (patch_bits * at + place, patch_bits * patch + place)
      bit_at(rows.words, to) == bit_at(in_z_order.words, from)
        and rows.rank_at(to) == in_z_order.rank_at(from)
    }
  }

  claim is_in_rows(rows, patches_across, occupied, tiles)

  prove every row: u32 {
    every column: u32 {
      if row < 64 * patches_across and column < 64 * patches_across {
        has_moved(rows, patches_across, occupied, tiles, row, column)
      }
    }
  } by {
    (at, place) = (row / 64 * patches_across + column / 64, z_order.cell(row % 64, column % 64))
    row_and_column(patches_across, row / 64, column / 64)
    bits.ones_are_counted(occupied.words, z_order.cell(row / 64, column / 64))
    bits.zeros_add_nothing(tiles, in_z_order.words, patch_bits * patches[at] + place)
  }
}

spec fn are_patches(
  occupied: RankedBits,
  tiles: [u64],
  cells: [u64],
  side: Side,
  shift: TopShift,
  levels: Int,
  patches_across: Int,
) -> Bool {
  levels > patch_split
    and shift + levels <= 32
    and side <= 1 << (shift + levels)
    and are_inside(cells, side)
    and not cells.is_empty()
    and patches_across <= 1 << (levels - patch_split)
    and occupied_count(cells, shift) < rank.span_bits
    and occupied.counts_its_ones()
    and splits(occupied.words, cells, shift + patch_split, levels - patch_split)
    and splits(tiles, cells, shift, patch_split)
}

proof fn patches_are_ranked(
  occupied: RankedBits,
  tiles: [u64],
  cells: [u64],
  side: Side,
  shift: TopShift,
  levels: Int,
  patches_across: Int,
) {
  require are_patches(occupied, tiles, cells, side, shift, levels, patches_across)
  claim can_be_in_rows(patches_across, occupied, tiles)

  prove every patch: u64 {
    if model.is_inside(patch, patches_across) { patch < 64 * occupied.words.size }
  } by {
    (row, column) = (z_order.row_of(patch), z_order.column_of(patch))
    z_order.place_gives_the_cell(patch)
    square_below_the_root(
      occupied.words,
      cells,
      side,
      shift + patch_split,
      levels - patch_split,
      row,
      column,
    )
  }
}

proof fn square_in_rows(
  rows: RankedBits,
  occupied: RankedBits,
  tiles: [u64],
  cells: [u64],
  side: Side,
  shift: TopShift,
  levels: Int,
  patches_across: u32,
  row: u32,
  column: u32,
) {
  require are_patches(occupied, tiles, cells, side, shift, levels, patches_across),
    is_in_rows(rows, patches_across, occupied, tiles)
  require row < 64 * patches_across, column < 64 * patches_across
  claim has_square(
    rows,
    place_of(patches_across, row, column),
    cells,
    shift,
    z_order.cell(row, column),
  )

  (square, patch) = (z_order.cell(row, column), z_order.cell(row / 64, column / 64))
  from = patch_bits * patch_number(occupied, row / 64, column / 64, tiles.size / patch_tiles)
    + z_order.cell(row % 64, column % 64)
  patch_and_place(row, column)
  model.ancestor_divides(square, patch_split)
  square_below_the_root(
    occupied.words,
    cells,
    side,
    shift + patch_split,
    levels - patch_split,
    row / 64,
    column / 64,
  )
  model.ancestor_is_occupied(cells, shift, square, patch_split)
  bits.ones_are_counted(tiles, from)
  if is_occupied(cells, shift + patch_split, patch) {
    prove position_in(cells, shift, patch_split, square) == from
  } else {
    prove from >= 64 * tiles.size
  }
}

proof fn squares_in_rows(
  rows: RankedBits,
  occupied: RankedBits,
  tiles: [u64],
  cells: [u64],
  side: Side,
  shift: TopShift,
  levels: Int,
  patches_across: u32,
) {
  require are_patches(occupied, tiles, cells, side, shift, levels, patches_across),
    is_in_rows(rows, patches_across, occupied, tiles)
  claim has_squares(rows, patches_across, 64 * patches_across, cells, shift)

  prove every row: u32 {
    every column: u32 {
      if row < 64 * patches_across and column < 64 * patches_across {
        has_square(
          rows,
          place_of(patches_across, row, column),
          cells,
          shift,
          z_order.cell(row, column),
        )
      }
    }
  } by {
    square_in_rows(rows, occupied, tiles, cells, side, shift, levels, patches_across, row, column)
  }
}
