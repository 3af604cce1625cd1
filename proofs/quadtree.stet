part of quadtree

// What a level has to do with two lists of squares: the ones that it marks, and its nodes.
pub spec fn Level.groups(self, parts: [Int], parents: [Int]) -> Bool {
  @is_whole()
    and @node_count == parents.size
    and are_parents(parts, parents)
    and has_their_parts(@words, parts, parents)
}

pub spec fn are_parents(parts: [Int], parents: [Int]) -> Bool {
  is_ascending(parents)
    and (every part in parts { parents.has(part / 4) })
    and every parent in parents {
      any part in parts { part / 4 == parent }
    }
}

pub spec fn has_their_parts(words: [u64], parts: [Int], parents: [Int]) -> Bool {
  every position in 0..64 * words.size {
    bit_at(words, position)
      == (position < 4 * parents.size and parts.has(4 * parents[position / 4] + position % 4))
  }
}

pub proof fn lists_the_cells(sorted: [Int], cells: [u64]) {
  require is_ascending(sorted),
    every cell in sorted {
      any each in cells { each == cell }
    },
    every cell in cells { sorted.has(cell) }
  claim lists_squares(sorted, cells, 0), sorted.size == occupied_count(cells, 0)

  model.listed_at_its_node(sorted, cells, 0, sorted.size)
}

pub proof fn one_bit_is_set(before: [u64], after: [u64], position: Int) {
  require 0 <= position < 64 * before.size
  require after
    == before.with_item_at(position / 64, before[position / 64] | (u64(1) << (position % 64)))
  claim every other in 0..64 * after.size {
    bit_at(after, other) == (other == position or bit_at(before, other))
  }
}

pub proof fn groups_mark_the_squares(
  parts: [Int],
  parents: [Int],
  level: Level,
  cells: [u64],
  size: Int,
) {
  require size >= 0, lists_squares(parts, cells, size), level.groups(parts, parents)
  claim lists_squares(parents, cells, size + 1), level.marks(cells, size)

  prove every parent in 0..1 << 64 {
    if is_occupied(cells, size + 1, parent) { parents.has(parent) }
  } by {
    model.occupied_by_parts(cells, size, parent)
  }

  model.listed_at_its_node(parents, cells, size + 1, parents.size)
  prove every square in 0..1 << 64 {
    if is_occupied(cells, size + 1, square / 4) {
      bit_at(level.words, 4 * node_of(cells, size + 1, square / 4) + square % 4)
        == is_occupied(cells, size, square)
    }
  } by {
    if parents.find(square / 4) is some(node) {
      model.listed_at_its_node(parents, cells, size + 1, node)
    }
  }
}

// The ones of a level are in the same order as the nodes of the one below.
pub proof fn ones_number_the_nodes(level: Level, cells: [u64], size: Int, square: Int) {
  require size >= 0, square >= 0, level.marks(cells, size)
  claim ones_before(
    level.words,
    4 * node_of(cells, size + 1, square / 4)
      + if is_occupied(cells, size + 1, square / 4) { square % 4 } else { 0 },
  ) == node_of(cells, size, square)
  decreases square

  if square > 0 { ones_number_the_nodes(level, cells, size, square - 1) }
}

pub proof fn ones_count_the_squares(level: Level, cells: [u64], size: Int) {
  require size >= 0, level.marks(cells, size)
  claim ones_before(level.words, 64 * level.words.size) == occupied_count(cells, size)
  claim ones_before(level.words, 4 * level.node_count) == occupied_count(cells, size)

  ones_number_the_nodes(level, cells, size, 1 << 66)
  model.node_is_counted(cells, size, 1 << 66)
  bits.no_ones_between(level.words, 4 * level.node_count, 64 * level.words.size)
}

spec fn Level.is_merged(self, cells: [u64], size: Int, count: Int) -> Bool {
  @is_whole()
    and 4 * @node_count == occupied_count(cells, size + count) * area(count)
    and splits(@words, cells, size, count)
}

proof fn a_level_splits_once(level: Level, cells: [u64], size: Int) {
  require size >= 0, level.marks(cells, size)
  claim level.is_merged(cells, size, 1)

  ones_count_the_squares(level, cells, size)
  prove every square in 0..1 << 64 {
    if is_occupied(cells, size + 1, ancestor(square, 1)) {
      position = position_in(cells, size, 1, square)
      bit_at(level.words, position) == is_occupied(cells, size, square)
        and ones_before(level.words, position) == node_of(cells, size, square)
    }
  } by {
    ones_number_the_nodes(level, cells, size, square)
  }
}

// The bit that refining puts at a position.
spec fn refined_bit(coarse: [u64], below: [u64], position: Int) -> Bool {
  bit_at(coarse, position / 4)
    and bit_at(below, 4 * ones_before(coarse, position / 4) + position % 4)
}

spec fn refines(words: [u64], coarse: [u64], below: [u64], end: Int) -> Bool {
  every position in 0..end {
    bit_at(words, position) == refined_bit(coarse, below, position)
  }
}

spec fn is_refined_word(word: u64, coarse: [u64], below: [u64], at: Int) -> Bool {
  every place in 0..64 {
    has_bit(word, place) == refined_bit(coarse, below, 64 * at + place)
  }
}

// The claims of deposit_bits and extract_bits count a mask's ones in their own way.
pub proof fn simd_counts_the_same(mask: u64, place: Int) {
  require 0 <= place <= 64
  claim simd.ones_below(mask, place) == ones_below(mask, place)
  decreases place

  if place > 0 { simd_counts_the_same(mask, place - 1) }
}

pub proof fn deposited_bit(value: u64, mask: u64, place: Int) {
  require 0 <= place < 64
  claim has_bit(simd.deposit_bits(value, mask), place)
    == (has_bit(mask, place) and has_bit(value, ones_below(mask, place)))

  simd_counts_the_same(mask, place)
}

// The mask has each bit of `nodes` four times.
pub proof fn ones_in_whole_nodes(mask: u64, nodes: u64, place: Int) {
  require 0 <= place <= 64, every each in 0..64 { has_bit(mask, each) == has_bit(nodes, each / 4) }
  claim ones_below(mask, place)
    == 4 * ones_below(nodes, place / 4) + if has_bit(nodes, place / 4) { place % 4 } else { 0 }
  decreases place

  if place > 0 { ones_in_whole_nodes(mask, nodes, place - 1) }
}

proof fn refine_one_word(
  word: u64,
  coarse: [u64],
  below: [u64],
  at: Int,
  parents: u64,
  nodes: u64,
) {
  mask = simd.deposit_bits(parents, first_of_each_node) *% 15

  require 0 <= at < 4 * coarse.size, parents == (coarse[at / 4] >> (at % 4 * 16)) & 0xffff
  require word == simd.deposit_bits(nodes, mask)
  require every place in 0..64 {
    has_bit(nodes, place) == bit_at(below, 4 * ones_before(coarse, 16 * at) + place)
  }

  claim is_refined_word(word, coarse, below, at)
  claim ones_before(coarse, 16 * (at + 1)) == ones_before(coarse, 16 * at) + parents.count_ones()

  bits.ones_of_part(coarse, 16 * at, parents, 16)
  bits.ones_below_by_mask(parents, 16)
  prove every place in 0..64 {
    has_bit(word, place) == refined_bit(coarse, below, 64 * at + place)
  } by {
    deposited_bit(nodes, mask, place)
    ones_in_whole_nodes(mask, parents, place)
    bits.ones_of_part(coarse, 16 * at, parents, place / 4)
  }
}

proof fn refining_keeps_ranks(words: [u64], coarse: [u64], below: [u64], end: Int) {
  require end >= 0, refines(words, coarse, below, end)
  claim ones_before(words, end) == ones_before(
    below,
    4 * ones_before(coarse, end / 4) + if bit_at(coarse, end / 4) { end % 4 } else { 0 },
  )
  decreases end

  if end > 0 { refining_keeps_ranks(words, coarse, below, end - 1) }
}

pub proof fn position_is_in_its_node(cells: [u64], size: Int, count: Int, square: Int) {
  require count >= 0, square >= 0
  claim position_in(cells, size, count, square)
    == square
      + (node_of(cells, size + count, ancestor(square, count)) - ancestor(square, count)) * area(
        count
      )
  decreases count

  if count > 0 {
    position_is_in_its_node(cells, size + 1, count - 1, square / 4)
    model.ancestors_add_up(square, 1, count - 1)
  }
}

pub proof fn position_is_in_the_level(cells: [u64], size: Int, count: Int, square: Int) {
  require count >= 0, square >= 0, is_occupied(cells, size + count, ancestor(square, count))
  claim 0
    <= position_in(cells, size, count, square)
    < occupied_count(cells, size + count) * area(count)
  decreases count

  if count > 0 {
    model.ancestors_add_up(square, 1, count - 1)
    position_is_in_the_level(cells, size + 1, count - 1, square / 4)
  }
}

proof fn refined_square(
  coarse: Level,
  below: Level,
  merged: Level,
  cells: [u64],
  size: Int,
  count: Int,
  square: Int,
) {
  position = position_in(cells, size, count + 1, square)

  require size >= 0, count >= 1, coarse.is_merged(cells, size + 1, count), below.marks(cells, size)
  require 64 * merged.words.size >= 16 * coarse.node_count,
    refines(merged.words, coarse.words, below.words, 64 * merged.words.size)
  require 0 <= square < 1 << 64, is_occupied(cells, size + count + 1, ancestor(square, count + 1))

  claim bit_at(merged.words, position) == is_occupied(cells, size, square)
  claim ones_before(merged.words, position) == node_of(cells, size, square)

  model.ancestors_add_up(square, 1, count)
  position_is_in_the_level(cells, size + 1, count, square / 4)
  model.occupied_by_parts(cells, size, square / 4)
  refining_keeps_ranks(merged.words, coarse.words, below.words, position)
  ones_number_the_nodes(below, cells, size, square)
}

proof fn refining_splits_again(
  coarse: Level,
  below: Level,
  merged: Level,
  cells: [u64],
  size: Int,
  count: Int,
) {
  require size >= 0, count >= 1, coarse.is_merged(cells, size + 1, count), below.marks(cells, size)
  require merged.node_count == 4 * coarse.node_count,
    merged.words.size == merged.node_count.ceil_div(16)
  require refines(merged.words, coarse.words, below.words, 64 * merged.words.size)
  claim merged.is_merged(cells, size, count + 1)

  refining_keeps_ranks(merged.words, coarse.words, below.words, 64 * merged.words.size)
  bits.no_ones_between(coarse.words, 16 * merged.words.size, 64 * coarse.words.size)
  ones_count_the_squares(below, cells, size)
  prove every square in 0..1 << 64 {
    if is_occupied(cells, size + count + 1, ancestor(square, count + 1)) {
      position = position_in(cells, size, count + 1, square)
      bit_at(merged.words, position) == is_occupied(cells, size, square)
        and ones_before(merged.words, position) == node_of(cells, size, square)
    }
  } by {
    refined_square(coarse, below, merged, cells, size, count, square)
  }
}

// How to find a square's bit in a level, given the node that it's a part of.
pub proof fn square_in_a_level(words: [u64], cells: [u64], size: Int, count: Int, square: u64) {
  parent = square / area(count)
  position = node_of(cells, size + count, parent) * area(count) + square % area(count)

  require size >= 0,
    1 <= count <= 3,
    splits(words, cells, size, count),
    is_occupied(cells, size + count, parent)

  claim 0 <= position < 64 * words.size, bit_at(words, position) == is_occupied(cells, size, square)
  claim ones_before(words, position) == node_of(cells, size, square)

  model.ancestor_divides(square, count)
  position_is_in_its_node(cells, size, count, square)
}
