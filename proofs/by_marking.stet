part of short_cells

spec fn is_bitmap(bitmap: [u64], cells: [u64], size: Int) -> Bool {
  every square in 0..1 << 64 { bit_at(bitmap, square) == is_occupied(cells, size, square) }
}

proof fn bitmap_has_the_cells(bitmap: [u64], cells: [u64]) {
  require every cell in cells { cell < 64 * bitmap.size }
  require every position in 0..64 * bitmap.size {
    bit_at(bitmap, position) == any cell in cells { cell == position }
  }

  claim is_bitmap(bitmap, cells, 0)
}

// A bitmap has four bits for every node, whether or not it's used.
spec fn is_used(bitmap: [u64], node: Int) -> Bool {
  opaque

  bit_at(bitmap, 4 * node)
    or bit_at(bitmap, 4 * node + 1)
    or bit_at(bitmap, 4 * node + 2)
    or bit_at(bitmap, 4 * node + 3)
}

spec fn used_before(bitmap: [u64], node: Int) -> Int {
  claim 0 <= result <= max(node, 0)

  if node <= 0 {
    0
  } else {
    used_before(bitmap, node - 1) + Int(is_used(bitmap, node - 1))
  }
}

spec fn is_bitmap_of_nodes(nodes: [u64], bitmap: [u64]) -> Bool {
  every node in 0..1 << 64 { bit_at(nodes, node) == is_used(bitmap, node) }
}

// Whether the word has a bit for each used one of these nodes, and no other.
spec fn has_used_bits(word: u64, bitmap: [u64], first: Int, count: Int) -> Bool {
  every place in 0..64 {
    has_bit(word, place) == (place < count and is_used(bitmap, first + place))
  }
}

// Whether the words hold the used ones of the bitmap's first `count` nodes, and then zeros.
spec fn has_used_nodes(words: [u64], bitmap: [u64], count: Int) -> Bool {
  (every position in 0..4 * count {
    if is_used(bitmap, position / 4) {
      bit_at(words, 4 * used_before(bitmap, position / 4) + position % 4)
        == bit_at(bitmap, position)
    }
  })
    and every position in 4 * used_before(bitmap, count)..64 * words.size {
      not bit_at(words, position)
    }
}

proof fn used_nodes_are_in_order(bitmap: [u64], node: Int, later: Int) {
  require 0 <= node < later
  claim used_before(bitmap, node) + Int(is_used(bitmap, node)) <= used_before(bitmap, later)
  decreases later - node

  if node + 1 < later { used_nodes_are_in_order(bitmap, node, later - 1) }
}

proof fn used_nodes_only_grow(bitmap: [u64], node: Int, later: Int) {
  require 0 <= node <= later
  claim used_before(bitmap, node) <= used_before(bitmap, later)
}

proof fn used_in_word(bitmap: [u64], first: Int, used: u64, count: Int) {
  require first >= 0,
    count >= 0,
    every place in 0..count { has_bit(used, place) == is_used(bitmap, first + place) }
  claim used_before(bitmap, first + count) == used_before(bitmap, first) + ones_below(used, count)
  decreases count

  if count > 0 { used_in_word(bitmap, first, used, count - 1) }
}

proof fn extracted_bit(value: u64, mask: u64, place: Int) {
  require 0 <= place < 64
  claim if has_bit(mask, place) {
    has_bit(simd.extract_bits(value, mask), ones_below(mask, place)) == has_bit(value, place)
  }

  claim if place >= ones_below(mask, 64) { not has_bit(simd.extract_bits(value, mask), place) }

  quadtree.simd_counts_the_same(mask, place)

  // The second claim counts the whole mask.
  quadtree.simd_counts_the_same(mask, 64)
}

proof fn occupied_nodes(word: u64, occupied: u64) {
  used = simd.extract_bits(occupied, first_of_each_node)

  require occupied == ((word | (word >> 2)) | ((word | (word >> 2)) >> 1)) & first_of_each_node

  claim used < 1 << 16 by bits
  claim occupied.count_ones() == (used & ((u64(1) << 16) - 1)).count_ones() by bits
  claim every node in 0..16 {
    has_bit(used, node)
      == (has_bit(word, 4 * node)
        or has_bit(word, 4 * node + 1)
        or has_bit(word, 4 * node + 2)
        or has_bit(word, 4 * node + 3))
  } by bits

  claim every node in 16..64 { not has_bit(used, node) } by bits
  claim every place in 0..64 { has_bit(occupied *% 15, place) == has_bit(used, place / 4) } by bits
}

// Whether `nodes` has the `count` used nodes of one of the bitmap's words, and then zeros.
spec fn is_squeezed(nodes: u64, count: Int, bitmap: [u64], at: Int) -> Bool {
  first = used_before(bitmap, 16 * at)
  0 <= count <= 16
    and used_before(bitmap, 16 * at + 16) == first + count
    and (every position in 64 * at..64 * at + 64 {
      if is_used(bitmap, position / 4) {
        has_bit(nodes, 4 * (used_before(bitmap, position / 4) - first) + position % 4)
          == bit_at(bitmap, position)
      }
    })
    and every place in 4 * count..64 { not has_bit(nodes, place) }
}

proof fn one_word_is_squeezed(bitmap: [u64], at: Int, occupied: u64, nodes: u64) {
  require 0 <= at < bitmap.size

  word = bitmap[at]
  used = simd.extract_bits(occupied, first_of_each_node)

  require occupied == ((word | (word >> 2)) | ((word | (word >> 2)) >> 1)) & first_of_each_node
  require nodes == simd.extract_bits(word, occupied *% 15)

  claim is_squeezed(nodes, occupied.count_ones(), bitmap, at),
    has_used_bits(used, bitmap, 16 * at, 16),
    used < 1 << 16

  occupied_nodes(word, occupied)

  used_in_word(bitmap, 16 * at, used, 16)
  bits.ones_below_by_mask(used, 16)
  quadtree.ones_in_whole_nodes(occupied *% 15, used, 64)
  prove every place in 4 * occupied.count_ones()..64 { not has_bit(nodes, place) } by {
    extracted_bit(word, occupied *% 15, place)
  }

  prove every position in 64 * at..64 * at + 64 {
    if is_used(bitmap, position / 4) {
      has_bit(
        nodes,
        4 * (used_before(bitmap, position / 4) - used_before(bitmap, 16 * at)) + position % 4,
      ) == bit_at(bitmap, position)
    }
  } by {
    place = position - 64 * at
    extracted_bit(word, occupied *% 15, place)
    quadtree.ones_in_whole_nodes(occupied *% 15, used, place)
    used_in_word(bitmap, 16 * at, used, place / 4)
  }
}

proof fn more_used_bits(parents: u64, bitmap: [u64], at: Int, part: Int, used: u64) {
  require 0 <= part < 4,
    has_used_bits(parents, bitmap, 64 * at, 16 * part),
    has_used_bits(used, bitmap, 16 * (4 * at + part), 16)
  claim has_used_bits(parents | (used <<% (16 * part)), bitmap, 64 * at, 16 * part + 16)
}

// The words after `count` nodes are added to an unfinished one that had `used`.
spec fn with_nodes(written: [u64], unfinished: u64, used: Int, nodes: u64, count: Int) -> [u64] {
  require 0 <= used < 16

  filled = unfinished | (nodes <<% (4 * used))
  spilled = quadtree.spill(nodes, 4 * used)
  if used + count < 16 { written + [filled | spilled] } else { written + [filled, spilled] }
}

proof fn added_bit(
  written: [u64],
  unfinished: u64,
  used: Int,
  nodes: u64,
  count: Int,
  position: Int,
) {
  end = 64 * written.size + 4 * used

  require 0 <= used < 16,
    0 <= count <= 16,
    position >= 0,
    every place in 4 * count..64 { not has_bit(nodes, place) }

  claim bit_at(with_nodes(written, unfinished, used, nodes, count), position)
    == (bit_at(written + [unfinished], position) or has_bit(nodes, position - end))
}

proof fn nodes_are_added(
  written: [u64],
  unfinished: u64,
  words: [u64],
  bitmap: [u64],
  at: Int,
  nodes: u64,
  count: Int,
) {
  first = used_before(bitmap, 16 * at)

  require at >= 0,
    written.size == first / 16,
    has_used_nodes(written + [unfinished], bitmap, 16 * at)
  require is_squeezed(nodes, count, bitmap, at),
    words == with_nodes(written, unfinished, first % 16, nodes, count)

  claim has_used_nodes(words, bitmap, 16 * at + 16)

  prove every position in 0..64 * at + 64 {
    if is_used(bitmap, position / 4) {
      bit_at(words, 4 * used_before(bitmap, position / 4) + position % 4)
        == bit_at(bitmap, position)
    }
  } by {
    added_bit(
      written,
      unfinished,
      first % 16,
      nodes,
      count,
      4 * used_before(bitmap, position / 4) + position % 4,
    )
    if position / 4 < 16 * at { used_nodes_are_in_order(bitmap, position / 4, 16 * at) }
  }
}

proof fn none_are_used(bitmap: [u64], from: Int, to: Int) {
  require 0 <= from <= to, every node in from..to { not is_used(bitmap, node) }
  claim used_before(bitmap, to) == used_before(bitmap, from)
  decreases to - from

  if from < to { none_are_used(bitmap, from, to - 1) }
}

proof fn empty_words_add_nothing(words: [u64], bitmap: [u64], at: Int) {
  require at >= 0, 4 * at + 4 <= bitmap.size
  require bitmap[4 * at] | bitmap[4 * at + 1] | bitmap[4 * at + 2] | bitmap[4 * at + 3] == 0
  require has_used_nodes(words, bitmap, 64 * at)
  claim has_used_nodes(words, bitmap, 64 * at + 64), has_used_bits(0, bitmap, 64 * at, 64)
  claim used_before(bitmap, 64 * at + 64) == used_before(bitmap, 64 * at)

  prove every word in 4 * at..4 * at + 4 { bitmap[word] == 0 }
}

proof fn used_nodes_are_occupied(bitmap: [u64], cells: [u64], size: Int, node: Int) {
  require size >= 0, node >= 0, bitmap.size <= 1 << 56, is_bitmap(bitmap, cells, size)
  claim is_used(bitmap, node) == is_occupied(cells, size + 1, node)
  claim used_before(bitmap, node) == node_of(cells, size + 1, node)
  decreases node

  if node > 0 { used_nodes_are_occupied(bitmap, cells, size, node - 1) }
}

proof fn few_nodes_are_used(bitmap: [u64], cells: [u64], size: Int) {
  require size >= 0, bitmap.size <= 1 << 56, is_bitmap(bitmap, cells, size)
  claim used_before(bitmap, 16 * bitmap.size) <= cells.size

  used_nodes_are_occupied(bitmap, cells, size, 16 * bitmap.size)
  model.node_is_counted(cells, size + 1, 16 * bitmap.size)
  model.no_more_squares_than_items(cells, size + 1)
}

proof fn squeezing_marks_the_squares(
  bitmap: [u64],
  nodes: [u64],
  words: [u64],
  level: Level,
  cells: [u64],
  size: Int,
) {
  end = 16 * bitmap.size

  require size >= 0,
    bitmap.size <= 1 << 56,
    is_bitmap(bitmap, cells, size),
    is_bitmap_of_nodes(nodes, bitmap)
  require level.node_count == used_before(bitmap, end), has_used_nodes(words, bitmap, end)
  require level.node_count / 16 < words.size, level.words == words[..level.node_count.ceil_div(16)]

  claim is_bitmap(nodes, cells, size + 1), level.marks(cells, size)

  prove every node in 0..1 << 64 {
    is_used(bitmap, node) == is_occupied(cells, size + 1, node)
  } by {
    used_nodes_are_occupied(bitmap, cells, size, node)
  }

  none_are_used(bitmap, end, 1 << 64)

  prove every square in 0..1 << 64 {
    if is_occupied(cells, size + 1, square / 4) {
      bit_at(level.words, 4 * node_of(cells, size + 1, square / 4) + square % 4)
        == is_occupied(cells, size, square)
    }
  } by {
    used_nodes_are_occupied(bitmap, cells, size, square / 4)
  }
}
