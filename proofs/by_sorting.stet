part of short_cells

spec fn is_sorted(cells: [u32]) -> Bool {
  every later in 0..cells.size {
    every at in 0..later { cells[at] <= cells[later] }
  }
}

spec fn is_distinct_of(distinct: [Int], cells: [Int]) -> Bool {
  is_ascending(distinct)
    and (every cell in distinct { cells.has(cell) })
    and every cell in cells { distinct.has(cell) }
}

// The list as the vector code reads it, with its last item repeated.
spec fn padded(cells: [u32], at: Int) -> u32 { cells.get(min(at, cells.size - 1)) else 0 }

// Those of the first `count` cells that differ from the next.
spec fn run_ends(cells: [u32], count: Int) -> [Int] {
  claim result.size <= max(min(count, cells.size - 1), 0)

  if count <= 0 { return [] }
  own = padded(cells, count - 1)
  run_ends(cells, count - 1) + if own != padded(cells, count) { [own] } else { [] }
}

proof fn run_ends_by_batch(cells: [u32], at: Int, own: Batch, is_last: u16, count: Int) {
  require at >= 0, 0 <= count <= lanes
  require every lane in 0..lanes {
    own[lane] == padded(cells, at + lane)
      and has_bit(is_last, lane) == (own[lane] != padded(cells, at + lane + 1))
  }

  claim run_ends(cells, at + count) == run_ends(cells, at) + picked(own, is_last, count)
  decreases count

  if count > 0 { run_ends_by_batch(cells, at, own, is_last, count - 1) }
}

proof fn run_ends_are_distinct(cells: [u32], count: Int) {
  require count >= 0, cells.size > 0, is_sorted(cells)
  claim is_distinct_of(
    run_ends(cells, count) + [padded(cells, count)],
    cells[..min(count + 1, cells.size)],
  )
  decreases count

  if count > 0 { run_ends_are_distinct(cells, count - 1) }
}

spec fn starts_a_node(squares: [u32], at: Int) -> Bool {
  at == 0 or padded(squares, at) / 4 != padded(squares, at - 1) / 4
}

// A bit for each of the `count` squares from `at` on that has the same parent as the first.
spec fn siblings_from(squares: [u32], at: Int, count: Int) -> u32 {
  if count <= 0 { return 0 }
  other = padded(squares, at + count - 1)
  siblings_from(squares, at, count - 1)
    | if other / 4 == padded(squares, at) / 4 { u32(1) << Int(other % 4) } else { 0 }
}

spec fn parents_of(squares: [u32], count: Int) -> [Int] {
  claim result.size <= max(min(count, squares.size), 1)

  if count <= 0 { return [] }
  parents_of(squares, count - 1)
    + if starts_a_node(squares, count - 1) { [padded(squares, count - 1) / 4] } else { [] }
}

spec fn nodes_of(squares: [u32], count: Int) -> [u32] {
  claim result.size == parents_of(squares, count).size

  if count <= 0 { return [] }
  nodes_of(squares, count - 1)
    + if starts_a_node(squares, count - 1) { [siblings_from(squares, count - 1, 4)] } else { [] }
}

proof fn groups_by_batch(
  squares: [u32],
  at: Int,
  parents: Batch,
  nodes: Batch,
  is_first: u16,
  count: Int,
) {
  require at >= 0, 0 <= count <= lanes
  require every lane in 0..lanes {
    parents[lane] == padded(squares, at + lane) / 4
      and nodes[lane] == siblings_from(squares, at + lane, 4)
      and has_bit(is_first, lane) == starts_a_node(squares, at + lane)
  }

  claim parents_of(squares, at + count)
    == parents_of(squares, at) + picked(parents, is_first, count)
  claim nodes_of(squares, at + count) == nodes_of(squares, at) + picked(nodes, is_first, count)
  decreases count

  if count > 0 {
    groups_by_batch(squares, at, parents, nodes, is_first, count - 1)
  }
}

spec fn are_nodes(nodes: [u32], parts: [Int], parents: [Int]) -> Bool {
  quadtree.are_parents(parts, parents)
    and nodes.size == parents.size
    and hold_their_parts(nodes, parts, parents)
}

spec fn hold_their_parts(nodes: [u32], parts: [Int], parents: [Int]) -> Bool {
  nodes.size == parents.size and every at, node in nodes {
    every part in 0..4 { has_bit(node, part) == parts.has(4 * parents[at] + part) }
  }
}

proof fn groups_are_nodes(squares: [u32], count: Int) {
  require is_ascending(squares), squares.size > 0, count > 0
  claim parents_of(squares, count).last() == padded(squares, count - 1) / 4
  claim quadtree.are_parents(squares[..min(count, squares.size)], parents_of(squares, count))
  claim hold_their_parts(nodes_of(squares, count), squares, parents_of(squares, count))
  decreases count

  if count > 1 { groups_are_nodes(squares, count - 1) }
}

spec fn packs(level: Level, nodes: [u32]) -> Bool {
  level.words.size == nodes.size.ceil_div(16) and every position in 0..64 * level.words.size {
    bit_at(level.words, position)
      == (position < 4 * nodes.size and has_bit(nodes[position / 4], position % 4))
  }
}

proof fn low_half(node: u32, part: Int) {
  require 0 <= part < 4
  claim has_bit(node % 16, part) == has_bit(node, part) by bits
}

proof fn low_halves_of_words(low: u64, high: u64, place: Int) {
  halves = u64(0x0f0f_0f0f_0f0f_0f0f)

  require 0 <= place < 64

  claim simd.extract_bits(high, halves) < 1 << 32 by bits
  claim has_bit(simd.extract_bits(low, halves) | (simd.extract_bits(high, halves) <<% 32), place)
    == has_bit(if place < 32 { low } else { high }, place % 32 / 4 * 8 + place % 4)
}

proof fn bit_of_loaded_word(bytes: [u8], from: Int, byte: Int, part: Int) {
  require from >= 0, from + 8 <= bytes.size, 0 <= byte < 8, 0 <= part < 4
  claim has_bit(bytes.load_le64(from), 8 * byte + part) == has_bit(bytes[from + byte], part)

  prove u8.wrap(bytes.load_le64(from) >> (8 * byte)) == bytes[from + byte]
}

proof fn halves_are_packed(bytes: [u8; lanes], word: u64) {
  halves = u64(0x0f0f_0f0f_0f0f_0f0f)

  require word
    == simd.extract_bits(bytes.load_le64(0), halves)
      | (simd.extract_bits(bytes.load_le64(8), halves) <<% 32)

  claim every place in 0..64 { has_bit(word, place) == has_bit(bytes[place / 4], place % 4) } by {
    low_halves_of_words(bytes.load_le64(0), bytes.load_le64(8), place)
    bit_of_loaded_word(bytes, place / 32 * 8, place % 32 / 4, place % 4)
  }
}
