part of quadtree

// What a level has to do with two lists of squares: the ones that it marks, and its nodes.
pub spec fn Level.groups(self, parts: [Int], parents: [Int]) -> Bool {
  @is_whole()
    and @node_count == parents.size
    and are_parents(parts, parents)
    and has_their_parts(@words, parts, parents)
}

pub spec fn are_parents(parts: [Int], parents: [Int]) -> Bool {
  is_ascending(parents)
    and (every part in parts { parents.has(part / 4) })
    and every parent in parents {
      any part in parts { part / 4 == parent }
    }
}

pub spec fn has_their_parts(words: [u64], parts: [Int], parents: [Int]) -> Bool {
  every position in 0..64 * words.size {
    bit_at(words, position)
      == (position < 4 * parents.size and parts.has(4 * parents[position / 4] + position % 4))
  }
}

pub proof fn lists_the_cells(sorted: [Int], cells: [u64]) {
  require is_ascending(sorted),
    every cell in sorted {
      any each in cells { each == cell }
    },
    every cell in cells { sorted.has(cell) }
  claim lists_squares(sorted, cells, 0), sorted.size == occupied_count(cells, 0)

  prove every cell in sorted { is_occupied(cells, 0, cell) } by { model.occupied_cell(cells, cell) }
  prove every cell in 0..1 << 64 {
    if is_occupied(cells, 0, cell) { sorted.has(cell) }
  } by {
    model.occupied_cell(cells, cell)
  }

  model.listed_at_its_node(sorted, cells, 0, sorted.size)
}

pub proof fn one_bit_is_set(before: [u64], after: [u64], position: Int) {
  require 0 <= position < 64 * before.size
  require after
    == before.with_item_at(position / 64, before[position / 64] | (u64(1) << (position % 64)))
  claim every other in 0..64 * after.size {
    bit_at(after, other) == (other == position or bit_at(before, other))
  }

  prove every place in 0..64 {
    has_bit(before[position / 64] | (u64(1) << (position % 64)), place)
      == (place == position % 64 or has_bit(before[position / 64], place))
  } by bits
}

proof fn group_one_more(before: [u64], after: [u64], parts: [Int], parents: [Int], square: Int) {
  more = if parents.last() == square / 4 { parents } else { parents + [square / 4] }

  require square >= 0, every part in parts { 0 <= part < square }
  require are_parents(parts, parents),
    has_their_parts(before, parts, parents),
    after.size == before.size
  require every other in 0..64 * after.size {
    bit_at(after, other) == (other == 4 * (more.size - 1) + square % 4 or bit_at(before, other))
  }

  claim are_parents(parts + [square], more), has_their_parts(after, parts + [square], more)

  prove every parent in parents { 0 <= parent <= square / 4 }
  prove is_ascending(more)
}

pub proof fn groups_mark_the_squares(
  parts: [Int],
  parents: [Int],
  level: Level,
  cells: [u64],
  size: Int,
) {
  require size >= 0, lists_squares(parts, cells, size), level.groups(parts, parents)
  claim lists_squares(parents, cells, size + 1), level.marks(cells, size)

  prove every parent in parents { is_occupied(cells, size + 1, parent) } by {
    model.occupied_by_parts(cells, size, parent)
  }

  prove every parent in 0..1 << 64 {
    if is_occupied(cells, size + 1, parent) { parents.has(parent) }
  } by {
    model.occupied_by_parts(cells, size, parent)
  }

  prove lists_squares(parents, cells, size + 1)

  model.listed_at_its_node(parents, cells, size + 1, parents.size)
  prove every square in 0..1 << 64 {
    if is_occupied(cells, size + 1, square / 4) {
      bit_at(level.words, 4 * node_of(cells, size + 1, square / 4) + square % 4)
        == is_occupied(cells, size, square)
    }
  } by {
    if parents.find(square / 4) is some(node) {
      model.listed_at_its_node(parents, cells, size + 1, node)
    }
  }
}
