part of quadtree

pub spec fn Level.joins(self, trees: [Quadtree], level: Int) -> Bool {
  @node_count == nodes_before(trees, level, trees.size)
    and @words.size == @node_count.ceil_div(16)
    and has_trees(@words, trees, level, trees.size)
}

pub spec fn level_of(trees: [Quadtree], level: Int, tree: Int) -> Level {
  if 0 <= tree < trees.size and 0 <= level < trees[tree].levels.size {
    trees[tree].levels[level]
  } else {
    Level { words: [], node_count: 0 }
  }
}

pub spec fn nodes_before(trees: [Quadtree], level: Int, tree: Int) -> Int {
  claim result >= 0

  if tree <= 0 { return 0 }
  nodes_before(trees, level, tree - 1) + level_of(trees, level, tree - 1).node_count
}

// Whether the words have this level of the first `count` trees, and then zeros.
pub spec fn has_trees(words: [u64], trees: [Quadtree], level: Int, count: Int) -> Bool {
  (every tree in 0..count {
    has_level(words, level_of(trees, level, tree), nodes_before(trees, level, tree))
  })
    and every position in 4 * nodes_before(trees, level, count)..64 * words.size {
      not bit_at(words, position)
    }
}

pub spec fn has_level(words: [u64], level: Level, first: Int) -> Bool {
  every position in 0..4 * level.node_count {
    bit_at(words, 4 * first + position) == bit_at(level.words, position)
  }
}

proof fn nodes_add_up(trees: [Quadtree], level: Int, count: Int) {
  require 0 <= count <= trees.size, level >= 0, every tree in trees { level < tree.levels.size }
  claim nodes_before(trees, level, count)
    == trees[..count].sum(tree => tree.levels[level].node_count)
  decreases count

  if count > 0 { nodes_add_up(trees, level, count - 1) }
}

proof fn trees_are_in_order(trees: [Quadtree], level: Int, tree: Int, later: Int) {
  require 0 <= tree <= later
  claim nodes_before(trees, level, tree) <= nodes_before(trees, level, later)
  decreases later - tree

  if tree < later { trees_are_in_order(trees, level, tree, later - 1) }
}

pub proof fn bits_of_shifted(word: u64, more: u64, shift: Int, place: Int) {
  require 0 <= shift < 64, 0 <= place < 64
  claim has_bit(word | (more <<% shift), place)
    == (has_bit(word, place) or has_bit(more, place - shift))

  claim has_bit(spill(more, shift), place) == has_bit(more, 64 + place - shift)
}

// Whether `count` words have been written, in shifting `from` into the row at `start`.
spec fn is_shifted_in(words: [u64], before: [u64], from: [u64], start: Int, count: Int) -> Bool {
  require start >= 0

  (first, shift) = (start / 64, start % 64)
  words.size == before.size and every at, word in words {
    word
      == if at == first {
        before[at] | (word_at(from, 0) <<% shift)
      } else if first < at < first + count {
        (word_at(from, at - first) <<% shift) | spill(word_at(from, at - first - 1), shift)
      } else {
        before[at]
      }
  }
}

proof fn shifted_in_bit(words: [u64], before: [u64], from: [u64], start: Int, position: Int) {
  require start >= 0,
    position >= 0,
    start / 64 + from.size < words.size,
    is_shifted_in(words, before, from, start, from.size + 1)
  require position < start or not bit_at(before, position)
  claim bit_at(words, position) == (bit_at(before, position) or bit_at(from, position - start))

  (at, place, shift) = (position / 64 - start / 64, position % 64, start % 64)
  bits_of_shifted(word_at(before, position / 64), word_at(from, 0), shift, place)
  bits_of_shifted(spill(word_at(from, at - 1), shift), word_at(from, at), shift, place)
  bits_of_shifted(0, word_at(from, at - 1), shift, place)
}

proof fn one_tree_is_added(words: [u64], before: [u64], trees: [Quadtree], level: Int, done: Int) {
  (part, first) = (level_of(trees, level, done), nodes_before(trees, level, done))

  require done >= 0, part.is_whole(), has_trees(before, trees, level, done)
  require first / 16 + part.words.size < words.size,
    is_shifted_in(words, before, part.words, 4 * first, part.words.size + 1)

  claim has_trees(words, trees, level, done + 1)

  prove every position in 0..64 * words.size {
    bit_at(words, position)
      == (bit_at(before, position) or bit_at(part.words, position - 4 * first))
  } by {
    shifted_in_bit(words, before, part.words, 4 * first, position)
  }

  prove every tree in 0..done {
    has_level(words, level_of(trees, level, tree), nodes_before(trees, level, tree))
  } by {
    trees_are_in_order(trees, level, tree + 1, done)
  }
}

proof fn spare_words_are_dropped(words: [u64], roomy: [u64], trees: [Quadtree], level: Int) {
  size = nodes_before(trees, level, trees.size).ceil_div(16)

  require has_trees(roomy, trees, level, trees.size), size <= roomy.size, words == roomy[..size]

  claim has_trees(words, trees, level, trees.size)
}
