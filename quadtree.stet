// The plainest k-squared tree, with k = 2 at every level and no index. A build makes this first,
// since it says how many squares of each size are occupied, and any other k follows from it.

part proofs/joining, proofs/quadtree

import cpu/simd
import sorted/numbers
import ./model/bits { bit_at, ones_before, ones_below, word_at }
import ./model/squares as model {
  ancestor, area, is_ascending, is_occupied, lists_squares, node_of, occupied_count,
}

// A level has four bits for each node, in Z order. The last word is padded with zeros.
pub data Level { words: List<u64>, node_count: Size }

// A word has sixteen nodes, and no list has more than 2^48 items.
pub const most_nodes = 16 << 48

pub spec fn Level.is_whole(self) -> Bool {
  @words.size == @node_count.ceil_div(16)
    and every position in 4 * @node_count..64 * @words.size { not bit_at(@words, position) }
}

// Whether this level has a 1 for just the occupied squares of this size, each in its parent's node.
pub spec fn Level.marks(self, cells: [u64], size: Int) -> Bool {
  @is_whole() and @node_count == occupied_count(cells, size + 1) and every square in 0..1 << 64 {
    if is_occupied(cells, size + 1, square / 4) {
      bit_at(@words, 4 * node_of(cells, size + 1, square / 4) + square % 4)
        == is_occupied(cells, size, square)
    }
  }
}

pub const first_of_each_node: u64 = 0x1111_1111_1111_1111

// Level n's nodes are the occupied squares whose side is 2^(n + 1), and its ones are those whose
// side is 2^n.
pub data Quadtree { levels: List<Level>, cell_count: Size, cells: ProofOnly<List<u64>> }

pub spec fn Quadtree.holds_its_cells(self) -> Bool {
  @cell_count == occupied_count(@cells, 0)
    and every size, level in @levels { level.marks(@cells, size) }
}

// The cells are numbered by z_order.cell, and may be repeated and in any order.
pub fn Quadtree.of_cells(height: Size, take cells: List<u64>) -> Quadtree {
  claim result.levels.size == height, result.cells == old cells, result.holds_its_cells()

  spec given = cells
  numbers.sort_u64s(edit cells)
  cells.dedup()
  proof lists_the_cells(cells, given)
  cell_count = cells.size
  var levels = List<Level>()
  levels.reserve_exact(height)
  for size in 0..height {
    // Each pass marks the occupied squares of one size, and leaves a list of their parents.
    invariant lists_squares(cells, given, size), levels.size == size

    spec parts = cells
    levels.push(next_level(edit cells))
    proof groups_mark_the_squares(parts, cells, levels[size], given, size)
  }

  Quadtree { levels, cell_count, cells: proof_only(given) }
}

// Returns the level that marks these squares, which are sorted and distinct. Replaces them with the
// squares that its nodes stand for, which are the ones that the level above has to mark.
fn next_level(edit squares: List<u64>) -> Level {
  proved require is_ascending(squares)
  claim result.groups(old squares, squares)

  var words = List.filled(squares.size.ceil_div(16), u64(0))
  var node = -1, previous = u64.max_value()
  for at in 0..squares.size {
    invariant every later in at..squares.size { squares[later] == (old squares)[later] }
    invariant if at == 0 {
      node == -1 and previous == u64.max_value()
    } else {
      node >= 0 and previous == squares[node] and previous == (old squares)[at - 1] / 4
    }

    invariant are_parents((old squares)[..at], squares[..node + 1])
    invariant has_their_parts(words, (old squares)[..at], squares[..node + 1])

    square = squares[at]
    parent = square / 4
    node += Int(parent != previous)
    words[node / 16] |= u64(1) << (node % 16 * 4 + Int(square % 4))
    squares[node] = parent
    previous = parent
  }

  squares.truncate(node + 1)
  words.truncate(squares.size.ceil_div(16))
  Level { words, node_count: squares.size }
}

// Returns one level of several trees, end to end.
pub simd fn joined(trees: [Quadtree], level: Size) -> Level {
  proved require every tree in trees { level < tree.levels.size and tree.levels[level].is_whole() }
  proved require nodes_before(trees, level, trees.size) <= most_nodes
  claim result.joins(trees, level)

  proof nodes_add_up(trees, level, trees.size)
  total = trees.sum(tree => tree.levels[level].node_count)
  var words = List.filled(total.ceil_div(16) + 1, u64(0)), node_count = 0
  for done, tree in trees {
    invariant node_count == nodes_before(trees, level, done), words.size == total.ceil_div(16) + 1
    invariant has_trees(words, trees, level, done)

    part = tree.levels[level]
    proof trees_are_in_order(trees, level, done + 1, trees.size)
    if part.node_count == 0 { continue }
    (from, shift) = (part.words[..], node_count % 16 * 4)
    spec before = words
    edit to = words[node_count / 16..]
    to[0] |= from[0] <<% shift
    for at in 1..from.size { to[at] = (from[at] <<% shift) | spill(from[at - 1], shift) }

    to[from.size] = spill(from[from.size - 1], shift)
    proof one_tree_is_added(words, before, trees, level, done)
    node_count += part.node_count
  }

  spec roomy = words
  words.truncate(node_count.ceil_div(16))
  proof spare_words_are_dropped(words, roomy, trees, level)
  Level { words, node_count }
}

// Returns the bits that this shift to the left pushes out of a word.
pub inline fn spill(word: u64, shift: Int) -> u64 {
  require 0 <= shift < 64

  word >> 1 >> (63 - shift)
}

// Item n is the number of occupied squares whose side is 2^n, up to the whole matrix.
pub fn Quadtree.square_counts(self) -> List<Size> {
  claim result.size == @levels.size + 1
  claim if @holds_its_cells() {
    every size, count in result { count == occupied_count(@cells, size) }
  }

  List.filled_by(@levels.size + 1, size => if size == 0 {
    @cell_count
  } else {
    @levels[size - 1].node_count
  })
}

// Whether these words are a level that splits squares `count` times over, into ones of this size.
// It has a 1 for just the occupied ones, and the rank of that 1 is the number of their node.
pub spec fn splits(words: [u64], cells: [u64], size: Int, count: Int) -> Bool {
  words.size == (occupied_count(cells, size + count) * area(count)).ceil_div(64)
    and ones_before(words, 64 * words.size) == occupied_count(cells, size)
    and every square in 0..1 << 64 {
      if is_occupied(cells, size + count, ancestor(square, count)) {
        position = position_in(cells, size, count, square)
        bit_at(words, position) == is_occupied(cells, size, square)
          and ones_before(words, position) == node_of(cells, size, square)
      }
    }
}

// Where such a level has the bit for a square.
pub spec fn position_in(cells: [u64], size: Int, count: Int, square: Int) -> Int {
  if count <= 0 { return node_of(cells, size, square) }
  4 * position_in(cells, size + 1, count - 1, square / 4) + square % 4
}

// Makes one level out of this many at the top, and removes them. Its nodes are those of the
// highest, and have 4^count bits each.
pub fn Quadtree.merge_top(edit self, count: Size) -> List<u64> {
  require 1 <= count <= @levels.size
  proved require @holds_its_cells()
  claim @levels.size == old @levels.size - count,
    @cell_count == old @cell_count,
    @cells == old @cells
  claim @holds_its_cells(), splits(result, @cells, @levels.size, count)

  var merged = @levels.remove(@levels.size - 1)
  proof a_level_splits_once(merged, @cells, @levels.size)
  for done in 1..count {
    invariant @holds_its_cells(), merged.is_merged(@cells, @levels.size, done)

    spec (coarse, below) = (merged, @levels[@levels.size - 1])
    merged = refined(merged, @levels.remove(@levels.size - 1))
    proof refining_splits_again(coarse, below, merged, @cells, @levels.size, done)
  }

  merged.words.shrink_to_fit()
  take merged.words
}

// Replaces each bit of `coarse` with four: zeros for a 0, and the next node of `below` for a 1.
simd fn refined(coarse: Level, below: Level) -> Level {
  proved require coarse.words.size == coarse.node_count.ceil_div(16)
  claim result.node_count == 4 * coarse.node_count,
    result.words.size == result.node_count.ceil_div(16)
  claim refines(result.words, coarse.words, below.words, 64 * result.words.size)

  node_count = 4 * coarse.node_count
  var words = List.filled(node_count.ceil_div(16), u64(0)), used = 0
  for at, edit word in words {
    invariant used == ones_before(coarse.words, 16 * at)

    parents = (coarse.words[at / 4] >> (at % 4 * 16)) & 0xffff
    word =
      simd.deposit_bits(below.nodes_from(used), simd.deposit_bits(parents, first_of_each_node) * 15)
    proof refine_one_word(word, coarse.words, below.words, at, parents, below.nodes_from(used))
    used += parents.count_ones()
  }

  Level { words, node_count }
}

// Returns sixteen nodes' bits, with zeros for those past the end.
inline fn Level.nodes_from(self, node: Size) -> u64 {
  claim every place in 0..64 { has_bit(result, place) == bit_at(@words, 4 * node + place) }

  (low, high) = (@words.get(node / 16) else 0, @words.get(node / 16 + 1) else 0)
  shift = node % 16 * 4
  (low >> shift) | (high <<% 1 <<% (63 - shift))
}
