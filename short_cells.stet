// Two quicker ways to do Quadtree.of_cells, for cells whose numbers fit in 32 bits.

part proofs/by_marking, proofs/by_sorting

import cpu/simd
import cpu/simd512
import sorted/numbers
import ./batch { Batch, lanes, picked }
import ./model/bits { bit_at, ones_before, ones_below }
import ./model/squares as model {
  area, is_ascending, is_occupied, lists_squares, node_of, occupied_count,
}
import ./quadtree { Level, Quadtree, first_of_each_node }

// A matrix of up to 2^16 rows has such cells.
pub type ShortHeight = Int where 1 <= it <= 16

// A batch reads this far past the last cell, so a caller may want to reserve room for it.
pub const spare_cells = lanes + 3

pub fn quadtree_of(height: ShortHeight, take cells: List<u32>) -> Quadtree {
  proved require every cell in cells { cell < area(height) }
  claim result.levels.size == height, result.cells == old cells, result.holds_its_cells()

  // Where cells are crowded, it's quicker to mark them in a bitmap than to sort them. The two break
  // even at about a word for each cell, which also keeps the bitmap's memory close to the list's.
  if cells.is_empty() {
    Quadtree.of_cells(height, [])
  } else if bitmap_words(height) <= cells.size {
    by_marking(height, cells)
  } else {
    by_sorting(height, cells)
  }
}

fn by_sorting(height: ShortHeight, take cells: List<u32>) -> Quadtree {
  require not cells.is_empty()
  claim result.levels.size == height, result.cells == old cells, result.holds_its_cells()

  spec given = cells
  numbers.sort_u32s(edit cells)
  var count = cells.size
  spec sorted = cells
  cells.grow_by(spare_cells, 0)
  prove cells[..count] == sorted
  count = keep_distinct(edit cells, count)
  proof quadtree.lists_the_cells(cells[..count], given)
  cell_count = count

  var nodes = List.filled(count + lanes, u32(0)), levels = List<Level>()
  for size in 0..height {
    invariant lists_squares(cells[..count], given, size), levels.size == size

    spec parts = cells[..count]
    count = group_by_parent(edit cells, count, edit nodes)
    levels.push(packed(edit nodes, count))
    proof quadtree.groups_mark_the_squares(parts, cells[..count], levels[size], given, size)
  }

  Quadtree { levels, cell_count, cells: proof_only(given) }
}

// Moves the distinct ones of the first `count` cells to the front, and returns how many there are.
simd fn keep_distinct(edit cells: [u32], count: Size) -> Size {
  proved require 0 < count, count + spare_cells <= cells.size, is_sorted(cells[..count])
  claim 0 < result <= count, is_distinct_of(cells[..result], (old cells)[..count])

  simd512.enable()

  spec sorted = cells[..count]
  last = cells[count - 1]
  cells[count..][..spare_cells].fill(last)
  var kept = 0
  spec var done = 0
  for at in 0..count by lanes {
    invariant done == at, 0 <= kept <= at, cells[..kept] == run_ends(sorted, at)
    invariant every later in at..count + spare_cells { cells[later] == padded(sorted, later) }

    (own, next) = (batch.load(cells, at), batch.load(cells, at + 1))
    is_last = batch.select(lane => own[lane] != next[lane])
    proof run_ends_by_batch(sorted, at, own, is_last, lanes)
    kept = batch.append(own, is_last, edit cells, kept)
    spec done += lanes
    prove cells[..kept] == run_ends(sorted, done)
  }

  proof run_ends_are_distinct(sorted, done)
  cells[kept] = last
  kept + 1
}

// Replaces the first `count` squares, which are sorted and distinct, with their parents. Writes
// each parent's four bits to `nodes`, and returns how many there are.
simd fn group_by_parent(edit squares: [u32], count: Size, edit nodes: [u32]) -> Size {
  proved require 0 < count,
    count + spare_cells <= squares.size,
    count + lanes <= nodes.size,
    is_ascending(squares[..count])
  claim 0 < result <= count, are_nodes(nodes[..result], (old squares)[..count], squares[..result])

  simd512.enable()

  // Copies of the last square neither start a node nor add to one.
  spec given = squares[..count]
  last = squares[count - 1]
  squares[count..][..spare_cells].fill(last)
  var node_count = 0, before = [~squares[0]; lanes]
  spec var done = 0
  for at in 0..count by lanes {
    invariant done == at,
      0 <= node_count <= at,
      squares[..node_count] == parents_of(given, at),
      nodes[..node_count] == nodes_of(given, at)
    invariant every later in at..count + spare_cells { squares[later] == padded(given, later) }
    invariant before[lanes - 1] == if at == 0 { ~given[0] } else { padded(given, at - 1) }

    own = batch.load(squares, at)
    var parts = batch.of(lane => u32(1) << Int(own[lane] % 4))
    for ahead in 1..4 {
      invariant every lane in 0..lanes { parts[lane] == siblings_from(given, at + lane, ahead) }

      other = batch.load(squares, at + ahead)
      for lane in 0..lanes {
        invariant every each in 0..lanes {
          parts[each] == siblings_from(given, at + each, ahead + Int(each < lane))
        }

        parts[lane] |= if are_siblings(own[lane], other[lane]) {
          u32(1) << Int(other[lane] % 4)
        } else {
          0
        }
      }
    }

    previous = batch.of(lane => if lane == 0 { before[lanes - 1] } else { own[lane - 1] })
    is_first = batch.select(lane => not are_siblings(own[lane], previous[lane]))
    parents = batch.of(lane => own[lane] / 4)
    proof groups_by_batch(given, at, parents, parts, is_first, lanes)
    _ = batch.append(parts, is_first, edit nodes, node_count)
    node_count = batch.append(parents, is_first, edit squares, node_count)
    spec done += lanes
    prove squares[..node_count] == parents_of(given, done),
      nodes[..node_count] == nodes_of(given, done)
    before = own
  }

  proof groups_are_nodes(given, done)
  node_count
}

inline fn are_siblings(square: u32, other: u32) -> Bool {
  claim result == (square / 4 == other / 4) by bits

  square ^ other < 4
}

// Makes a level of nodes that have a u32 each.
simd fn packed(edit nodes: [u32], node_count: Size) -> Level {
  proved require node_count + lanes <= nodes.size
  claim result.node_count == node_count, packs(result, (old nodes)[..node_count])

  simd512.enable()

  batch.store([0; lanes], edit nodes, node_count)
  var words = List.filled(node_count.ceil_div(lanes), u64(0))
  for at, edit word in words {
    wide = batch.load(nodes, at * lanes)
    var bytes = [u8(0); lanes]
    for lane in 0..lanes { bytes[lane] = u8(wide[lane] % 16) }
    low_halves: u64 = 0x0f0f_0f0f_0f0f_0f0f
    word = simd.extract_bits(bytes.load_le64(0), low_halves)
      | (simd.extract_bits(bytes.load_le64(8), low_halves) << 32)
    proof halves_are_packed(bytes, word)
    prove every place in 0..64 {
      has_bit(word, place) == has_bit(nodes[at * lanes + place / 4], place % 4)
    } by {
      low_half(wide[place / 4], place % 4)
    }
  }

  Level { words, node_count }
}

// A bitmap is read four words at a time, which make one word of the next.
fn bitmap_words(height: ShortHeight) -> Size {
  claim area(height) <= 64 * result

  1 << max(2 * height - 6, 2)
}

simd fn by_marking(height: ShortHeight, cells: [u32]) -> Quadtree {
  proved require every cell in cells { cell < area(height) }
  claim result.levels.size == height, result.cells == cells, result.holds_its_cells()

  var bitmap = List.filled(bitmap_words(height), u64(0))
  for at, cell in cells {
    invariant every position in 0..64 * bitmap.size {
      bit_at(bitmap, position) == any marked in cells[..at] { marked == position }
    }

    spec before = bitmap
    bitmap[cell / 64] |= u64(1) << Int(cell % 64)
    proof quadtree.one_bit_is_set(before, bitmap, cell)
  }

  proof bitmap_has_the_cells(bitmap, cells)
  proof model.area_is_power(max(height - 3, 1))
  var levels = List<Level>()
  var words = List.filled(min(bitmap.size, cells.size.ceil_div(16)) + 1, u64(0))
  for size in 0..height {
    invariant bitmap.size == area(max(height - 3 - size, 1)),
      is_bitmap(bitmap, cells, size),
      levels.size == size
    invariant bitmap.size <= bitmap_words(height)
    invariant every below, level in levels { level.marks(cells, below) }

    spec before = bitmap
    proof few_nodes_are_used(bitmap, cells, size)
    node_count = squeeze(edit bitmap, edit words)
    levels.push(Level { words: copy words[..node_count.ceil_div(16)], node_count })
    proof squeezing_marks_the_squares(
      before,
      bitmap,
      words[..node_count / 16 + 1],
      levels[size],
      cells,
      size,
    )
  }

  proof quadtree.ones_count_the_squares(levels[0], cells, 0)
  proof bits.ones_in_words(levels[0].words, levels[0].words.size)
  Quadtree {
    levels,
    cell_count: levels[0].words.sum(word => word.count_ones()),
    cells: proof_only(cells),
  }
}

// Writes the bitmap's nodes that aren't empty to `words`, and returns how many there are. Replaces
// it with a bitmap of those nodes' squares.
inline fn squeeze(edit bitmap: List<u64>, edit words: [u64]) -> Size {
  proved require bitmap.size % 4 == 0, used_before(bitmap, 16 * bitmap.size) / 16 < words.size
  claim bitmap.size == max(old bitmap.size / 4, 4), is_bitmap_of_nodes(bitmap, old bitmap)
  claim result == used_before(old bitmap, 16 * old bitmap.size), result / 16 < words.size
  claim has_used_nodes(words[..result / 16 + 1], old bitmap, 16 * old bitmap.size)

  var unfinished: u64 = 0, node_count = 0
  for at in 0..bitmap.size / 4 {
    invariant every done in 0..at { has_used_bits(bitmap[done], old bitmap, 64 * done, 64) }

    // Every used node so far has been counted, and there's room for the next.
    invariant node_count == used_before(old bitmap, 64 * at), node_count / 16 < words.size

    // The used nodes so far are in the finished words, followed by `unfinished`.
    invariant has_used_nodes(words[..node_count / 16] + [unfinished], old bitmap, 64 * at)

    four = bitmap[4 * at..][..4]
    var parents: u64 = 0
    if four[0] | four[1] | four[2] | four[3] != 0 {
      for part in 0..4 {
        invariant node_count == used_before(old bitmap, 64 * at + 16 * part),
          node_count / 16 < words.size
        invariant has_used_nodes(
          words[..node_count / 16] + [unfinished],
          old bitmap,
          64 * at + 16 * part,
        )

        spec (written, first) = (words[..node_count / 16], unfinished)
        pairs = four[part] | (four[part] >> 2)
        occupied = (pairs | (pairs >> 1)) & first_of_each_node
        nodes = simd.extract_bits(four[part], occupied * 15)
        proof one_word_is_squeezed(old bitmap, 4 * at + part, occupied, nodes)
        proof more_used_bits(
          parents,
          old bitmap,
          at,
          part,
          simd.extract_bits(occupied, first_of_each_node),
        )
        parents |= simd.extract_bits(occupied, first_of_each_node) << (16 * part)

        // A mask stands in for a branch on whether the word is full, which couldn't be predicted.
        used = node_count % 16
        unfinished |= nodes <<% (4 * used)
        words[node_count / 16] = unfinished
        has_room = u64.wrap((used + occupied.count_ones()) / 16 - 1)
        unfinished = (unfinished & has_room) | quadtree.spill(nodes, 4 * used)
        node_count += occupied.count_ones()
        proof used_nodes_only_grow(old bitmap, 64 * at + 16 * part + 16, 16 * bitmap.size)
        proof nodes_are_added(
          written,
          first,
          words[..node_count / 16] + [unfinished],
          old bitmap,
          4 * at + part,
          nodes,
          occupied.count_ones(),
        )
      }
    }

    proof if four[0] | four[1] | four[2] | four[3] == 0 {
      empty_words_add_nothing(words[..node_count / 16] + [unfinished], old bitmap, at)
    }

    bitmap[at] = parents
  }

  words[node_count / 16] = unfinished
  bitmap.truncate(bitmap.size / 4)
  bitmap.grow_to(4, 0)
  node_count
}
