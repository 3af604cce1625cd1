// Two quicker ways to do Quadtree.of_cells, for cells whose numbers fit in 32 bits.

import cpu/simd
import cpu/simd512
import sorted/numbers
import ./batch { lanes }
import ./quadtree { Level, Quadtree, first_of_each_node }

pub type Height = Int where 1 <= it <= 16

// A batch reads this far past the last cell, so a caller may want to reserve room for it.
pub const spare_cells = lanes + 3

pub fn quadtree_of(height: Height, take cells: List<u32>) -> Quadtree {
  // Where cells are crowded, it's quicker to mark them in a bitmap than to sort them. The bitmap
  // then has at most four words for each of them.
  if cells.is_empty() {
    Quadtree.of_cells(height, [])
  } else if bitmap_words(height) <= 4 * cells.size {
    by_marking(height, cells)
  } else {
    by_sorting(height, cells)
  }
}

fn by_sorting(height: Height, take cells: List<u32>) -> Quadtree {
  require not cells.is_empty()

  numbers.sort_u32s(edit cells)
  var count = cells.size
  cells.grow_by(spare_cells, 0)
  count = keep_distinct(edit cells, count)
  cell_count = count

  var nodes = List.filled(count + lanes, u32(0)), levels = List<Level>()
  for _ in 0..height {
    count = group_by_parent(edit cells, count, edit nodes)
    levels.push(packed(edit nodes, count))
  }

  Quadtree { levels, cell_count, cells: proof_only([]) }
}

// Moves the distinct ones of the first `count` cells to the front, and returns how many there are.
simd fn keep_distinct(edit cells: [u32], count: Size) -> Size {
  simd512.enable()

  last = cells[count - 1]
  cells[count..][..spare_cells].fill(last)
  var kept = 0
  for at in 0..count by lanes {
    (own, next) = (batch.load(cells, at), batch.load(cells, at + 1))
    kept = batch.append(own, batch.select(lane => own[lane] != next[lane]), edit cells, kept)
  }

  cells[kept] = last
  kept + 1
}

// Replaces the first `count` squares, which are sorted and distinct, with their parents. Writes
// each parent's four bits to `nodes`, and returns how many there are.
simd fn group_by_parent(edit squares: [u32], count: Size, edit nodes: [u32]) -> Size {
  simd512.enable()

  // Copies of the last square neither start a node nor add to one.
  last = squares[count - 1]
  squares[count..][..spare_cells].fill(last)
  var node_count = 0, before = [~squares[0]; lanes]
  for at in 0..count by lanes {
    own = batch.load(squares, at)
    var parts = batch.of(lane => u32(1) << Int(own[lane] % 4))
    for ahead in 1..4 {
      other = batch.load(squares, at + ahead)
      for lane in 0..lanes {
        parts[lane] |= if are_siblings(own[lane], other[lane]) {
          u32(1) << Int(other[lane] % 4)
        } else {
          0
        }
      }
    }

    previous = batch.of(lane => if lane == 0 { before[lanes - 1] } else { own[lane - 1] })
    is_first = batch.select(lane => not are_siblings(own[lane], previous[lane]))
    _ = batch.append(parts, is_first, edit nodes, node_count)
    node_count = batch.append(batch.of(lane => own[lane] / 4), is_first, edit squares, node_count)
    before = own
  }

  node_count
}

inline fn are_siblings(square: u32, other: u32) -> Bool { square ^ other < 4 }

// Makes a level of nodes that have a u32 each.
simd fn packed(edit nodes: [u32], node_count: Size) -> Level {
  simd512.enable()

  batch.store([0; lanes], edit nodes, node_count)
  var words = List.filled(node_count.ceil_div(lanes), u64(0))
  for at, edit word in words {
    wide = batch.load(nodes, at * lanes)
    var bytes = [u8(0); lanes]
    for lane in 0..lanes { bytes[lane] = u8(wide[lane] % 16) }
    low_halves: u64 = 0x0f0f_0f0f_0f0f_0f0f
    word = simd.extract_bits(bytes.load_le64(0), low_halves)
      | (simd.extract_bits(bytes.load_le64(8), low_halves) << 32)
  }

  Level { words, node_count }
}

// A bitmap is read four words at a time, which make one word of the next.
fn bitmap_words(height: Height) -> Size { 1 << max(2 * height - 6, 2) }

simd fn by_marking(height: Height, cells: [u32]) -> Quadtree {
  var bitmap = List.filled(bitmap_words(height), u64(0))
  for cell in cells { bitmap[cell / 64] |= u64(1) << Int(cell % 64) }

  var levels = List<Level>()
  var words = List.filled(min(bitmap.size, cells.size.ceil_div(16)) + 1, u64(0))
  for _ in 0..height {
    node_count = squeeze(edit bitmap, edit words)
    levels.push(Level { words: copy words[..node_count.ceil_div(16)], node_count })
  }

  Quadtree {
    levels,
    cell_count: levels[0].words.sum(word => word.count_ones()),
    cells: proof_only([]),
  }
}

// Writes the bitmap's nodes that aren't empty to `words`, and returns how many there are. Replaces
// it with a bitmap of those nodes' squares.
inline fn squeeze(edit bitmap: List<u64>, edit words: [u64]) -> Size {
  var unfinished: u64 = 0, node_count = 0
  for at in 0..bitmap.size / 4 {
    four = bitmap[4 * at..][..4]
    var parents: u64 = 0
    if four[0] | four[1] | four[2] | four[3] != 0 {
      for part in 0..4 {
        pairs = four[part] | (four[part] >> 2)
        occupied = (pairs | (pairs >> 1)) & first_of_each_node
        nodes = simd.extract_bits(four[part], occupied * 15)
        parents |= simd.extract_bits(occupied, first_of_each_node) << (16 * part)

        // A mask stands in for a branch on whether the word is full, which couldn't be predicted.
        used = node_count % 16
        unfinished |= nodes <<% (4 * used)
        words[node_count / 16] = unfinished
        has_room = u64.wrap((used + occupied.count_ones()) / 16 - 1)
        unfinished = (unfinished & has_room) | quadtree.spill(nodes, 4 * used)
        node_count += occupied.count_ones()
      }
    }

    bitmap[at] = parents
  }

  words[node_count / 16] = unfinished
  bitmap.truncate(bitmap.size / 4)
  bitmap.grow_to(4, 0)
  node_count
}
