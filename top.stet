// The top of the tree, which splits the whole matrix into one large grid, with a bit for every
// square. It stands in for the levels in which most squares would be occupied anyway.
//
// Each word is a tile of 8 by 8 squares, and a patch is 8 by 8 tiles. The ones are counted in Z
// order, like every other level's. But the patches are stored row after row, so that the padding
// past the last neuron takes next to no room.

part proofs/crossing, proofs/top

import masks
import cpu/simd
import cpu/simd512
import ./batch { lanes }
import ./model/bits { bit_at, ones_before, ones_below }
import ./model/lines { are_visited, is_crossed, is_start, square_on }
import ./model/squares as model {
  is_ascending, ancestor, are_inside, area, is_occupied, node_of, occupied_count,
}
import ./quadtree { Quadtree, position_in, splits }
import ./rank { RankedBits }
import ./visits { Line, Visits }
import ./z_order

// How many of the matrix's rows and columns are in use.
pub type Side = Int where 1 <= it <= 1 << 32

// Each of the top's squares has a side of 2^shift. They're never single cells, and a tile of them
// fits in the matrix.
pub type TopShift = Int where 1 <= it <= 32 - tile_split

pub const tile_split = 3
const patch_split = 2 * tile_split
const patch_tiles = rank.piece_words
const patch_bits = 64 * patch_tiles
const max_patches_across = 512

pub type Top {
  pub readonly shift: TopShift,
  pub readonly bits: RankedBits,
  patches_across: u32 where it <= max_patches_across,

  // This is 8, unless there's only part of one patch.
  tiles_across_patch: Int where 1 <= it <= 8,
}
  // A batch ranks the top's bits without looking for spans.
  claim not @bits.has_spans()
  claim @patches_across >= 1, @tiles_across_patch == 8 or @patches_across == 1
  claim @reach() << @shift <= 1 << 32
  claim has_places(@bits, @patches_across, 8 * @tiles_across_patch * @patches_across)

// How many squares across have a bit.
pub spec fn Top.reach(self) -> Int { 8 * @tiles_across_patch * @patches_across }

// Whether each of those has a bit, with a rank that a batch can hold.
spec fn has_places(ranked: RankedBits, patches_across: Int, reach: Int) -> Bool {
  opaque

  every row: u32 {
    every column: u32 {
      if row < reach and column < reach { is_place(ranked, place_of(patches_across, row, column)) }
    }
  }
}

pub spec fn is_place(ranked: RankedBits, position: Int) -> Bool {
  0 <= position < 64 * ranked.words.size and 0 <= ranked.rank_at(position) < rank.span_bits
}

// Whether the top has a 1 for just the occupied squares, whose rank is the number of their node.
pub spec fn Top.holds(self, cells: [u64]) -> Bool {
  opaque

  has_squares(@bits, @patches_across, @reach(), cells, @shift)
}

spec fn has_squares(
  ranked: RankedBits,
  patches_across: Int,
  reach: Int,
  cells: [u64],
  size: Int,
) -> Bool {
  every row: u32 {
    every column: u32 {
      if row < reach and column < reach {
        has_square(
          ranked,
          place_of(patches_across, row, column),
          cells,
          size,
          z_order.cell(row, column),
        )
      }
    }
  }
}

pub spec fn Top.place(self, row: u32, column: u32) -> Int { place_of(@patches_across, row, column) }

// Where the bit is for the square in this row and column of the grid.
pub spec fn place_of(patches_across: Int, row: u32, column: u32) -> Int {
  opaque

  (row / 64 * patches_across + column / 64) * patch_bits + z_order.cell(row % 64, column % 64)
}

pub spec fn has_square(
  ranked: RankedBits,
  position: Int,
  cells: [u64],
  size: Int,
  square: Int,
) -> Bool {
  is_place(ranked, position)
    and bit_at(ranked.words, position) == is_occupied(cells, size, square)
    and if is_occupied(cells, size, square) {
      ranked.rank_at(position) == node_of(cells, size, square)
    }
}

// Whether a top with squares of this size is within its limit. Its positions have to fit a batch,
// and its index can only be rearranged if it has no spans.
pub fn fits_limit(side: Side, shift: TopShift, occupied: Size) -> Bool {
  claim result == spec_fits_limit(side, shift, occupied)

  tiles_across(side, shift) <= 8 * max_patches_across and occupied < rank.span_bits
}

// A `proved require` has to call this version, for importers (AGENTS.md).
pub spec fn spec_fits_limit(side: Side, shift: TopShift, occupied: Int) -> Bool {
  side <= (64 * max_patches_across) << shift and occupied < rank.span_bits
}

// How many tiles are stored. A lone patch needn't be whole, since Z order fills a corner first.
pub fn tile_count(side: Side, shift: TopShift) -> Int {
  across = tiles_across(side, shift)
  if across < 8 { 1 << (2 * (across - 1).bit_width()) } else { across.round_up(8).pow(2) }
}

fn tiles_across(side: Side, shift: TopShift) -> Int { side.ceil_div(1 << (shift + tile_split)) }

// Makes the top out of the plain tree's levels that are above its squares, and removes those.
pub fn Top.new(side: Side, shift: TopShift, edit plain: Quadtree) -> Top {
  require shift + tile_split <= plain.levels.size <= 32
  proved require plain.holds_its_cells(),
    are_inside(plain.cells, side),
    side <= 1 << plain.levels.size
  proved require spec_fits_limit(side, shift, occupied_count(plain.cells, shift))
  claim result.shift == shift, side <= result.reach() << shift, result.holds(plain.cells)
  claim plain.levels.size == shift, plain.holds_its_cells()
  claim plain.cells == old plain.cells, plain.cell_count == old plain.cell_count

  across = tiles_across(side, shift)
  patches_across = u32(across.ceil_div(8))
  levels = plain.levels.size - shift
  proof {
    tiles_cover_the_side(side, shift, levels)
    model.nothing_is_occupied(plain.cells, 0)
  }

  ranked = if levels > patch_split and plain.cell_count > 0 {
    occupied = RankedBits.new(plain.merge_top(levels - patch_split))
    tiles = plain.merge_top(patch_split)
    spec merged = tiles
    proof patches_are_ranked(occupied, merged, plain.cells, side, shift, levels, patches_across)
    rows = in_rows(patches_across, occupied, tiles)
    proof squares_in_rows(rows, occupied, merged, plain.cells, side, shift, levels, patches_across)
    rows
  } else {
    // An empty matrix has no root to merge into, but its top still has every tile.
    var tiles = plain.merge_top(levels)
    spec merged = tiles
    tiles.grow_to(tile_count(side, shift), 0)
    whole = RankedBits.new(tiles)
    proof squares_in_z_order(whole, merged, plain.cells, side, shift, levels)
    whole
  }

  Top { shift, bits: ranked, patches_across, tiles_across_patch: min(across, 8) }
}

// Lays out every patch, given a bit for each in Z order and the tiles of those that are occupied.
fn in_rows(patches_across: u32, occupied: RankedBits, take tiles: List<u64>) -> RankedBits {
  proved require patches_across <= max_patches_across,
    can_be_in_rows(patches_across, occupied, tiles)
  claim not result.has_spans(), is_in_rows(result, patches_across, occupied, old tiles)

  empty_patch = tiles.size / patch_tiles
  tiles.reserve_exact(patch_tiles)
  tiles.grow_by(patch_tiles, 0)
  var patches = List<Size>()
  for row in 0..patches_across {
    invariant patches.size == row * patches_across,
      lists_patches(patches, patches_across, occupied, empty_patch)

    for column in 0..patches_across {
      invariant patches.size == row * patches_across + column,
        lists_patches(patches, patches_across, occupied, empty_patch)

      patch = z_order.cell(row, column)
      proof row_and_column(patches_across, row, column)
      proof model.cell_is_inside(row, column, patches_across)
      patches.push(
        if rank.is_set(occupied.words, patch) { Int(occupied.rank(patch)) } else { empty_patch }
      )
    }
  }

  in_z_order = RankedBits.new(tiles)
  rows = in_z_order.rearranged(patches)
  proof patches_are_in_rows(rows, in_z_order, patches, patches_across, occupied, old tiles)
  rows
}

pub fn Top.squares_across(self) -> Size { 64 * Int(@patches_across) }

// Where the bit for a cell's square is. The cell is z_order.cell(row, column).
pub inline fn Top.position_of(self, row: u32, column: u32, cell: u64) -> u64 {
  claim if cell == z_order.cell(row, column) { result == @place(row >> @shift, column >> @shift) }

  proof place_of_cell(@patches_across, row, column, @shift)
  patch =
    (u64(row) >> (@shift + patch_split)) * @patches_across + (u64(column) >> (@shift + patch_split))
  patch * patch_bits + (cell >> (2 * @shift)) % patch_bits
}

// The same for the cell that's this far along a line.
pub inline fn Top.position_on(self, line: Line, along: u32) -> u64 {
  claim result == @place_on(line, along >> @shift)

  (row, column) = line.crossing(along)
  @position_of(row, column, z_order.cell(row, column))
}

// Sets `found` to the nodes for the occupied squares on a line, or returns false if it has too
// little room. Most squares are empty, so the occupied ones are listed first, and only they are
// ranked.
pub simd fn Top.cross(self, line: Line, edit found: Visits) -> Bool {
  proved require line.number >> @shift < @reach(), found.half() >= 2 * lanes
  claim found.half() == (old found).half()
  claim if result {
    found.is_ready() and @crosses(line, @reach(), found.nodes(), found.starts())
  } else {
    found.half() < @squares_across() + 2 * lanes
  }

  simd512.enable()
  simd.enable_gathers()

  track = @track_of(line)
  edit slots = found.slots[..]
  half = slots.size / 2
  count = @list_occupied(track, edit slots[..half - lanes]) else return false
  spec ones = @ones_on(line, @reach())
  prove count == ones.size, every at, along in ones { slots[at] == along }
  batch.store([0; lanes], edit slots, count)
  for at in 0..count by lanes {
    invariant every later in at..count + lanes { slots[later] == (ones.get(later) else 0) }
    invariant every done in 0..min(at, count) {
      slots[done] == @bits.rank_at(@place_on(line, ones[done]))
        and slots[half + done] == ones[done] << @shift
    }

    along = batch.load(slots, at)
    prove every lane in 0..lanes {
      along[lane] < @reach()
        and along[lane] < 64 * max_patches_across
        and along[lane] << @shift < 1 << 32
        and track.at(along[lane]) == @place_on(line, along[lane])
        and is_place(@bits, track.at(along[lane]))
    } by {
      square_on_the_track(self, track, along[lane])
    }

    var positions = [u32(0); lanes], starts = [u32(0); lanes]
    for lane in 0..lanes { positions[lane] = track.position(along[lane]) }
    words = batch.gather(@bits.words, batch.of(lane => positions[lane] / 64))
    blocks = batch.of(lane => positions[lane] / rank.block_bits)
    ranks = @bits.ranks(blocks, positions, words, with_spans: false)
    prove every lane in 0..lanes { ranks[lane] == @bits.rank_at(@place_on(line, along[lane])) }
    batch.store(batch.of(lane => ranks[lane]), edit slots, at)
    for lane in 0..lanes { starts[lane] = along[lane] << @shift }
    batch.store(starts, edit slots, half + at)
  }

  batch.store([0; lanes], edit slots, count)
  found.count = count
  true
}

// Where a line's squares are: the position of the first, how far it is from one of its patches to
// the next, and which of Z order's two sets of bits counts along it.
//
// The `ProofOnly` fields let its rules be claims of the type, for importers (AGENTS.md).
type Track {
  first: u32 where it < 1 << 31,
  stride: u32 where it <= max_patches_across * patch_bits,
  along_shift: Int where 0 <= it <= 1,
  line: ProofOnly<Line>,
  shift: ProofOnly<TopShift>,
  patches_across: ProofOnly<u32>,
}
  claim @is_aligned(), @follows_its_line()

inline fn Top.track_of(self, line: Line) -> Track {
  proved require line.number >> @shift < @reach()
  claim result.line == line, result.runs_over(self)

  own = line.number >> @shift
  (patch, in_patch) = (own / 64, z_order.spread_6(own))
  patch_row = @patches_across * patch_bits
  match line.axis {
    :row => Track {
      first: patch * patch_row + 2 * in_patch,
      stride: patch_bits,
      along_shift: 0,
      line: proof_only(line),
      shift: proof_only(@shift),
      patches_across: proof_only(@patches_across),
    }
    :column => Track {
      first: patch * patch_bits + in_patch,
      stride: patch_row,
      along_shift: 1,
      line: proof_only(line),
      shift: proof_only(@shift),
      patches_across: proof_only(@patches_across),
    }
  }
}

inline fn Track.position(self, along: u32) -> u32 {
  require along < 64 * max_patches_across
  claim if @is_aligned() { result == @at(along) }

  (@first + along / 64 * @stride) | (z_order.spread_6(along) << @along_shift)
}

// Writes how many squares along the line each occupied one is, and returns how many there are, or
// none if they leave no room for another batch.
inline fn Top.list_occupied(self, track: Track, edit occupied: [u32]) -> Size? {
  proved require track.runs_over(self), occupied.size >= lanes
  claim if result is some(count) {
    count <= occupied.size - lanes and occupied[..count] == @ones_on(track.line, @reach())
  } else {
    occupied.size < @squares_across() + lanes
  }

  var tiles = [u32(0); 8]
  for at in 0..8 {
    invariant every done in 0..at { tiles[done] == track.tile(@tiles_across_patch, done) }

    tile = (track.first / 64) | (z_order.spread_3(u32(at)) << track.along_shift)
    tiles[at] = if u32(at) < u32(@tiles_across_patch) { tile } else { 0 }
  }

  in_matrix = u64.max_value() >> (64 - 8 * @tiles_across_patch)
  step = track.stride / 64
  var squares = [u8(0); 64], picked = [u8(0); 64 + lanes], count = 0
  for at in 0..64 { squares[at] = u8(at) }
  for patch in 0..@patches_across {
    invariant 0 <= count <= occupied.size - lanes,
      occupied[..count] == @ones_on(track.line, min(64 * patch, @reach()))

    if @bits.words.size > rank.cached_words {
      ahead = Int(patch + lookahead) * Int(step)
      @bits.prefetch(ahead + tiles[0])
      for at in 2..8 by 2 { @bits.words.prefetch(ahead + tiles[at]) }
    }

    prove every at in 0..8 { tiles[at] + patch * step < @bits.words.size } by {
      tile_is_stored(self, track, patch, at)
    }

    var words = [u64(0); 8]
    for at in 0..8 { words[at] = @bits.words[tiles[at] + patch * step] }
    for at in 0..8 { words[at] >>= Int(track.first % 64) }
    mask = if track.along_shift == 0 { first_line(words, 0) } else { first_line(words, 1) }
    prove every square in 0..64 {
      has_bit(mask & in_matrix, square)
        == (64 * patch + square < @reach()
          and bit_at(@bits.words, @place_on(track.line, 64 * patch + square)))
    } by {
      square_of_a_patch(self, track, patch, square, words[square / 8], mask)
    }

    in_patch = batch.pick_bytes(squares, mask & in_matrix, edit picked)
    proof ones_of_a_patch(self, track.line, patch, mask & in_matrix, squares, 64)
    spec ones = @ones_on(track.line, min(64 * patch + 64, @reach()))
    if count + in_patch > occupied.size - lanes { return none }

    // One batch is nearly always enough, and writing it regardless saves a branch.
    batch.store(batch.of(lane => patch * 64 + picked[lane]), edit occupied, count)
    for at in lanes..in_patch by lanes {
      invariant every done in 0..count + min(at, in_patch) { occupied[done] == ones[done] }

      batch.store(batch.of(lane => patch * 64 + picked[at + lane]), edit occupied, count + at)
    }

    count += in_patch
  }

  count
}

// How many patches ahead a large top is fetched from memory.
const lookahead = 6

// Returns the first row of eight tiles, or with a shift of 1 their first column, as a bit a square.
inline fn first_line(tiles: [u64; 8], along_shift: Int) -> u64 {
  proved require 0 <= along_shift <= 1
  claim every square in 0..64 {
    has_bit(result, square) == has_bit(tiles[square / 8], bit_in_tile(square % 8, along_shift))
  }

  var bytes = [u8(0); 64]
  for at in 0..64 { bytes[at] = u8.wrap(tiles[at / 8] >> (8 * (at % 8))) }
  masks.bitmask_x64(square => {
    bit = Int(z_order.spread_3(u32(square % 8))) << along_shift
    bytes[square / 8 * 8 + bit / 8] & (u8(1) << (bit % 8)) != 0
  })
}
