// Picks the branching factor of each level, to suit the wiring.
//
// A 2 by 2 grid wastes the fewest bits where few of its parts are occupied. Where most are, a
// larger grid is both smaller and faster, because it saves the levels in between.

import ./rank
import ./top { Side }

// The matrix is padded to 2^height rows and as many columns.
pub type Height = Int where min_height <= it <= 32

// This is room for the top and one level of leaves.
pub const min_height = top.tile_split + 1

// A level halves the side of its squares this many times, so k is 2, 4 or 8. A node then has 4, 16
// or 64 bits, and never straddles two words.
pub type Split = Int where 1 <= it <= max_split

const max_split = 3

// The splits of the levels below the top, from the leaves up. The top has a bit for every square
// that they leave.
pub type Plan = List<Split>

// Wiring that can fit in this many bits for each connection always does.
const few_bits = 5

// Returns the fastest plan that's nearly as small as any, given Quadtree.square_counts. It may take
// a quarter more bits than the smallest, or up to `few_bits` for each cell if that one is within
// it.
pub fn choose_plan(side: Side, square_counts: [Size]) -> Plan {
  require min_height < square_counts.size <= 33

  // The levels lead from the top to single cells, and the top is at least one 8 by 8 tile.
  claim 1 <= result.sum() <= square_counts.size - 1 - top.tile_split
  claim is_one_tile_or_fits_limit(side, square_counts, result.sum())

  smallest = cheapest(side, square_counts, 0.0)
  few = F64(few_bits * square_counts[0])
  budget = if smallest.cost.bits <= few { few } else { 1.25 * smallest.cost.bits }

  // The price starts high, with time counting four times as much as size, and falls until a plan
  // fits.
  var price = 4.0 * smallest.cost.bits / smallest.cost.cycles
  for _ in 0..8 {
    quick = cheapest(side, square_counts, price)
    if quick.cost.bits <= budget { return quick.plan() }
    price /= 2.0
  }

  smallest.plan()
}

// Whether a plan may end in a top with squares of this size. A single tile needs no test, since it
// always fits the limit, as plan_fits_the_top proves.
pub spec fn is_one_tile_or_fits_limit(side: Side, square_counts: [Size], size: Int) -> Bool {
  1 <= size <= min(square_counts.size - 1, 32) - top.tile_split
    and (size + top.tile_split == square_counts.size - 1
      or top.fits_limit(side, size, square_counts[size]))
}

// The bits that some levels take, with their indexes, and the processor's cycles that they add to
// an average question.
data Cost { bits: F64 = 0.0, cycles: F64 = 0.0 }

fn Cost.plus(self, other: Cost) -> Cost {
  Cost { bits: @bits + other.bits, cycles: @cycles + other.cycles }
}

fn Cost.at(self, price: F64) -> F64 { @bits + price * @cycles }

// Item n of `first_splits` starts the best way to split a square whose side is 2^n down to cells.
data Choice { top_size: Size, first_splits: [Split; 33], cost: Cost }

// Whether no split goes past single cells.
spec fn stop_at_cells(first_splits: [Split; 33]) -> Bool {
  every size in 1..33 { first_splits[size] <= size }
}

fn Choice.plan(self) -> Plan {
  proved require @top_size <= 32, stop_at_cells(@first_splits)
  claim result.sum() == @top_size

  var splits = List<Split>(), size: Size = @top_size
  while size > 0 {
    splits.insert(0, @first_splits[size])
    size -= @first_splits[size]
  }

  splits
}

// Finds the plan that costs least, if a cycle is worth `price` bits.
fn cheapest(side: Side, square_counts: [Size], price: F64) -> Choice {
  require min_height < square_counts.size <= 33
  claim is_one_tile_or_fits_limit(side, square_counts, result.top_size),
    stop_at_cells(result.first_splits)

  var below = [Cost {}; 33]
  var best = Choice { top_size: 0, first_splits: [Split(1); 33], cost: Cost {} }
  for size in 1..square_counts.size - top.tile_split {
    invariant best.top_size == 0 and size < square_counts.size - top.tile_split
      or is_one_tile_or_fits_limit(side, square_counts, best.top_size)
    invariant stop_at_cells(best.first_splits)

    for split in 1..=min(size, max_split) {
      level = level_cost(side, size, split, square_counts[size], square_counts[size - split])
      cost = below[size - split].plus(level)
      if split == 1 or cost.at(price) <= below[size].at(price) {
        below[size] = cost
        best.first_splits[size] = split
      }
    }

    tile_size = size + top.tile_split
    is_one_tile = tile_size == square_counts.size - 1
    if not (is_one_tile or top.fits_limit(side, size, square_counts[size])) { continue }
    tiles = top.tile_count(side, size)
    cost = below[size].plus(level_cost(side, tile_size, top.tile_split, tiles, square_counts[size]))
    if best.top_size == 0 or cost.at(price) < best.cost.at(price) {
      (best.top_size, best.cost) = (size, cost)
    }
  }

  best
}

// These were measured. Each level has to wait for the one above, and then takes a time for each
// node that a line crosses, which depends on its split.
const cycles_for_level = 200.0
const cycles_for_node: [F64; max_split] = [4.0, 5.5, 9.0]

// The cost of a level whose nodes have a side of 2^size. Its bits are exactly those that it would
// take, since a tree is held to `few_bits` to the byte.
fn level_cost(side: Side, size: Int, split: Split, node_count: Size, ones: Size) -> Cost {
  proved require 0 <= size <= 32

  words = node_count.ceil_div(64 >> (2 * split))

  // The last level has no counting index.
  index_bytes = if size == split { 0 } else { rank.index_bytes(words, ones >= rank.span_bits) }
  bits = F64(64 * words + 8 * index_bytes)
  crossed = F64(node_count) / F64(side.ceil_div(1 << size))
  Cost { bits, cycles: cycles_for_level + crossed * cycles_for_node[split - 1] }
}
