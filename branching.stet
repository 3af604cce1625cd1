// Picks the branching factor of each level, to suit the wiring.
//
// A 2 by 2 grid wastes the fewest bits where few of its parts are occupied. Where most are, a
// larger grid is both smaller and faster, because it saves the levels in between.

// The matrix has 2^height rows and as many columns.
pub type Height = Int where 1 <= it <= 32

// A level halves the side of its squares this many times, so k is 2, 4 or 8. A node then has 4, 16
// or 64 bits, and never straddles two words.
pub type Split = Int where 1 <= it <= max_split

const max_split = 3

// Item n of the result is the number of occupied squares whose side is 2^n, up to the whole matrix.
// The cells are sorted and distinct.
pub fn count_squares(height: Height, cells: [u64]) -> List<Size> {
  claim result.size == height + 1

  // A cell starts a new square at each size that's too small to hold the previous cell too.
  var by_shared_size = [Size(0); 33]
  for at in 1..cells.size {
    by_shared_size[(cells[at] ^ cells[at - 1]).bit_width().ceil_div(2)] += 1
  }

  var counts = List.filled(height + 1, Size(min(cells.size, 1)))
  for size in reverse 0..height { counts[size] = counts[size + 1] + by_shared_size[size + 1] }
  counts
}

// Returns the splits that take the fewest bits, from the leaves up, given count_squares's result. A
// tie goes to the larger grid.
pub fn smallest_plan(square_counts: [Size]) -> List<Split> {
  require square_counts.size >= 1

  // The levels lead from the whole matrix to single cells, with no size of square left over.
  claim result.sum() == square_counts.size - 1

  // Item n is the best way to split the squares whose side is 2^n all the way down to cells.
  var best: List<Plan> = [Plan { splits: [], cost: 0 }]
  for size in 1..square_counts.size {
    invariant best.size == size and every n, plan in best { plan.splits.sum() == n }

    var choice = extended(best, 1, square_counts[size])
    for split in 2..=min(size, max_split) {
      other = extended(best, split, square_counts[size])
      if other.cost <= choice.cost { choice = other }
    }

    best.push(choice)
  }

  best[best.size - 1].splits
}

// The cost is in eighths of a bit.
data Plan { splits: List<Split>, cost: i128 }

// Returns the best plan for the next size of square that has this split at its top.
fn extended(best: [Plan], split: Split, node_count: Size) -> Plan {
  below = best[best.size - split]

  // The counting index adds an eighth to each level but the last.
  bit_cost = if below.splits.is_empty() { 8 } else { 9 }
  cost = below.cost + i128(node_count) * (bit_cost << (2 * split))
  Plan { splits: below.splits + [split], cost }
}
