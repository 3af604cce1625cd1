import ./all_plans { every_plan }

// The counts for brains of 100,000 neurons and 5 million synapses.
const tight: List<Size> = [
  3_451_577, 1_985_591, 864_045, 395_320, 195_520, 130_802, 109_697, 97_041, 75_131, 35_652, 9603,
  2401, 625, 169, 49, 16, 4, 1,
]

const scattered: List<Size> = [
  4_998_036, 4_993_774, 4_977_487, 4_915_673, 4_685_536, 3_901_503, 2_122_250, 611_055, 152_881,
  38_416, 9604, 2401, 625, 169, 49, 16, 4, 1,
]

test "clustered wiring stays within a few bits, and scattered wiring spends some on speed" {
  expect choose_plan(100_000, tight) == [1, 1, 1, 1, 1, 1, 1]
  expect cheapest(100_000, scattered, 0.0).plan() == [1, 1, 1, 1, 1]
  expect choose_plan(100_000, scattered) == [1, 1, 1, 1]
}

test "a full matrix has the largest leaves" {
  expect choose_plan(64, [4096, 1024, 256, 64, 16, 4, 1]) == [3]
}

fn bits_taken(plan: [Split], side: Side, square_counts: [Size]) -> F64 {
  var size = 0, bits = 0
  for level, split in plan {
    size += split
    k = 2.pow(split)
    level_bits = square_counts[size] * k * k
    bits += level_bits.round_up(64) + if level == 0 { 0 } else { 32 * level_bits.ceil_div(256) }
  }

  tiles = top.tile_count(side, size)
  F64(bits + 64 * tiles + 32 * tiles.ceil_div(4))
}

test "no plan is smaller than the smallest, and the chosen one is close to it" (counts: [u16; 11]) {
  square_counts = counts.map(count => Size(count))
  plans = List.filled_by(7, below => every_plan(below + 1)).flatten()
  smallest = cheapest(1000, square_counts, 0.0).plan()
  least = bits_taken(smallest, 1000, square_counts)
  expect plans.has(smallest)
  expect plans.all(other => least <= bits_taken(other, 1000, square_counts))

  chosen = choose_plan(1000, square_counts)
  few = F64(5 * square_counts[0])
  expect plans.has(chosen)
  expect bits_taken(chosen, 1000, square_counts) <= if least <= few { few } else { 1.25 * least }
}

test "a level with too many ones for an entry pays for its spans" {
  few = level_cost(1 << 20, 2, 1, 1 << 24, (1 << 24) - 1)
  many = level_cost(1 << 20, 2, 1, 1 << 24, 1 << 24)
  expect many.bits - few.bits == 4.0 * 64.0
}

test "the top of a huge tree stays within what a batch can number" {
  full = List.filled_by(21, size => Size(1 << (2 * (20 - size))))
  shift = choose_plan(1 << 20, full).sum()
  expect full[shift] < 1 << 24
}
