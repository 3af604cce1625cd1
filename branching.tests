test "squares are counted at every size" (cells: [u16]) {
  distinct = Set.of(cells.map(cell => u64(cell))).keys().sorted()
  plain = List.filled_by(9, size => Set.of(distinct.map(cell => cell >> (2 * size))).size)
  expect count_squares(8, distinct) == plain
}

test smallest_plan {
  [1, 1, 1, 1]                    => [1, 1, 1]
  [4096, 1024, 256, 64, 16, 4, 1] => [3, 3]
  [64, 16, 4, 1, 1, 1]            => [3, 1, 1]
  [16, 16, 16, 4, 1]              => [1, 3]
}

fn every_plan(height: Int) -> List<List<Split>> {
  if height == 0 { return [[]] }
  var plans = List<List<Split>>()
  for split in 1..=min(height, 3) {
    for below in every_plan(height - split) { plans.push(below + [split]) }
  }

  plans
}

fn bits_taken(plan: [Split], square_counts: [Size]) -> F64 {
  var size = 0, bits = 0.0
  for level, split in plan {
    size += split
    k = 2.pow(split)
    bits += F64(square_counts[size] * k * k) * if level == 0 { 1.0 } else { 1.125 }
  }

  bits
}

test "no other plan takes fewer bits" (counts: [u8; 8]) {
  square_counts = counts.map(count => Size(count))
  plan = smallest_plan(square_counts)
  plans = every_plan(7)
  expect plans.has(plan)
  expect plans.all(other => bits_taken(plan, square_counts) <= bits_taken(other, square_counts))
}
