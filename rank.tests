import random

fn expect_plain_counts(words: [u64]) {
  bits = RankedBits.new(words)
  var ones = 0
  for position in 0..words.size * 64 {
    expect bits.rank(position) == ones
    if (words[position / 64] >> (position % 64)) % 2 == 1 { ones += 1 }
  }
}

test "rank agrees with counting one bit at a time" (words: List<u64>) { expect_plain_counts(words) }

test "rank is right wherever the last block ends" {
  var rng = random.new(1)
  expect_plain_counts(List.filled_by(each(0..=25), _ => rng.next()))
}

test "a block full of ones doesn't overflow its fields" {
  expect_plain_counts(List.filled(33, u64.max_value()))
}

test "the index adds an eighth" {
  expect RankedBits.new(List.filled(800, u64(1))).size_in_bytes() == 8 * 900
}
