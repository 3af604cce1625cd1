import random

// Asks for the position alone, and in one lane of a batch.
fn expect_rank(bits: RankedBits, position: Size, ones: Int) {
  expect bits.rank(u64(position)) == u64(ones)

  lane = position % 13
  positions = batch.of(other => if other == lane { u32(position) } else { 0 })
  ranks = bits.ranks(
    batch.of(other => positions[other] / block_bits),
    batch.of(other => positions[other] % block_bits),
    batch.gather(bits.words, batch.of(other => positions[other] / 64)),
    bits.has_spans(),
  )

  expect ranks[lane] == ones
}

fn expect_plain_counts(words: [u64]) {
  bits = RankedBits.new(words)
  var ones = 0
  for position in 0..words.size * 64 {
    expect_rank(bits, position, ones)
    if (words[position / 64] >> (position % 64)) % 2 == 1 { ones += 1 }
  }
}

test "rank agrees with counting one bit at a time" (words: List<u64>) { expect_plain_counts(words) }

test "rank is right wherever the last block ends" {
  var rng = random.new(1)
  expect_plain_counts(List.filled_by(each(0..=25), _ => rng.next()))
}

test "a block full of ones doesn't overflow its fields" {
  expect_plain_counts(List.filled(33, u64.max_value()))
}

test "the index adds an eighth" {
  expect RankedBits.new(List.filled(800, u64(1))).size_in_bytes() == 8 * 900
}

test "a row may have more ones than an entry can count" {
  words = List.filled(each(span_bits / 64 - 1, span_bits / 64, span_bits / 32 + 5), u64.max_value())
  bits = RankedBits.new(words)
  for near in [200, span_bits, 2 * span_bits] {
    for position in near - 200..min(near + 200, 64 * words.size) {
      expect_rank(bits, position, position)
    }
  }
}

test "bits keep their ranks when their pieces are rearranged" {
  var rng = random.new(1)
  bits = RankedBits.new(List.filled_by(4 * 64, _ => rng.next()))
  pieces: List<Size> = [3, 0, 2]
  moved = bits.rearranged(pieces)
  expect moved.words.size == 3 * 64
  for position in 0..3 * 4096 {
    source = pieces[position / 4096] * 4096 + position % 4096
    expect moved.words[position / 64] == bits.words[source / 64]
    expect moved.rank(u64(position)) == bits.rank(u64(source))
  }
}
