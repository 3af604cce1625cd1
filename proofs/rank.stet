part of rank

proof fn ones_in_block(words: [u64], block: Int) {
  require block >= 0
  claim ones_before(words, 256 * block + 64)
    == ones_before(words, 256 * block) + word_at(words, 4 * block).count_ones()
  claim ones_before(words, 256 * block + 192)
    == ones_before(words, 256 * block + 64)
      + word_at(words, 4 * block + 1).count_ones()
      + word_at(words, 4 * block + 2).count_ones()
  claim ones_before(words, 256 * block + 256)
    == ones_before(words, 256 * block + 192) + word_at(words, 4 * block + 3).count_ones()

  bits.ones_past_word(words, 4 * block)
}

proof fn entry_holds_both(first: Int, more: Int) {
  require 0 <= first < 1 << 25, 0 <= more < 256
  claim (first << 8) | more == 256 * first + more by bits
}

proof fn rank_from_middle(ranked: RankedBits, position: Int) {
  require 0 <= position < 64 * ranked.words.size
  require middle_of(ranked.index, ranked.spans, position / 128)
    == ones_before(ranked.words, position / 128 * 128 + 64)
  claim ranked.rank_at(position) == ones_before(ranked.words, position)

  bits.ones_into_word(ranked.words, position / 64, position % 64)
  bits.ones_past_word(ranked.words, position / 64)
}

proof fn ones_from_place(word: u64, place: u32) {
  (low, high) = (u32.wrap(word), u32(word >> 32))
  claim word.count_ones() == low.count_ones() + high.count_ones()
  claim ones_below(word, place % 64)
    == word.count_ones()
      - batch.from_place(low, high, place).count_ones()
      - if place & 32 == 0 { high.count_ones() } else { 0 }

  bits.ones_below_by_mask(word, place % 64)
}

proof fn rank_by_halves(ranked: RankedBits, block: u32, place: u32, low: u32, high: u32) {
  at = block * block_words + place % block_bits / 64

  require at < ranked.words.size, low == u32.wrap(ranked.words[at]), high == ranked.words[at] >> 32

  entry = ranked.index[block]
  claim ranked.rank_at(block * block_bits + place % block_bits)
    == (ranked.spans.get(block / span_blocks) else 0)
      + (entry >> 8)
      + (if place & 128 == 0 { 0 } else { entry & 255 })
      + (if place & 64 == 0 { 0 } else { low.count_ones() + high.count_ones() })
      - batch.from_place(low, high, place).count_ones()
      - if place & 32 == 0 { high.count_ones() } else { 0 }

  ones_from_place(ranked.words[at], place)
  prove (place & 128 == 0) == (place % 256 < 128) by bits
  prove (place & 64 == 0) == (place % 256 / 64 % 2 == 0) by bits
}

pub proof fn few_ones_fit_a_batch(ranked: RankedBits, position: Int) {
  require ranked.counts_its_ones(), 0 <= position < 64 * ranked.words.size
  require ones_before(ranked.words, 64 * ranked.words.size) < batch_limit
  claim ranked.fits_a_batch(position)

  bits.ones_are_counted(ranked.words, position)
}
