// What claims say about a row of bits. Bit 0 of the first word is at position 0.

// A position outside the row holds a 0.
pub spec fn bit_at(words: [u64], position: Int) -> Bool {
  0 <= position < 64 * words.size and has_bit(words[position / 64], position % 64)
}

pub spec fn ones_before(words: [u64], position: Int) -> Int {
  claim 0 <= result <= max(position, 0)

  if position <= 0 { return 0 }
  ones_before(words, position - 1) + Int(bit_at(words, position - 1))
}

// The same within one word.
pub spec fn ones_below(word: u64, place: Int) -> Int {
  claim 0 <= result <= max(place, 0)

  if place <= 0 { return 0 }
  ones_below(word, place - 1) + Int(has_bit(word, place - 1))
}

// A word past the end is 0.
pub spec fn word_at(words: [u64], at: Int) -> u64 {
  if 0 <= at < words.size { words[at] } else { 0 }
}

pub proof fn ones_below_by_mask(word: u64, place: Int) {
  require 0 <= place < 64
  claim ones_below(word, place) == (word & ((u64(1) << place) - 1)).count_ones()
  decreases place

  if place > 0 {
    ones_below_by_mask(word, place - 1)
    prove (word & ((u64(1) << place) - 1)).count_ones()
      == (word & ((u64(1) << (place - 1)) - 1)).count_ones() + Int(has_bit(word, place - 1)) by bits
  }
}

pub proof fn ones_into_word(words: [u64], at: Int, place: Int) {
  require at >= 0, 0 <= place <= 64
  claim ones_before(words, 64 * at + place)
    == ones_before(words, 64 * at) + ones_below(word_at(words, at), place)
  decreases place

  if place > 0 { ones_into_word(words, at, place - 1) }
}

pub proof fn ones_past_word(words: [u64], at: Int) {
  require at >= 0
  claim ones_before(words, 64 * (at + 1))
    == ones_before(words, 64 * at) + word_at(words, at).count_ones()

  ones_into_word(words, at, 64)
}

pub proof fn ones_in_words(words: [u64], count: Int) {
  require 0 <= count <= words.size
  claim ones_before(words, 64 * count) == words[..count].sum(word => word.count_ones())
  decreases count

  if count > 0 {
    ones_in_words(words, count - 1)
    ones_past_word(words, count - 1)
  }
}

pub proof fn ones_only_grow(words: [u64], from: Int, to: Int) {
  require from <= to
  claim 0 <= ones_before(words, to) - ones_before(words, from) <= to - from
  decreases to - from

  if from < to { ones_only_grow(words, from, to - 1) }
}

pub proof fn no_ones_between(words: [u64], from: Int, to: Int) {
  require from <= to, every position in from..to { not bit_at(words, position) }
  claim ones_before(words, to) == ones_before(words, from)
  decreases to - from

  if from < to { no_ones_between(words, from, to - 1) }
}

// The word's first `count` bits are the row's, starting at `from`.
pub proof fn ones_of_part(words: [u64], from: Int, word: u64, count: Int) {
  require count >= 0,
    every place in 0..count { has_bit(word, place) == bit_at(words, from + place) }
  claim ones_before(words, from + count) == ones_before(words, from) + ones_below(word, count)
  decreases count

  if count > 0 { ones_of_part(words, from, word, count - 1) }
}

pub proof fn zeros_add_nothing(words: [u64], longer: [u64], position: Int) {
  require longer.size >= words.size, every at, word in longer { word == word_at(words, at) }
  claim bit_at(longer, position) == bit_at(words, position)
  claim ones_before(longer, position) == ones_before(words, position)
  decreases max(position, 0)

  if position > 0 { zeros_add_nothing(words, longer, position - 1) }
}

pub proof fn ones_are_counted(words: [u64], position: Int) {
  claim ones_before(words, position) <= ones_before(words, 64 * words.size)
}
