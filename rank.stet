// A read-only row of bits that counts the ones before any position in constant time.
//
// The index has one 32-bit entry for each block of four words, so it adds an eighth to the bits. It
// gives the count at the middle of each pair of words. A lookup then reads only the word that its
// position is in, and counts back or forward from there.
//
// An entry's top 24 bits count the ones before the middle of its block's first pair, and its low
// byte says how many more come before the middle of the second. If a row has too many ones for 24
// bits, its entries count from the start of their span of 2^24 bits, and `spans` has the rest.

part proofs/rank

import ./batch { Batch, Words, lanes }
import ./model/bits { bit_at, ones_before, ones_below, word_at }

pub const block_words = 4
pub const block_bits = 64 * block_words
pub const span_bits = 1 << 24
const span_blocks = span_bits / block_bits

// A row is rearranged in pieces of this size, which is a whole number of blocks.
pub const piece_words = 64
const piece_blocks = piece_words / block_words

// A row with more words than this won't stay in a core's cache along with a few more like it.
pub const cached_words = 1 << 16

// The ranks that a batch can hold, with room left to add to them.
pub const batch_limit = 1 << 31
pub type BatchRank = u32 where it < batch_limit

pub type RankedBits { pub readonly words: List<u64>, index: List<u32>, spans: List<Size> }
  claim @index.size == @words.size.ceil_div(block_words)
  claim @spans.is_empty() or @spans.size == @index.size.ceil_div(span_blocks)
  claim are_spans_of(@spans, @words)

spec fn are_spans_of(spans: [Size], words: [u64]) -> Bool {
  opaque

  every span, before in spans { before == ones_before(words, span * span_bits) }
}

// The rank that the index holds for a position. It's the number of ones before that position, until
// the row is rearranged.
pub spec fn RankedBits.rank_at(self, position: Int) -> Int {
  if not (0 <= position < 64 * @words.size) { return 0 }
  at = position / 64
  middle = middle_of(@index, @spans, at / 2)
  before_word = if at % 2 == 0 { middle - @words[at].count_ones() } else { middle }
  before_word + ones_below(@words[at], position % 64)
}

// The count at the middle of a pair of words.
spec fn middle_of(index: [u32], spans: [Size], pair: Int) -> Int {
  entry = Int(index.get(pair / 2) else 0)
  (spans.get(pair / 2 / span_blocks) else 0)
    + entry / 256
    + if pair % 2 == 0 { 0 } else { entry % 256 }
}

pub spec fn RankedBits.counts_its_ones(self) -> Bool {
  every position in 0..64 * @words.size { @rank_at(position) == ones_before(@words, position) }
}

// Whether a batch can hold the rank of this position, and the part of it that's within its span.
pub spec fn RankedBits.fits_a_batch(self, position: Int) -> Bool {
  0 <= position < 64 * @words.size
    and (@spans.get(position / span_bits) else 0) <= @rank_at(position) < batch_limit
}

pub simd fn RankedBits.new(take words: List<u64>) -> RankedBits {
  claim result.words == old words, result.counts_its_ones()
  claim result.has_spans() == (ones_before(old words, 64 * old words.size) >= span_bits)
  claim result.size_in_bytes()
    == 8 * old words.size + index_bytes(old words.size, result.has_spans())

  needs_spans = words.sum(word => word.count_ones()) >= span_bits
  proof bits.ones_in_words(words, words.size)
  var index = List.filled(words.size.ceil_div(block_words), u32(0)), spans = List<Size>()
  var before_span = 0, in_span = 0
  for block, edit entry in index {
    invariant before_span + in_span == ones_before(words, block_bits * block)
    invariant spans.size == if needs_spans { block.ceil_div(span_blocks) } else { 0 }
    invariant before_span == (spans.last() else 0)
    invariant 0
      <= in_span
      <= if needs_spans and block > 0 {
        block_bits * ((block - 1) % span_blocks + 1)
      } else {
        block_bits * block
      }

    invariant every pair in 0..2 * block {
      middle_of(index, spans, pair) == ones_before(words, 128 * pair + 64)
    }

    if needs_spans and block % span_blocks == 0 {
      before_span += replace(edit in_span, 0)
      spans.push(before_span)
    }

    var ones = [0; block_words]
    for at, word in words[block * block_words..].first_items(block_words) {
      invariant every done in 0..block_words {
        ones[done]
          == if done < at { word_at(words, block * block_words + done).count_ones() } else { 0 }
      }

      ones[at] = word.count_ones()
    }

    proof ones_in_block(words, block)
    proof bits.ones_only_grow(words, block_bits * block + 64, 64 * words.size)
    prove every done in 0..block_words {
      ones[done] == word_at(words, block * block_words + done).count_ones()
    }

    proof entry_holds_both(in_span + ones[0], ones[1] + ones[2])
    entry = u32(((in_span + ones[0]) << 8) | (ones[1] + ones[2]))
    in_span += ones[0] + ones[1] + ones[2] + ones[3]
  }

  ranked = RankedBits { words, index, spans }
  prove every position in 0..64 * ranked.words.size {
    ranked.rank_at(position) == ones_before(ranked.words, position)
  } by {
    rank_from_middle(ranked, position)
  }

  ranked
}

// Cuts the row into pieces, and keeps just these, in this order. Each entry moves
// with its block, so every bit keeps its rank.
pub fn RankedBits.rearranged(self, pieces: [Size]) -> RankedBits {
  require @spans.is_empty()
  proved require every piece in pieces { (piece + 1) * piece_words <= @words.size }
  claim result.words.size == pieces.size * piece_words, not result.has_spans()
  claim every at, piece in pieces {
    every place in 0..64 * piece_words {
      (to, from) = (64 * at * piece_words + place, 64 * piece * piece_words + place)
      bit_at(result.words, to) == bit_at(@words, from) and result.rank_at(to) == @rank_at(from)
    }
  }

  var words = List<u64>(), index = List<u32>()
  words.reserve_exact(pieces.size * piece_words)
  index.reserve_exact(pieces.size * piece_blocks)
  for done, piece in pieces {
    invariant words.size == done * piece_words, index.size == done * piece_blocks
    invariant every at, word in words {
      word == @words[pieces[at / piece_words] * piece_words + at % piece_words]
    }

    invariant every at, entry in index {
      entry == @index[pieces[at / piece_blocks] * piece_blocks + at % piece_blocks]
    }

    words.extend(@words.chunk(piece, piece_words))
    index.extend(@index.chunk(piece, piece_blocks))
  }

  RankedBits { words, index, spans: [] }
}

// Bit 0 of the first word is at position 0.
pub inline fn is_set(words: [u64], position: u64) -> Bool {
  proved require position < 64 * words.size
  claim result == bit_at(words, position)

  (words[Int(position / 64)] >> Int(position % 64)) & 1 == 1
}

// Counts the ones at positions below this one.
pub inline fn RankedBits.rank(self, position: u64) -> u64 {
  proved require position < 64 * @words.size, @rank_at(position) >= 0
  claim result == @rank_at(position)

  word = @words[Int(position / 64)]
  entry = @index[Int(position / block_bits)]

  // Masks stand in for branches that couldn't be predicted.
  in_second_pair = u64.wrap(-Int((position >> 7) & 1))
  in_first_word = u64.wrap(Int((position >> 6) & 1) - 1)
  var middle = u64(entry >> 8) + (u64(entry & 255) & in_second_pair)
  if not @spans.is_empty() { middle += u64(@spans[Int(position / span_bits)]) }
  below = word & ((u64(1) << Int(position % 64)) - 1)
  proof bits.ones_below_by_mask(word, position % 64)
  prove middle == middle_of(@index, @spans, position / 128)
  prove word & in_first_word == if position / 64 % 2 == 0 { word } else { 0 }
  middle + u64(below.count_ones()) - u64((word & in_first_word).count_ones())
}

// Counts the ones before sixteen positions, each given by its block, its place in that block and
// the word that holds it. The caller passes has_spans(), so that it can test that outside its loop.
pub inline fn RankedBits.ranks(
  self,
  blocks: Batch,
  places: Batch,
  words: Words,
  with_spans: Bool,
) -> [BatchRank; lanes] {
  require with_spans == @has_spans()  // Keep this plain, for importers (AGENTS.md).
  proved require every lane in 0..lanes {
    at = blocks[lane] * block_words + places[lane] % block_bits / 64
    at < @words.size and words.holds(lane, @words[at])
  }

  proved require every lane in 0..lanes {
    @fits_a_batch(blocks[lane] * block_bits + places[lane] % block_bits)
  }

  claim every lane in 0..lanes {
    result[lane] == @rank_at(blocks[lane] * block_bits + places[lane] % block_bits)
  }

  var entries = [u32(0); lanes]
  for lane in 0..lanes { entries[lane] = @index[blocks[lane]] }
  rest = words.bits_from(places)
  var ranks = [BatchRank(0); lanes]
  for lane in 0..lanes {
    invariant every done in 0..lane {
      ranks[done] + (@spans.get(blocks[done] / span_blocks) else 0)
        == @rank_at(blocks[done] * block_bits + places[done] % block_bits)
    }

    place = places[lane]
    proof rank_by_halves(self, blocks[lane], place, words.low[lane], words.high[lane])
    middle = (entries[lane] >> 8) + if place & 128 == 0 { 0 } else { entries[lane] & 255 }
    (low, high) = (u32(words.low[lane].count_ones()), u32(words.high[lane].count_ones()))
    word_end = middle + if place & 64 == 0 { 0 } else { low + high }
    ranks[lane] = word_end - (u32(rest[lane].count_ones()) + if place & 32 == 0 { high } else { 0 })
  }

  if with_spans {
    var before = [0; lanes]
    for lane in 0..lanes { before[lane] = @spans[blocks[lane] / span_blocks] }
    for lane in 0..lanes { ranks[lane] = u32(before[lane] + ranks[lane]) }
  }

  ranks
}

pub inline fn RankedBits.has_spans(self) -> Bool { not @spans.is_empty() }

// Starts to fetch a word and its entry from memory.
pub inline fn RankedBits.prefetch(self, at: Size) {
  @words.prefetch(at)
  @index.prefetch(at / block_words)
}

// The memory that the index of a row would take.
pub fn index_bytes(word_count: Size, has_spans: Bool) -> Int {
  entries = word_count.ceil_div(block_words)
  4 * entries + if has_spans { 8 * entries.ceil_div(span_blocks) } else { 0 }
}

// The memory that the bits and their index take.
pub fn RankedBits.size_in_bytes(self) -> Size { 8 * (@words.size + @spans.size) + 4 * @index.size }
