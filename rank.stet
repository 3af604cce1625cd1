// A read-only row of bits that counts the ones before any position in constant time.
//
// The index has one 32-bit entry for each block of four words, so it adds an eighth to the bits. It
// gives the count at the middle of each pair of words. A lookup then reads only the word that its
// position is in, and counts back or forward from there.
//
// An entry's top 24 bits count the ones before the middle of its block's first pair, and its low
// byte says how many more come before the middle of the second. If a row has too many ones for 24
// bits, its entries count from the start of their span of 2^24 bits, and `spans` has the rest.

import masks
import ./batch { Batch, Words, lanes }

pub const block_words = 4
pub const block_bits = 64 * block_words
pub const span_bits = 1 << 24
const span_blocks = span_bits / block_bits

// A row with more words than this won't stay in a core's cache along with a few more like it.
pub const cached_words = 1 << 16

// The ranks that a batch can hold, with room left to add to them.
pub const batch_limit = 1 << 31
pub type BatchRank = u32 where it < batch_limit

pub type RankedBits { pub readonly words: List<u64>, index: List<u32>, spans: List<Size> }

pub simd fn RankedBits.new(take words: List<u64>) -> RankedBits {
  needs_spans = words.sum(word => word.count_ones()) >= span_bits
  var index = List.filled(words.size.ceil_div(block_words), u32(0)), spans = List<Size>()
  var before_span = 0, in_span = 0
  for block, edit entry in index {
    if needs_spans and block % span_blocks == 0 {
      before_span += replace(edit in_span, 0)
      spans.push(before_span)
    }

    var ones = [0; block_words]
    for at, word in words[block * block_words..].first_items(block_words) {
      ones[at] = word.count_ones()
    }

    entry = u32(((in_span + ones[0]) << 8) | (ones[1] + ones[2]))
    in_span += ones[0] + ones[1] + ones[2] + ones[3]
  }

  RankedBits { words, index, spans }
}

// Cuts the row into pieces of whole blocks, and keeps just these, in this order. Each entry moves
// with its block, so every bit keeps its rank.
pub fn RankedBits.rearranged(self, piece_words: Size, pieces: [Size]) -> RankedBits {
  require piece_words % block_words == 0, @spans.is_empty()

  var words = List<u64>(), index = List<u32>()
  words.reserve_exact(pieces.size * piece_words)
  index.reserve_exact(pieces.size * piece_words / block_words)
  for piece in pieces {
    words.extend(@words.chunk(piece, piece_words))
    index.extend(@index.chunk(piece, piece_words / block_words))
  }

  RankedBits { words, index, spans: [] }
}

// Bit 0 of the first word is at position 0.
pub inline fn is_set(words: [u64], position: u64) -> Bool {
  (words[Int(position / 64)] >> Int(position % 64)) & 1 == 1
}

// Counts the ones at positions below this one.
pub inline fn RankedBits.rank(self, position: u64) -> u64 {
  word = @words[Int(position / 64)]
  entry = @index[Int(position / block_bits)]

  // Masks stand in for branches that couldn't be predicted.
  in_second_pair = u64.wrap(-Int((position >> 7) & 1))
  in_first_word = u64.wrap(Int((position >> 6) & 1) - 1)
  var middle = u64(entry >> 8) + (u64(entry & 255) & in_second_pair)
  if not @spans.is_empty() { middle += u64(@spans[Int(position / span_bits)]) }
  below = word & ((u64(1) << Int(position % 64)) - 1)
  middle + u64(below.count_ones()) - u64((word & in_first_word).count_ones())
}

// Counts the ones before sixteen positions, each given by its block, its place in that block and
// the word that holds it. The caller passes has_spans(), so that it can test that outside its loop.
pub inline fn RankedBits.ranks(
  self,
  block: fn(masks.Lane16) -> u32,
  places: Batch,
  words: Words,
  with_spans: Bool,
) -> [BatchRank; lanes] {
  entries = batch.of(lane => @index[block(lane)])
  rest = words.bits_from(places)
  var ranks = [BatchRank(0); lanes]
  for lane in 0..lanes {
    place = places[lane]
    middle = (entries[lane] >> 8) + if place & 128 == 0 { 0 } else { entries[lane] & 255 }
    (low, high) = (u32(words.low[lane].count_ones()), u32(words.high[lane].count_ones()))
    word_end = middle + if place & 64 == 0 { 0 } else { low + high }
    ranks[lane] = word_end - (u32(rest[lane].count_ones()) + if place & 32 == 0 { high } else { 0 })
  }

  if with_spans {
    var before = [0; lanes]
    for lane in 0..lanes { before[lane] = @spans[block(lane) / span_blocks] }
    for lane in 0..lanes { ranks[lane] = u32(before[lane] + ranks[lane]) }
  }

  ranks
}

pub inline fn RankedBits.has_spans(self) -> Bool { not @spans.is_empty() }

// Starts to fetch a word and its entry from memory.
pub inline fn RankedBits.prefetch(self, at: Size) {
  @words.prefetch(at)
  @index.prefetch(at / block_words)
}

// The memory that the bits and their index take.
pub fn RankedBits.size_in_bytes(self) -> Int { 8 * (@words.size + @spans.size) + 4 * @index.size }
