// A read-only row of bits that counts the ones before any position in constant time.
//
// The index has one 64-bit entry for each block of eight words, so it adds an eighth to the bits.
// An entry's top 37 bits count the ones before its block. Three 9-bit fields below them count the
// ones in the block's first two, four and six words.

const block_words = 8
const field_bits = 9
const total_shift = 3 * field_bits

pub type RankedBits { pub readonly words: List<u64>, index: List<u64> }

pub fn RankedBits.new(take words: List<u64>) -> RankedBits {
  var index = List.filled(words.size.ceil_div(block_words), u64(0))
  var total: u64 = 0
  for block, edit entry in index {
    entry = total << total_shift
    var in_block: u64 = 0
    for at, word in words[block * block_words..].first_items(block_words) {
      if at > 0 and at % 2 == 0 { entry |= in_block << ((at / 2 - 1) * field_bits) }
      in_block += u64(word.count_ones())
    }

    total += in_block
  }

  RankedBits { words, index }
}

// Counts the ones at positions below this one, where bit 0 of the first word is position 0.
pub inline fn RankedBits.rank(self, position: Size) -> Int {
  require position >> 6 < @words.size

  at = position >> 6
  entry = @index[at / block_words]
  pair = at % block_words / 2

  // The first pair of words has no field, so the left shift makes one that holds 0.
  before_pair = ((entry <<% field_bits) >> (pair * field_bits)) & ((1 << field_bits) - 1)

  // A multiplication stands in for a branch that couldn't be predicted.
  in_pair = @words[at & ~1].count_ones() * (at & 1)
  in_word = (@words[at] & ((u64(1) << (position & 63)) - 1)).count_ones()
  Int(entry >> total_shift) + Int(before_pair) + in_pair + in_word
}

// The memory that the bits and their index take.
pub fn RankedBits.size_in_bytes(self) -> Int { 8 * (@words.size + @index.size) }
