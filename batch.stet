// Sixteen numbers that are worked on side by side. Inside a `simd fn`, each loop over `lanes`
// becomes vector instructions.

import masks
import cpu/filters
import ./model/bits { ones_below }

pub const lanes = 16
pub type Batch = [u32; lanes]

pub inline fn of(value: fn(masks.Lane16) -> u32) -> Batch {
  claim every lane in 0..lanes { result[lane] == value(lane) }

  var batch = [u32(0); lanes]
  for lane in 0..lanes { batch[lane] = value(lane) }
  batch
}

pub inline fn load(numbers: [u32], at: Size) -> Batch {
  proved require at + lanes <= numbers.size
  claim every lane in 0..lanes { result[lane] == numbers[at + lane] }

  from = numbers[at..at + lanes]
  of(lane => from[lane])
}

pub inline fn store(batch: Batch, edit numbers: [u32], at: Size) {
  proved require at + lanes <= numbers.size
  claim every place, number in numbers {
    number == if at <= place < at + lanes { batch[place - at] } else { (old numbers)[place] }
  }

  edit to = numbers[at..at + lanes]
  for lane in 0..lanes { to[lane] = batch[lane] }
}

// Returns a mask with a bit for each lane that's selected.
pub inline fn select(is_selected: fn(masks.Lane16) -> Bool) -> u16 {
  claim every lane in 0..lanes { has_bit(result, lane) == is_selected(lane) }

  masks.bitmask_x16(is_selected)
}

// Writes the selected lanes to `numbers` from `end` on, and returns their new end. It needs room
// for a whole batch, and what it leaves past the new end means nothing.
pub inline fn append(batch: Batch, selected: u16, edit numbers: [u32], end: Size) -> Size {
  proved require end + lanes <= numbers.size
  claim end <= result <= end + lanes, result == end + ones_below(selected, lanes)
  claim numbers[end..result] == picked(batch, selected, lanes)
  claim every at, number in numbers { end <= at < end + lanes or number == (old numbers)[at] }

  proof filters_pick_the_same(batch, selected, lanes)
  filters.append_selected_u32(batch, u64(selected), edit numbers, end)
}

// Writes the selected ones of 64 bytes to the start of `to`, and returns how many there are.
pub inline fn pick_bytes(bytes: [u8; 64], selected: u64, edit to: [u8]) -> Size {
  require to.size >= 64
  claim result <= 64, to[..result] == picked(bytes, selected, 64)

  proof filters_pick_the_same(bytes, selected, 64)
  filters.append_selected_u8(bytes, selected, edit to, 0)
}

// The selected ones of the first `count` values.
pub spec fn picked<T: Exact>(values: [T], selected: u64, count: Int) -> [T] {
  require count <= values.size
  claim result.size == ones_below(selected, count)

  if count <= 0 { return [] }
  picked(values, selected, count - 1)
    + if has_bit(selected, count - 1) { [values[count - 1]] } else { [] }
}

proof fn filters_pick_the_same<T: Plain>(values: [T], selected: u64, count: Int) {
  require 0 <= count <= min(values.size, 64)
  claim filters.selected(values, selected, count) == picked(values, selected, count)
}

// Sixteen 64-bit words, as their low and high halves.
pub data Words { low: Batch, high: Batch }

pub spec fn Words.holds(self, lane: masks.Lane16, word: u64) -> Bool {
  @low[lane] == u32.wrap(word) and @high[lane] == word >> 32
}

pub inline fn gather(words: [u64], at: Batch) -> Words {
  proved require every lane in 0..lanes { at[lane] < words.size }
  claim every lane in 0..lanes { result.holds(lane, words[at[lane]]) }

  var whole = [u64(0); lanes]
  for lane in 0..lanes { whole[lane] = words[at[lane]] }
  Words { low: of(lane => u32.wrap(whole[lane])), high: of(lane => u32(whole[lane] >> 32)) }
}

// Returns the bit at each position as bit 0, with the rest of its half of the word above it.
pub inline fn Words.bits_from(self, positions: Batch) -> Batch {
  claim every lane in 0..lanes {
    result[lane] == from_place(@low[lane], @high[lane], positions[lane])
  }

  of(lane => {
    half = if positions[lane] & 32 == 0 { @low[lane] } else { @high[lane] }
    half >> Int(positions[lane] & 31)
  })
}

pub spec fn from_place(low: u32, high: u32, place: u32) -> u32 {
  (if place & 32 == 0 { low } else { high }) >> Int(place & 31)
}
