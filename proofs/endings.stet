part of endings

// Whether the id has at least `size` digits, and the last of them spell `value`.
spec fn has_tail(id: Int, value: Int, size: Int) -> Bool {
  (size == 1 or id >= pow10(size - 1)) and id % pow10(size) == value
}

proof fn ending_is_a_tail(id: Int, text: [u8]) {
  require id >= 0, text.size >= 1, every byte in text { '0' <= byte <= '9' }
  claim has_ending(id, text) == has_tail(id, value_of_digits(text, 10), text.size)
  decreases text.size

  // Drop the last digit of both.
  if text.size > 1 { ending_is_a_tail(id / 10, text[..text.size - 1]) }
}
