part of endings

// Whether the id has at least `size` digits, and the last of them spell `value`.
spec fn has_tail(id: Int, value: Int, size: Int) -> Bool {
  (size == 1 or id >= pow10(size - 1)) and id % pow10(size) == value
}

proof fn ending_is_a_tail(id: Int, text: [u8]) {
  require id >= 0, text.size >= 1, every byte in text { '0' <= byte <= '9' }
  claim has_ending(id, text) == has_tail(id, value_of_digits(text, 10), text.size)
  decreases text.size

  if text.size > 1 {
    front = text[..text.size - 1]
    ending_is_a_tail(id / 10, front)
    last_digit_splits_off(id, pow10(front.size))
    prove has_ending(id, text)
      == (id >= 10 and has_ending(id / 10, front) and text[front.size] == '0' + id % 10)
  }
}

proof fn last_digit_splits_off(id: Int, modulus: Int) {
  require id >= 0, modulus >= 1
  claim id % (10 * modulus) == 10 * (id / 10 % modulus) + id % 10

  division_is_unique(id, 10 * modulus, id / 10 / modulus, 10 * (id / 10 % modulus) + id % 10)
}
