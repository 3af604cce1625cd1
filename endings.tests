fn ends_in(id: u64, text: Str) -> Bool {
  (find([id], text) catch _ { return false }) == id
}

test "an ending is 1 to 20 digits" {
  expect is_well_formed(each("0", "0123456789", "99999999999999999999"))
  expect not is_well_formed(each("", "000000000000000000000", "/", ":", "9\n", "1_0", "٩", "９"))
}

test "every digit counts, zeros too" {
  expect ends_in(1007, "007") and not ends_in(7, "007") and not ends_in(107, "007")
  expect ends_in(0, "0") and ends_in(10, "0") and ends_in(100, "00")
  expect not ends_in(0, "00") and not ends_in(10, "010")
}

test "digits that are too large for an id don't wrap around" {
  expect ends_in(u64.max_value(), "18446744073709551615")
  expect not ends_in(0, "18446744073709551616")
  expect not ends_in(10_000_000_000_000_000_000, "00000000000000000000")
}

test "an id ends in each tail of its text, and in no other" (id: u64, other: u64) {
  for text in ["00{id}", "{other}{id}", "{other}"] {
    for from in 0..text.size {
      expect ends_in(id, text[from..]) == "{id}".ends_with(text[from..])
    }
  }
}

test "a refusal repeats the text and says why" {
  expect "{BadEnding { text: "007", problem: :no_match }}" == "no id ends in 007"
  expect "{BadEnding { text: "9", problem: :ambiguous }}" == "more than one id ends in 9"
  text = each("", " 9", "x678")
  expect "{BadEnding { text, problem: :malformed }}"
    == "\"{text}\" is malformed: an ending is 1 to 20 of the digits 0 to 9"
}
