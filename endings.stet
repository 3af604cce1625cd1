// Matches ids against their last digits, which is how notebooks and figure labels give them.

// The largest id has this many digits.
const most_digits = 20

pub fn is_well_formed(text: Str) -> Bool {
  1 <= text.size <= most_digits and text.bytes.all(byte => byte.is_digit())
}

// Whether the id ends in these digits, when it's written in decimal with no zeros in front. They're
// compared one at a time, since zeros count, and twenty digits may not fit in a u64.
pub fn ends_in(id: u64, digits: [u8]) -> Bool {
  var rest = id
  for at, digit in reverse digits {
    if digit != '0' + u8(rest % 10) { return false }
    if rest < 10 { return at == 0 }
    rest /= 10
  }

  true
}
