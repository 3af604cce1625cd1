// Finds an id by its last digits, which is how notebooks and figure labels give them.

// The largest id has this many digits.
const most_digits = 20

pub type EndingProblem = malformed | no_match | ambiguous

// A lookup's text didn't pick out exactly one id.
pub data BadEnding { text: Text, problem: EndingProblem }

pub BadEnding is Shown {
  fn text(self) -> LogLine {
    match @problem {
      :malformed => "{@text} is malformed: an ending is 1 to {most_digits} of the digits 0 to 9"
      :no_match => "no id ends in {@text}"
      :ambiguous => "more than one id ends in {@text}"
    }
  }
}

// Returns the only id that ends in the text. An id that equals it doesn't win over a longer one,
// since the text could have been cut from either.
pub fn find(ids: [u64], text: Str) -> u64 fails BadEnding {
  if not is_well_formed(text) { fail BadEnding { text, problem: :malformed } }
  at = ids.find_where(id => ends_in(id, text)) else fail BadEnding { text, problem: :no_match }
  if ids[at + 1..].any(id => ends_in(id, text)) { fail BadEnding { text, problem: :ambiguous } }
  ids[at]
}

fn is_well_formed(text: Str) -> Bool {
  1 <= text.size <= most_digits and text.bytes.all(byte => byte.is_digit())
}

// Whether the id ends in these digits, when it's written in decimal with no zeros in front. They're
// compared one at a time, since zeros count, and twenty digits may not fit in a u64.
fn ends_in(id: u64, digits: [u8]) -> Bool {
  var rest = id
  for at, digit in reverse digits {
    if digit != '0' + u8(rest % 10) { return false }
    if rest < 10 { return at == 0 }
    rest /= 10
  }

  true
}
