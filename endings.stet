// Finds an id by its last digits, which is how notebooks and figure labels give them.

part proofs/endings

// The largest id has this many digits.
const most_digits = 20
const powers_of_ten: List<u64> = List.filled_by(most_digits, count => u64(10).pow(count))

pub type EndingProblem = malformed | no_match | ambiguous

// A lookup's text didn't pick out exactly one id.
pub data BadEnding { text: Text, problem: EndingProblem }

pub BadEnding is Shown {
  fn text(self) -> LogLine {
    match @problem {
      :malformed => "{@text} is malformed: an ending is 1 to {most_digits} of the digits 0 to 9"
      :no_match => "no id ends in {@text}"
      :ambiguous => "more than one id ends in {@text}"
    }
  }
}

pub spec fn is_ending(text: [u8]) -> Bool {
  1 <= text.size <= 20 and every byte in text { '0' <= byte <= '9' }
}

// Whether the text is the last part of the id, as that's printed.
pub spec fn has_ending(id: Int, text: [u8]) -> Bool {
  id >= 0 and appears_at(decimal(id), text, decimal(id).size - text.size)
}

// Whether this really is what's wrong with looking the text up among the ids.
pub spec fn is_the_problem(problem: EndingProblem, ids: [u64], text: [u8]) -> Bool {
  match problem {
    :malformed => not is_ending(text)
    :no_match => is_ending(text) and every id in ids { not has_ending(id, text) }
    :ambiguous => is_ending(text) and any one in ids {
      any other in ids {
        one != other and has_ending(one, text) and has_ending(other, text)
      }
    }
  }
}

// Returns the only id that ends in the text. An id that equals it doesn't win over a longer one,
// since the text could have been cut from either.
pub fn find(ids: [u64], text: Str) -> u64 fails BadEnding {
  proved require ids.all_distinct(id => id)
  claim if succeeds { is_ending(text) and ids.has(result) }
  claim if succeeds {
    every id in ids { has_ending(id, text) == (id == result) }
  }

  claim if fails BadEnding(refusal) {
    refusal.text == text and is_the_problem(refusal.problem, ids, text)
  }

  if not is_well_formed(text) { fail BadEnding { text, problem: :malformed } }

  prove every id in ids {
    has_ending(id, text) == has_tail(id, value_of_digits(text, 10), text.size)
  } by {
    ending_is_a_tail(id, text)
  }

  // Twenty digits may be too large for any id.
  value = text.to_u64() else fail BadEnding { text, problem: :no_match }
  ending = Ending { value, size: text.size }
  at = ids.find_where(id => ending.matches(id)) else fail BadEnding { text, problem: :no_match }
  if ids[at + 1..].any(id => ending.matches(id)) { fail BadEnding { text, problem: :ambiguous } }
  ids[at]
}

fn is_well_formed(text: Str) -> Bool {
  1 <= text.size <= most_digits and text.bytes.all(byte => byte.is_digit())
}

// The size counts the zeros in front, so 007 has the value 7 and the size 3.
data Ending { value: u64, size: DigitCount }

type DigitCount = Int where 1 <= it <= most_digits

// Whether the id ends in these digits, when it's written in decimal with no zeros in front.
fn Ending.matches(self, id: u64) -> Bool {
  claim result == has_tail(id, @value, @size)

  is_long_enough = @size == 1 or id >= powers_of_ten[@size - 1]
  tail = if @size == most_digits { id } else { id % powers_of_ten[@size] }
  is_long_enough and tail == @value
}
