// The code that a teacher reads out or writes on the board.

// With no vowels a code can't spell a word, and no two of these look alike.
const alphabet = "BCDFGHJKMNPQRTVWX34679"
const length = 8

pub fn random() -> Text {
  var code = ""
  for _ in 0..length { code.push(alphabet[Random.below(alphabet.size)]) }
  code
}

// Forgives lower case, spaces and hyphens.
pub fn from_typed(typed: Str) -> Text { typed.upper_ascii().replace(" ", "").replace("-", "") }

expect from_typed(" bcdf-34 67 ") == "BCDF3467"
