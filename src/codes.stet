// Invitation codes, such as K7QM-2X9D-4HTB. They're short enough to read across a room, and too
// many for a stranger to try.
import unicode

// It leaves out the characters that look alike, such as O and 0.
const alphabet = "23456789ABCDEFGHJKMNPQRSTUVWXYZ"

pub fn draw() -> Text {
  var code = ""
  for i in 0..12 {
    if i is 4 | 8 { code.add("-") }
    code.push_char(Char(alphabet[Random.below(alphabet.size)]))
  }

  code
}

// What a code is looked up by. Only its letters and digits matter, and not their case.
pub fn key(typed: Str) -> Text {
  unicode
    .split_where(typed, c => not unicode.is_letter(c) and not unicode.is_digit(c))
    .join("")
    .upper_ascii()
}

expect key(" k7qm 2x9d") == key("K7QM-2X9D")

test "each of a code's twelve characters is drawn from the whole alphabet" {
  drawn = List.filled_by(1000, _ => key(draw()))
  expect Set.of(drawn).size == 1000
  for i in 0..12 { expect Set.of(drawn.map(code => code[i])).size == 31 }
}
