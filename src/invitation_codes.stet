// The codes that let someone join a game, such as K7QM-2X9D-HR4T.
import clock { random_id }

// This leaves out the characters that are easily mistaken for others, such as O and 0.
const alphabet = "ABCDEFGHJKMNPQRSTUVWXYZ23456789"
const group_size = 4
const group_count = 3

// Whether this is twelve of those characters, in three groups of four. Nothing limits guesses, so
// a new code needs all 59 of its bits.
pub fn is_full_length(code: Str) -> Bool {
  code.size == 14 and every at, byte in code.bytes {
    if at is 4 | 9 { byte == '-' } else { alphabet.has(byte) }
  }
}

pub type NewCode = Text where is_full_length(it)

pub fn random_code() -> NewCode {
  var characters = ""
  for _ in 0..group_count * group_size {
    characters.push_char(Char(alphabet[random_id(alphabet.size)]))
  }

  tidy(characters)
}

const ends_code_in_link = ascii_set("/?#")

// The code that someone means by what they've entered, which may be a whole invitation link.
pub fn from_entry(entered: Str) -> Text {
  in_link = entered.cut_text("/join/").1 else return tidy(entered)
  tidy(in_link.cut_in(ends_code_in_link).0)
}

expect from_entry(
  each(
    "K7QM-2X9D-HR4T",
    "k7qm/2x9d/hr4t",
    " https://claws.example/join/K7QM-2X9D-HR4T ",
    "https://claws.example/join/k7qm-2x9d-hr4t?from=mail",
  )
) == "K7QM-2X9D-HR4T"

expect from_entry("https://claws.example/join/") == ""

// Puts a code that someone typed into the form in which it's saved. A game that was hosted before
// codes had three groups may still be waiting under one that has two.
fn tidy(typed: Str) -> Text {
  var code = ""
  for character in typed.upper_ascii().chars {
    if character is not 'A'..='Z' | '0'..='9' { continue }
    if code.size % (group_size + 1) == group_size { code.add("-") }
    code.push_char(character)
  }

  code
}

expect tidy(each("K7QM-2X9D-HR4T", "k7qm 2x9dhr4t", "k-7qm2x9dhr4t-")) == "K7QM-2X9D-HR4T"
expect tidy(each("K7QM-2X9D", "k7qm2x9d", " k7 qm – 2x9d ")) == "K7QM-2X9D"

test "codes don't repeat, and each of their twelve places takes all 31 characters" {
  codes = List.filled_by(1_000, _ => random_code().replace("-", ""))
  expect Set.of(codes).size == 1_000 and codes.all(code => code.size == 12)
  for at in 0..12 { expect Set.of(codes.map(code => code[at])).size == 31 }
}
