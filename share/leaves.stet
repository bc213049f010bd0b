// A leaf is a capital letter. Two leaves that have the same letter are interchangeable.

pub type Leaf = u8 where 'A' <= it <= 'Z'

pub const alphabet: List<Leaf> = List.filled_by(26, i => Leaf('A' + i))

pub fn tally(leaves: [Leaf], letter: Leaf) -> Int { leaves.count(leaf => leaf == letter) }

pub fn is_vowel(leaf: Leaf) -> Bool { leaf is 'A' | 'E' | 'I' | 'O' | 'U' }

pub fn to_text(leaves: [Leaf]) -> Text { leaves.map(leaf => "{Char(leaf)}").join("") }

// Whether these leaves are the text's letters, in either case.
pub spec fn spells(text: Str, leaves: [Leaf]) -> Bool {
  leaves.size == text.size
    and every i, leaf in leaves { text[i] == leaf or text[i] == leaf + ('a' - 'A') }
}

// Returns none if the text has anything but the letters from A to Z, in either case.
pub fn from_text(text: Str) -> List<Leaf>? {
  claim (result is not none) == text.bytes.all(byte => byte is 'A'..='Z' | 'a'..='z')
  claim if result is some(found) { spells(text, found) }

  var leaves = List<Leaf>()
  for byte in text.upper_ascii().bytes { leaves.push(try Leaf.of(byte)) }
  leaves
}

expect from_text("Fern").map(leaves => to_text(leaves)) == "FERN"
expect from_text(each("t-rex", "two words", "café", "4")) is none

// So what holds for each letter of the alphabet holds for every leaf.
pub proof fn alphabet_is_complete(leaf: Leaf) { claim alphabet.has(leaf) }
