// What a word would come to, which the page works out while it's being typed.
import /share/leaves { Leaf, tally }
import /share/words { min_word_size }

pub type Outlook = unusable(reason: Text) | usable(points: Int, leftovers: Int)

pub fn outlook(typed: Str, hand: [Leaf]) -> Outlook {
  word = leaves.from_text(typed) else return :unusable("Use only the letters from A to Z.")
  left = words.spell(word, hand) catch shortage { return :unusable(shortage.explanation()) }
  if word.size < min_word_size {
    return :unusable("A word needs at least {min_word_size} letters.")
  }

  :usable(words.points(word.size), left.size)
}

// Whether the leaf at this position is in the word. Of leaves that are alike, the first go first.
pub fn is_used(hand: [Leaf], at: Size, typed: Str) -> Bool {
  tally(hand[..at], hand[at]) < typed.upper_ascii().bytes.count(byte => byte == hand[at])
}

test "a letter that's typed once uses up just one of its leaves" {
  hand = leaves.from_text("TREE") else never
  expect [0, 1, 2, 3].map(at => is_used(hand, at, "et")) == [true, false, true, false]
  expect [0, 1, 2, 3].map(at => is_used(hand, at, "EE")) == [false, false, true, true]
}
