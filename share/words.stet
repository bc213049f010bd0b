// Spelling a word from leaves, and what it's worth.
import ./leaves { Leaf, tally }

pub const min_word_size = 2
pub const leftover_cost = 2

// Each letter past this many scores double.
const plain_letters = 4

pub fn points(word_size: Size) -> Int {
  claim result == if word_size <= 4 { word_size } else { 4 + 2 * (word_size - 4) }

  word_size + max(0, word_size - plain_letters)
}

pub proof fn longer_words_score_more(shorter: Size, longer: Size) {
  claim if shorter < longer { 0 <= points(shorter) < points(longer) }
}

// A word needs more of this letter than there are leaves for.
pub data Shortage { letter: Leaf, available: Int }

pub fn Shortage.explanation(self) -> Text {
  if @available == 0 {
    "You have no {Char(@letter)}."
  } else {
    "You have only {@available.with_noun("leaf", "leaves")} with {Char(@letter)}."
  }
}

// Returns the leaves that are left once `word` has been spelled from `hand`.
pub fn spell(word: [Leaf], hand: [Leaf]) -> List<Leaf> fails Shortage {
  claim succeeds == every letter: Leaf { tally(word, letter) <= tally(hand, letter) }
  claim if succeeds {
    every letter: Leaf {
      tally(result, letter) == tally(hand, letter) - tally(word, letter)
    }
  }

  var left: List<Leaf> = copy hand
  for letter in word {
    at = left.find(letter) else fail Shortage { letter, available: tally(hand, letter) }
    _ = left.remove(at)
  }

  left
}
