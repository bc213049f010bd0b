// Growing a new tree. Its letters are mixed so that most rakes can spell something.
import random { Rng }
import /share/leaves { Leaf }
import /share/tree { Tree }

// These are in about the proportions of English. There's no Q, which is useless without a U.
const vowels = "AAAAAAAAAAEEEEEEEEEEEEEEEIIIIIIIIOOOOOOOOOUUUU"
const consonants = "BBCCCDDDDDFFGGGHHHJKLLLLLMMMNNNNNNNPPPRRRRRRRRSSSSSSSTTTTTTTTVWWXYYZ"

// A branch grows in sprigs, each of which has this many of either kind, in any order.
const sprig_vowels = 2
const sprig_consonants = 3

pub table branch_size(player_count: Int) -> Size {
  1 or 2 => 12
  3      => 15
  else   => 18
}

// Each tree has a seed of its own, drawn as its game starts, so none can be foreseen from another.
pub fn new_seed() -> u64 { Random.bytes(8).load_le64(0) }

pub fn plant(edit rng: Rng, player_count: Int) -> Tree {
  var vowel_bag = Bag(vowels), consonant_bag = Bag(consonants)
  var tree = Tree { branches: [[], [], [], [], [], []] }
  for edit branch in tree.branches {
    while branch.size < branch_size(player_count) {
      var sprig =
        vowel_bag.draw(edit rng, sprig_vowels) + consonant_bag.draw(edit rng, sprig_consonants)
      rng.shuffle(edit sprig)
      branch.extend(sprig)
    }

    branch.truncate(branch_size(player_count))
  }

  tree
}

// Drawing without putting back keeps the rare letters rare.
type Bag { full: List<Leaf>, left: List<Leaf> = [] }

fn Bag.new(letters: Str) -> Bag {
  Bag { full: leaves.from_text(letters) else panic("a bag is filled with letters") }
}

fn Bag.draw(edit self, edit rng: Rng, count: Size) -> List<Leaf> {
  var drawn = List<Leaf>()
  for _ in 0..count {
    if @left.is_empty() { @left = @full }
    drawn.push(@left.swap_remove(rng.below(@left.size)))
  }

  drawn
}

test "every branch is full, and has vowels and consonants all along it" (seed: Int) {
  (player_count, size) = each((1, 12), (2, 12), (3, 15), (4, 18))
  var rng = random.new(seed)
  for branch in plant(edit rng, player_count).branches {
    expect branch.size == size and not branch.has('Q')
    for start in 0..=size - 7 {
      expect 1 <= branch[start..start + 7].count(leaf => leaves.is_vowel(leaf)) <= 5
    }
  }
}
