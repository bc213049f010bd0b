// Where a game's leaves are. Only this module can move them.
import server/store
import /share/leaves { Leaf, alphabet, tally }
import /share/tree { Rake, Tree }
import /share/words { Shortage }

// One turn's rake and its word, which is empty if the player swallowed the lot.
pub data Play {
  seat: Size,
  rake: Rake,
  word: List<Leaf>,
  dispute: Dispute? = none,
  is_timed_out: Bool = false,  // The player's time ran out, and a rival moved the game on.
}

// `challenger` and `judge` are seats.
pub data Dispute { challenger: Size, verdict: Verdict }

// A dispute has `lapsed` if the host didn't rule in time, and then the word stands.
pub type Verdict = pending | upheld(judge: Size) | struck(judge: Size) | lapsed

pub fn Play.is_disputed(self) -> Bool { @dispute?.verdict == :pending }

pub fn Play.is_struck(self) -> Bool { @dispute?.verdict is some(:struck(_)) }

// The leaves that are in this word. One that was struck out has given them back.
pub fn Play.held(self) -> [Leaf] {
  if @is_struck() { [] } else { @word }
}

pub fn Play.points(self) -> Int { words.points(@held().size) }

pub type Board {
  pub readonly planted: Tree,
  pub readonly tree: Tree,
  pub readonly stomachs: List<List<Leaf>>,  // by seat
  pub readonly plays: List<Play>,
}
  // Every leaf is on a branch, in one stomach or in one word.
  claim every letter in alphabet {
    @planted.tally(letter)
      == @tree.tally(letter)
        + @stomachs.sum(stomach => tally(stomach, letter))
        + @plays.sum(play => tally(play.held(), letter))
  }

pub Board is store.Row

pub fn Board.new(tree: Tree, player_count: Size) -> Board {
  Board { planted: tree, tree, stomachs: List.filled(player_count, List<Leaf>()), plays: [] }
}

// How many leaves with this letter are in a player's stomach, or in their words that stand.
pub fn Board.eaten(self, seat: Size, letter: Leaf) -> i128 {
  require seat < @stomachs.size

  in_words =
    @plays.sum(play => i128(if play.seat == seat { tally(play.held(), letter) } else { 0 }))
  in_words + tally(@stomachs[seat], letter)
}

spec fn Board.has_eaten_the_same(self, other: Board) -> Bool {
  @stomachs.size == other.stomachs.size and every seat in 0..@stomachs.size {
    every letter: Leaf { @eaten(seat, letter) == other.eaten(seat, letter) }
  }
}

pub data TooDeep {}

// Rakes the tree and spells `word`, or else does neither.
pub fn Board.play(edit self, seat: Size, rake: Rake, word: [Leaf], is_timed_out: Bool = false)
    fails TooDeep | Shortage {
  require seat < @stomachs.size
  claim if fails { identical(self, old self) }
  claim if succeeds {
    @plays.size == old @plays.size + 1 and @plays[..old @plays.size] == old @plays
  }

  claim if succeeds and @plays.last() is some(last) {
    last.seat == seat
      and last.rake == rake
      and last.word == word
      and last.is_timed_out == is_timed_out
  }

  claim succeeds
    == ((old @tree).preview(rake) is some(raked) and every letter: Leaf {
      tally(word, letter) <= tally(raked, letter) + tally(old @stomachs[seat], letter)
    })

  // Nobody's turn takes a leaf from a rival, or feeds them one.
  claim every other, stomach in old @stomachs { other == seat or @stomachs[other] == stomach }
  claim every eater in 0..old @stomachs.size {
    every letter: Leaf {
      raked = old @tree.tally(letter) - @tree.tally(letter)
      @eaten(eater, letter) == old @eaten(eater, letter) + if eater == seat { raked } else { 0 }
    }
  }

  if not @tree.allows(rake) { fail TooDeep {} }
  var tree = copy @tree
  raked = tree.strip(rake)
  leftovers = words.spell(word, @stomachs[seat] + raked)

  @tree = tree
  @stomachs[seat] = leftovers
  @plays.push(Play { seat, rake, word, is_timed_out })
}

// Whether this play's speller hasn't raked since.
pub fn Board.is_latest(self, number: Size) -> Bool {
  require number < @plays.size

  @plays[number + 1..].all(later => later.seat != @plays[number].seat)
}

pub fn Board.challenge(edit self, number: Size, challenger: Size) {
  require number < @plays.size and @plays[number].dispute is none
  claim @has_eaten_the_same(old self)

  @plays[number].dispute = Dispute { challenger, verdict: :pending }
}

// A word that's struck out goes back to its speller's stomach.
pub fn Board.settle(edit self, number: Size, verdict: Verdict) {
  require number < @plays.size and @plays[number].is_disputed()
  claim @has_eaten_the_same(old self)
  claim every seat, stomach in old @stomachs {
    gets_word = verdict is :struck(_) and seat == @plays[number].seat
    @stomachs[seat] == if gets_word { stomach + @plays[number].word } else { stomach }
  }

  var play = copy @plays[number]
  if edit play.dispute is some(dispute) { dispute.verdict = verdict }
  if play.is_struck() { @stomachs[play.seat].extend(play.word) }
  @plays[number] = play
}

pub fn Board.lapse_disputes(edit self) {
  claim @has_eaten_the_same(old self)
  claim @plays.size == old @plays.size
  claim every number, was in old @plays {
    if was.dispute is some(dispute) and dispute.verdict is :pending {
      @plays[number] == Play { ..was, dispute: Dispute { ..dispute, verdict: :lapsed } }
    } else {
      @plays[number] == was
    }
  }

  for edit play in @plays {
    if edit play.dispute is some(dispute) and dispute.verdict is :pending {
      dispute.verdict = :lapsed
    }
  }
}

pub fn Board.word_points(self, seat: Size) -> Int {
  @plays.sum(play => if play.seat == seat { play.points() } else { 0 })
}

// What a player's leftovers cost them, which is nothing while a rake is still possible.
pub fn Board.penalty(self, seat: Size) -> Int {
  require seat < @stomachs.size
  claim result == if any rake: Rake { @tree.allows(rake) } { 0 } else { 2 * @stomachs[seat].size }

  if @tree.is_spent() { words.leftover_cost * @stomachs[seat].size } else { 0 }
}

pub fn Board.score(self, seat: Size) -> Int {
  require seat < @stomachs.size
  claim result + @penalty(seat) == @plays.sum(play => {
    if play.seat != seat or play.dispute?.verdict is some(:struck(_)) {
      0
    } else {
      words.points(play.word.size)
    }
  })

  @word_points(seat) - @penalty(seat)
}
