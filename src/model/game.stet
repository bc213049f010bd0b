// A game that has started: its players, and whose turn it is. A method that refuses something says
// why in words for the player.
import calls
import /share/leaves { Leaf }
import /share/pace { Pace }
import /share/tree { Rake, Tree }
import /share/words { Shortage, min_word_size }
import ./board { Board, Play, TooDeep }

pub data Player { id: Text }

// A player's seat is their place in `players`, which is the order of play. `host` and `turn` are
// seats.
pub data Game {
  players: List<Player>,
  host: Size,
  turn: Size,
  pace: Pace,
  board: Board,
  waiting_since: Moment,
} where host < players.size and turn < players.size and board.stomachs.size == players.size

pub fn Game.seat_of(self, user_id: Str) -> Size? {
  @players.find_where(player => player.id == user_id)
}

// What the game is waiting for.
pub type Phase = raking(seat: Size) | dispute | last_call

pub fn Game.phase(self) -> Phase {
  if @board.plays.any(play => play.is_disputed()) { return :dispute }
  if @board.tree.is_spent() { :last_call } else { :raking(@turn) }
}

// ## Turns

// `tree` is the one that the player was looking at. An empty word swallows the whole rake.
pub data Move { tree: Tree, rake: Rake, word: List<Leaf> }

pub fn Game.play(edit self, seat: Size, move: Move, now: Moment) {
  claim if succeeds { old @turn == seat and old @board.tree == move.tree }
  claim if fails { identical(self, old self) }

  // Whoever's turn it is can always swallow a rake that the tree allows, so nobody gets stuck.
  claim if old @phase() == :raking(seat) and move.tree == old @board.tree {
    if move.tree.allows(move.rake) and move.word.is_empty() { succeeds }
  }

  if move.tree != @board.tree {
    fail calls.invalid("The tree has changed since you saw it, so nothing was raked. Look again.")
  }

  @check_turn(seat)
  if 0 < move.word.size < min_word_size {
    fail calls.invalid("A word needs at least {min_word_size} letters.")
  }

  @board.play(seat, move.rake, move.word) catch problem {
    fail calls.invalid(match problem {
      TooDeep(_) => "That rake goes deeper than its shortest branch."
      Shortage(shortage) => shortage.explanation()
    })
  }

  @pass_turn(now)
}

fn Game.check_turn(self, seat: Size) {
  match @phase() {
    :raking(turn) => if turn != seat { fail calls.invalid("It isn't your turn.") }
    :dispute => fail calls.invalid("A word has been challenged, so play waits for the host.")
    :last_call => fail calls.invalid("No rake is possible any more.")
  }
}

fn Game.pass_turn(edit self, now: Moment) {
  @turn = (@turn + 1) % @players.size
  @waiting_since = now
}

// ## Disputes

// Returns why the player in `seat` can't challenge this play's word, or none if they can.
pub fn Game.challenge_refusal(self, seat: Size, number: Size) -> Str? {
  play = @board.plays.get(number) else return "There is no such word."
  if play.word.is_empty() { return "There is no such word." }
  if play.seat == seat { return "You can't challenge your own word." }
  if play.dispute is not none { return "That word has already been challenged." }
  if not @board.is_latest(number) { return "It's too late, since its speller has raked again." }
  none
}

pub fn Game.challenge(edit self, seat: Size, number: Size, now: Moment) {
  if @challenge_refusal(seat, number) is some(reason) { fail calls.invalid(reason) }
  @board.challenge(number, seat)
  @waiting_since = now
}

pub type Ruling = uphold | strike

pub fn Game.settle(edit self, seat: Size, number: Size, ruling: Ruling, now: Moment) {
  claim succeeds == (seat == old @host and (old @board.plays).get(number)?.is_disputed() == true)

  if seat != @host { fail calls.forbidden("Only the host settles disputes.") }
  if @board.plays.get(number)?.is_disputed() != true {
    fail calls.invalid("That word isn't in dispute. It may have been settled already.")
  }

  @board.settle(number, if ruling is :strike { :struck(seat) } else { :upheld(seat) })
  @waiting_since = now
}
