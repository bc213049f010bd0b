// A game that has started: its players, and whose turn it is. A method that refuses something says
// why in words for the player.
import calls
import server/store
import /share/leaves { Leaf }
import /share/pace { Pace }
import /share/tree { Rake, Tree }
import /share/words { Shortage, min_word_size }
import ./board { Board, Play, TooDeep }

// `accepted` is for someone who has agreed to the final scores.
pub type Status = playing | accepted | left

pub data Player { id: Text, status: Status = :playing }

// A player's seat is their place in `players`, which is the order of play. `host` and `turn` are
// seats.
pub type Game {
  pub readonly players: List<Player>,
  pub readonly host: Size,
  pub readonly turn: Size,
  pub readonly pace: Pace,
  pub readonly board: Board,
  pub readonly waiting_since: Moment,  // Once the game is over, this is when it ended.
} where host < players.size and turn < players.size and board.stomachs.size == players.size
  // The game never waits for the turn or the ruling of someone who has left.
  claim if @players.any(player => player.status != :left) {
    @players[@turn].status != :left and @players[@host].status != :left
  }

pub Game is store.Row

pub fn Game.new(player_ids: [Text], host: Size, pace: Pace, tree: Tree, now: Moment) -> Game {
  require host < player_ids.size

  players = player_ids.map(id => Player { id })
  Game { players, host, turn: 0, pace, board: Board(tree, players.size), waiting_since: now }
}

pub fn Game.seat_of(self, user_id: Str) -> Size? {
  @players.find_where(player => player.id == user_id)
}

// What the game is waiting for.
pub type Phase = raking(seat: Size) | dispute | last_call | over

pub fn Game.phase(self) -> Phase {
  if @players.all(player => player.status != :playing) { return :over }
  if @board.plays.any(play => play.is_disputed()) { return :dispute }
  if @board.tree.is_spent() { :last_call } else { :raking(@turn) }
}

// Returns why the player in `seat` has no more say in the game, or none if they still have.
fn Game.exclusion(self, seat: Size) -> Str? {
  if @phase() is :over { return "The game is over." }
  if @players[seat].status is :left { return "You have left this game." }
  none
}

fn Game.check_taking_part(self, seat: Size) {
  if @exclusion(seat) is some(reason) { fail calls.invalid(reason) }
}

// The next seat round the table whose player hasn't left. It's `seat` again if there's no other.
fn next_seat(players: [Player], seat: Size) -> Size {
  require seat < players.size

  if players[seat + 1..].find_where(player => player.status != :left) is some(offset) {
    return seat + 1 + offset
  }

  players.find_where(player => player.status != :left) else seat
}

// ## Turns

// `tree` is the one that the player was looking at. An empty word swallows the whole rake.
pub data Move { tree: Tree, rake: Rake, word: List<Leaf> }

pub fn Game.play(edit self, seat: Size, move: Move, now: Moment) {
  claim if succeeds { old @turn == seat and old @board.tree == move.tree }
  claim if fails { identical(self, old self) }

  // Whoever's turn it is can always swallow a rake that the tree allows, so nobody gets stuck.
  claim if old @phase() == :raking(seat) and move.tree == old @board.tree {
    if move.tree.allows(move.rake) and move.word.is_empty() { succeeds }
  }

  if move.tree != @board.tree {
    fail calls.invalid("The tree has changed since you saw it, so nothing was raked. Look again.")
  }

  @check_turn(seat)
  if 0 < move.word.size < min_word_size {
    fail calls.invalid("A word needs at least {min_word_size} letters.")
  }

  @board.play(seat, move.rake, move.word) catch problem {
    fail calls.invalid(match problem {
      TooDeep(_) => "That rake goes deeper than its shortest branch."
      Shortage(shortage) => shortage.explanation()
    })
  }

  @pass_turn(now)
}

fn Game.check_turn(self, seat: Size) {
  @check_taking_part(seat)
  match @phase() {
    :raking(turn) => if turn != seat { fail calls.invalid("It isn't your turn.") }
    :dispute => fail calls.invalid("A word has been challenged, so play waits for the host.")
    :last_call | :over => fail calls.invalid("No rake is possible any more.")
  }
}

fn Game.pass_turn(edit self, now: Moment) {
  @turn = next_seat(@players, @turn)
  @waiting_since = now
}

// ## Disputes

// Returns why the player in `seat` can't challenge this play's word, or none if they can.
pub fn Game.challenge_refusal(self, seat: Size, number: Size) -> Str? {
  if @exclusion(seat) is some(reason) { return reason }
  play = @board.plays.get(number) else return "There is no such word."
  if play.word.is_empty() { return "There is no such word." }
  if play.seat == seat { return "You can't challenge your own word." }
  if play.dispute is not none { return "That word has already been challenged." }
  if not @board.is_latest(number) { return "It's too late, since its speller has raked again." }
  none
}

pub fn Game.challenge(edit self, seat: Size, number: Size, now: Moment) {
  if @challenge_refusal(seat, number) is some(reason) { fail calls.invalid(reason) }
  @board.challenge(number, seat)
  @waiting_since = now

  // The ruling may change the scores, so everyone has to accept them again.
  replace_status(edit @players, :accepted, :playing)
}

pub type Ruling = uphold | strike

pub fn Game.settle(edit self, seat: Size, number: Size, ruling: Ruling, now: Moment) {
  claim succeeds
    == (seat == old @host
      and old @phase() == :dispute
      and (old @board.plays).get(number)?.is_disputed() == true)

  @check_taking_part(seat)
  if seat != @host { fail calls.forbidden("Only the host settles disputes.") }
  if @board.plays.get(number)?.is_disputed() != true {
    fail calls.invalid("That word isn't in dispute. It may have been settled already.")
  }

  @board.settle(number, if ruling is :strike { :struck(seat) } else { :upheld(seat) })
  @waiting_since = now
}

// ## The end

pub fn Game.scores(self) -> List<Int> { List.filled_by(@players.size, seat => @board.score(seat)) }

pub fn Game.accept(edit self, seat: Size, seen_scores: [Int], now: Moment) {
  @check_taking_part(seat)
  if @phase() != :last_call { fail calls.invalid("The scores aren't final yet.") }
  if seen_scores != @scores() {
    fail calls.invalid("The scores have changed since you saw them. Look again.")
  }

  @players[seat].status = :accepted
  if @phase() is :over { @waiting_since = now }
}

pub fn Game.leave(edit self, seat: Size, now: Moment) {
  @check_taking_part(seat)
  held_up_play = @is_awaited(seat) and @phase() != :last_call
  @players[seat].status = :left
  if @turn == seat { @turn = next_seat(@players, seat) }
  if @host == seat { @host = next_seat(@players, seat) }

  // Whoever takes over a turn or a ruling gets the whole of the time for it.
  if held_up_play or @phase() is :over { @waiting_since = now }
}

// Of those who stayed to the end, everyone who has the highest score wins.
pub fn Game.is_winner(self, seat: Size) -> Bool {
  @phase() is :over and @players[seat].status is :accepted and every rival, player in @players {
    player.status is :left or @board.score(rival) <= @board.score(seat)
  }
}

// ## Waiting

// Whether the game is waiting for this player.
pub fn Game.is_awaited(self, seat: Size) -> Bool {
  match @phase() {
    :raking(turn) => seat == turn
    :dispute => seat == @host
    :last_call => @players[seat].status is :playing
    :over => false
  }
}

pub fn Game.deadline(self) -> Moment { @waiting_since + @pace.patience }

// Returns why the player in `seat` can't move the game on, even once its deadline has passed.
pub fn Game.hurry_refusal(self, seat: Size) -> Str? {
  if @is_awaited(seat) { "The game is waiting for you." } else { @exclusion(seat) }
}

// Moves on without whoever has kept the game waiting. `seen` is what the player thought it was
// waiting for.
pub fn Game.hurry(edit self, seat: Size, seen: Phase, now: Moment) {
  claim if succeeds {
    now >= old @waiting_since + old @pace.patience and not old @is_awaited(seat)
  }

  // Being slow never costs anyone a word, or feeds them a leaf.
  claim @board.stomachs == old @board.stomachs and @board.tree == old @board.tree

  if seen != @phase() { fail calls.invalid("The game has moved on already.") }
  if @hurry_refusal(seat) is some(reason) { fail calls.invalid(reason) }
  if now < @deadline() { fail calls.invalid("Their time isn't up yet.") }

  match seen {
    :raking(_) => @turn = next_seat(@players, @turn)
    :dispute => @board.lapse_disputes()
    :last_call | :over => replace_status(edit @players, :playing, :accepted)
  }

  @waiting_since = now
}

fn replace_status(edit players: List<Player>, from: Status, to: Status) {
  for edit player in players {
    if player.status == from { player.status = to }
  }
}
