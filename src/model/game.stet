// A game that has started: its players, and whose turn it is. A method that refuses something says
// why in words for the player.
part game_disputes
part game_ending
part game_match
part game_waiting

import calls
import random
import server/store
import /share/color { Color }
import /share/leaves { Leaf, tally }
import /share/pace { Pace }
import /share/seats { max_players }
import /share/tree { Rake, Tree }
import /share/words { Shortage, min_word_size }
import ./board { Board, Dispute, Play, TooDeep, Verdict }
import ./planting

// `accepted` is for someone who has agreed to the final scores.
pub type Status = playing | accepted | left

pub data Player { id: Text, status: Status = :playing }

// A player's seat is their place in `players`, which is the order of play. `host` and `turn` are
// seats.
pub type Game {
  pub readonly players: List<Player>,
  pub readonly host: Size,
  pub readonly turn: Size,
  pub readonly pace: Pace,
  pub readonly board: Board,
  pub readonly waiting_since: Moment,  // Once the game is over, this is when it ended.
  pub readonly round: Round? = none,   // A single game has none.
} where host < players.size and turn < players.size and board.stomachs.size == players.size
  claim @players.size <= max_players
  // The game never waits for the turn or the ruling of someone who has left.
  claim if @players.any(player => player.status != :left) {
    @players[@turn].status != :left and @players[@host].status != :left
  }
  // Only final scores are accepted, so a game can't finish while there's a rake or a ruling to
  // come.
  claim if @players.any(player => player.status == :accepted) {
    @board.tree.is_spent() and not @board.plays.any(play => play.is_disputed())
  }
  // A match's next game never starts while this one is in play.
  claim if @round?.next_id is not none { @players.all(player => player.status != :playing) }

pub Game is store.Row

pub fn Game.new(
  player_ids: [Text],
  host: Size,
  pace: Pace,
  tree: Tree,
  now: Moment,
  round: Round? = none,
) -> Game {
  require host < player_ids.size <= max_players and round?.next_id is none

  players = player_ids.map(id => Player { id })
  Game { players, host, turn: 0, pace, board: Board(tree, players.size), waiting_since: now, round }
}

pub fn Game.seat_of(self, user_id: Str) -> Size? {
  @players.find_where(player => player.id == user_id)
}

pub fn Game.seats_where(self, is_chosen: fn(Size) -> Bool) -> List<Size> {
  var seats = List<Size>()
  for seat in 0..@players.size {
    if is_chosen(seat) { seats.push(seat) }
  }

  seats
}

pub fn Game.is_practice(self) -> Bool { @players.size == 1 }

// What the game is waiting for.
pub type Phase = raking(seat: Size) | dispute | last_call | over

pub fn Game.phase(self) -> Phase {
  spec is_open = any player in @players { player.status == :playing }
  spec needs_ruling = any play in @board.plays { play.dispute?.verdict == :pending }
  spec can_rake = any rake: Rake { @board.tree.allows(rake) }
  claim match result {
    :raking(seat) => is_open and not needs_ruling and can_rake and seat == @turn
    :dispute => is_open and needs_ruling
    :last_call => is_open and not needs_ruling and not can_rake
    :over => not is_open
  }

  if @players.all(player => player.status != :playing) { return :over }
  if @board.plays.any(play => play.is_disputed()) { return :dispute }
  if @board.tree.is_spent() { :last_call } else { :raking(@turn) }
}

spec fn Game.has_say(self, seat: Size) -> Bool {
  @phase() != :over and @players.get(seat) is some(player) and player.status != :left
}

// Returns why the player in `seat` has no more say in the game, or none if they still have.
fn Game.exclusion(self, seat: Size) -> Str? {
  if @phase() is :over { return "The game is over." }
  if @players[seat].status is :left { return "You have left this game." }
  none
}

fn Game.check_taking_part(self, seat: Size) {
  if @exclusion(seat) is some(reason) { fail calls.invalid(reason) }
}

// The next seat round the table whose player hasn't left. It's `seat` again if there's no other.
fn next_seat(players: [Player], seat: Size) -> Size {
  require seat < players.size
  claim every other, player in players {
    is_passed = if seat < result { seat < other < result } else { other > seat or other < result }
    not is_passed or player.status == :left
  }

  if players[seat + 1..].find_where(player => player.status != :left) is some(offset) {
    return seat + 1 + offset
  }

  players.find_where(player => player.status != :left) else seat
}

fn replace_status(edit players: List<Player>, from: Status, to: Status) {
  claim players.size == old players.size
  claim every seat, was in old players {
    players[seat] == Player { ..was, status: if was.status == from { to } else { was.status } }
  }

  for edit player in players {
    if player.status == from { player.status = to }
  }
}

// ## Turns

// `tree` is the one that the player was looking at. An empty word swallows the whole rake.
pub data Move { tree: Tree, rake: Rake, word: List<Leaf> }

pub fn Game.play(edit self, seat: Size, move: Move, now: Moment) {
  claim if succeeds { old @turn == seat and old @board.tree == move.tree }
  claim if succeeds {
    @board.plays == old @board.plays + [Play { seat, rake: move.rake, word: move.word }]
  }

  claim if fails { identical(self, old self) }

  // Whoever's turn it is can always swallow a rake that the tree allows, so nobody gets stuck.
  claim if old @phase() == :raking(seat) and move.tree == old @board.tree {
    if move.tree.allows(move.rake) and move.word.is_empty() { succeeds }
  }

  // They can also play any word that the rake and their leftovers can spell.
  claim if old @phase() == :raking(seat) and move.tree == old @board.tree and move.word.size >= 2 {
    if move.tree.preview(move.rake) is some(raked) and every letter: Leaf {
      tally(move.word, letter) <= tally(raked, letter) + tally(old @board.stomachs[seat], letter)
    } {
      succeeds
    }
  }

  if move.tree != @board.tree {
    fail calls.invalid("The tree has changed since you saw it, so nothing was raked. Look again.")
  }

  @check_turn(seat)
  if 0 < move.word.size < min_word_size {
    fail calls.invalid("A word needs at least {min_word_size} letters.")
  }

  @board.play(seat, move.rake, move.word) catch problem {
    fail calls.invalid(match problem {
      TooDeep(_) => "That rake goes deeper than its shortest branch."
      Shortage(shortage) => shortage.explanation()
    })
  }

  @pass_turn(now)
}

fn Game.check_turn(self, seat: Size) {
  @check_taking_part(seat)
  match @phase() {
    :raking(turn) => if turn != seat { fail calls.invalid("It isn't your turn.") }
    :dispute => fail calls.invalid("A word has been challenged, so play waits for the host.")
    :last_call | :over => fail calls.invalid("No rake is possible any more.")
  }
}

fn Game.pass_turn(edit self, now: Moment) {
  @turn = next_seat(@players, @turn)
  @waiting_since = now
}
