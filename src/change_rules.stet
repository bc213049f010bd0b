// How a saved row may change, which state_rules.stet asks after every mutation. A row is given as
// it was `before` the change and as it is `after`, and `now` is the time. None of these functions
// calls the code that makes the changes, so that a slip there isn't repeated here.
import time
import /share/leaves { Leaf, alphabet }
import /share/tree { branch_count }
import ./model/board { Board, Dispute, Play, Verdict }
import ./model/game { Game, Player, Round, Score }
import ./model/lobby { Lobby }
import ./model/usage { Usage, max_daily_games, max_daily_messages }
import ./roles { Role }

// ## Names

pub fn may_set_name(user_id: Str, rank: Int, member_id: Str) -> Bool {
  member_id == user_id or rank >= Role.staff.rank()
}

// ## Lobbies

pub fn may_change_lobby(user_id: Str, before: Lobby?, after: Lobby?) -> Bool {
  match (before, after) {
    (none, none) => true
    (none, some(opened)) => opened.host_id == user_id and opened.guest_ids.is_empty()
    (some(closed), none) => closed.host_id == user_id
    (some(old_lobby), some(new_lobby)) => may_edit_lobby(user_id, old_lobby, new_lobby)
  }
}

fn may_edit_lobby(user_id: Str, before: Lobby, after: Lobby) -> Bool {
  after.host_id == before.host_id
    and after.guest_ids.all(id => id == user_id or before.guest_ids.has(id))
    and seats_nobody_twice(before, after)
    and (before.host_id == user_id or leaves_others_alone(user_id, before, after))
}

// A game would wait for a second seat that its player can't play from.
fn seats_nobody_twice(before: Lobby, after: Lobby) -> Bool {
  has_repeat(before) or not has_repeat(after)
}

fn has_repeat(lobby: Lobby) -> Bool {
  any place, id in lobby.guest_ids { id == lobby.host_id or lobby.guest_ids[..place].has(id) }
}

fn leaves_others_alone(user_id: Str, before: Lobby, after: Lobby) -> Bool {
  after.code == before.code
    and after.pace == before.pace
    and after.contest == before.contest
    and after.rematch_of == before.rematch_of
    and before.guest_ids.all(id => id == user_id or after.guest_ids.has(id))
}

// A game's players are offered its rematch, so a stranger mustn't be able to open one. In a match,
// only the last game has one.
pub fn may_offer_rematch(user_id: Str, played: Game?) -> Bool {
  played is some(game)
    and not is_open(game)
    and game.round?.next_id is none
    and game.players.any(player => player.id == user_id)
}

// ## Starts

// Every new game does, apart from a match's next one, which `follows` is for.
pub fn needs_lobby(before: Game?, after: Game?) -> Bool {
  before is none and after?.previous_id() is none
}

pub fn may_start(user_id: Str, gathered: Lobby?, started: Game?) -> Bool {
  (some(lobby), some(game)) = (gathered, started) else return false
  lobby.host_id == user_id
    and game.players[game.host].id == user_id
    and game.players.size == 1 + lobby.guest_ids.size
    and lobby.guest_ids.all(id => game.players.any(player => player.id == id))
    and game.players.all(player => player.id == user_id or lobby.guest_ids.has(player.id))
}

// A game starts at its lobby's pace. If that's for a match, it's the first game, and has rivals.
pub fn starts_afresh(now: Moment, gathered: Lobby?, started: Game?) -> Bool {
  (some(lobby), some(game)) = (gathered, started) else return false
  game.pace == lobby.pace and is_fresh(now, game) and match lobby.contest {
    :single_game => game.round is none
    :full_match => game.round == Round {} and game.players.size >= 2
  }
}

// The first seat has a whole clock, the tree is whole, and nothing is eaten or accepted.
pub fn is_fresh(now: Moment, game: Game) -> Bool {
  game.turn == 0
    and game.waiting_since == now
    and game.players.all(player => player.status is :playing)
    and game.board.tree == game.board.planted
    and game.board.stomachs.all(stomach => stomach.is_empty())
    and game.board.plays.is_empty()
}

// ## Any edit of a game

// Nobody joins a game once it has started, or is moved to another seat, and no game is deleted.
// Someone who has left is no longer a player.
pub fn is_by_a_player(user_id: Str, before: Game, after: Game?) -> Bool {
  game = after else return false
  before.players.any(player => player.id == user_id and player.status != :left)
    and game.players.size == before.players.size
    and every seat, player in before.players { game.players[seat].id == player.id }
}

// What one mutation did to a game. `seat` is that of the player who called it.
pub data GameEdit { seat: Size, now: Moment, before: read Game, after: read Game }

pub fn GameEdit.was_open(self) -> Bool { is_open(@before) }

fn GameEdit.adds_play(self) -> Bool { @after.board.plays.size > @before.board.plays.size }
fn GameEdit.is_overdue(self) -> Bool { @now >= @before.waiting_since + @before.pace.patience }

fn has_open_dispute(game: Game) -> Bool {
  game.board.plays.any(play => play.dispute?.verdict == :pending)
}

fn awaits_rake(game: Game) -> Bool {
  not has_open_dispute(game) and not game.board.tree.is_spent()
}

fn has_left(game: Game, seat: Size) -> Bool { game.players.get(seat)?.status == :left }
fn is_open(game: Game) -> Bool { game.players.any(player => player.status is :playing) }

// ## Rakes and words

// Either the tree is as it was, or the player whose turn it was has one more play, and the tree
// has lost just that play's rake. Its word is empty, or has at least two letters.
pub fn GameEdit.rakes_fairly(self) -> Bool {
  (old_board, new_board) = (@before.board, @after.board)
  if new_board.planted != old_board.planted { return false }
  if new_board.plays.size == old_board.plays.size { return new_board.tree == old_board.tree }
  if new_board.plays.size != old_board.plays.size + 1 { return false }

  play = new_board.plays[old_board.plays.size]
  play.seat == @before.turn
    and (if play.is_timed_out { @may_time_out(play) } else { @seat == @before.turn })
    and play.word.size != 1
    and every branch in 0..branch_count {
      row = old_board.tree.branches[branch]
      taken = if play.rake.top <= branch <= play.rake.top + 2 { play.rake.depth } else { 0 }
      taken <= row.size and new_board.tree.branches[branch] == row[..row.size - taken]
    }
}

// A rival only rakes for a player whose time is up, and has no choice in it. There's no word, the
// rake is one leaf deep, and every three branches that begin higher up include a bare one.
fn GameEdit.may_time_out(self, play: Play) -> Bool {
  branches = @before.board.tree.branches
  @seat != @before.turn
    and @is_overdue()
    and play.word.is_empty()
    and play.rake.depth == 1
    and every top in 0..play.rake.top {
      branches[top].is_empty() or branches[top + 1].is_empty() or branches[top + 2].is_empty()
    }
}

// No play is rewritten or dropped, and a word is only struck out by the host, while it's in
// dispute.
pub fn GameEdit.keeps_words(self) -> Bool {
  every number, old_play in @before.board.plays {
    @after.board.plays.get(number) is some(new_play)
      and (new_play.seat, new_play.rake) == (old_play.seat, old_play.rake)
      and new_play.word == old_play.word
      and new_play.is_timed_out == old_play.is_timed_out
      and (new_play.is_struck() == old_play.is_struck()
        or (@seat == @before.host and old_play.is_disputed()))
  }
}

// The player whose turn it was gets what the tree has lost, and otherwise a player's leaves only
// move between their own stomach and their own words. So a word comes from the rake and its
// speller's leftovers.
pub fn GameEdit.keeps_leaves(self) -> Bool {
  @after.board.stomachs.size == @before.board.stomachs.size
    and alphabet.all(letter => keeps_letter(@before.board, @after.board, @before.turn, letter))
}

fn keeps_letter(before: Board, after: Board, raker: Size, letter: Leaf) -> Bool {
  require after.stomachs.size == before.stomachs.size

  raked = before.tree.tally(letter) - after.tree.tally(letter)
  every seat in 0..before.stomachs.size {
    after.eaten(seat, letter) - before.eaten(seat, letter) == if seat == raker { raked } else { 0 }
  }
}

// ## Disputes

// A word is challenged by a rival, in their own name, and only until its speller rakes again.
pub fn GameEdit.challenges_fairly(self) -> Bool {
  plays = @before.board.plays
  every number, new_play in @after.board.plays {
    new_play.dispute is none
      or plays.get(number)?.dispute is not none
      or (new_play.dispute == Dispute { challenger: @seat, verdict: :pending }
        and number < plays.size
        and new_play.seat != @seat
        and not new_play.word.is_empty()
        and every later in number + 1..plays.size { plays[later].seat != new_play.seat })
  }
}

// A dispute is never withdrawn, and once it has been settled it never changes.
pub fn GameEdit.settles_fairly(self) -> Bool {
  every number, play in @before.board.plays {
    play.dispute is not some(old_dispute)
      or (@after.board.plays.get(number)?.dispute is some(new_dispute)
        and new_dispute.challenger == old_dispute.challenger
        and (new_dispute.verdict == old_dispute.verdict
          or (old_dispute.verdict is :pending and @may_give(new_dispute.verdict))))
  }
}

fn GameEdit.may_give(self, verdict: Verdict) -> Bool {
  match verdict {
    :upheld(judge) | :struck(judge) => @seat == @before.host and judge == @seat
    :lapsed => @seat != @before.host and @is_overdue()
    :pending => false
  }
}

pub fn GameEdit.waits_for_rulings(self) -> Bool {
  not @adds_play() or not (has_open_dispute(@before) or has_open_dispute(@after))
}

// ## Leaving and ending

// Only a player can take themselves out of a game. The hosting only moves when the host has left,
// and then to the next player.
pub fn GameEdit.leaves_freely(self) -> Bool {
  (if has_left(@after, @before.host) {
    goes_to_next(@after, @before.host, @after.host)
  } else {
    @after.host == @before.host
  })
    and every seat, player in @before.players {
      if player.status is :left {
        has_left(@after, seat)
      } else {
        not has_left(@after, seat) or seat == @seat
      }
    }
}

// A player accepts the scores for themselves, or else a rival who has accepted them does once the
// time is up. That's only undone by a challenge.
pub fn GameEdit.accepts_fairly(self) -> Bool {
  may_hurry = @is_overdue() and @before.players.get(@seat)?.status == :accepted
  every seat, player in @before.players {
    match (player.status, @after.players.get(seat)?.status) {
      (:playing, some(:accepted)) => seat == @seat or may_hurry
      (:accepted, some(:playing)) => has_open_dispute(@after)
      else => true
    }
  }
}

// A game ends when everyone who is still in it has accepted the scores. Nobody counts as having
// done that while a rake is possible or a word is in dispute, or once the board has changed.
pub fn GameEdit.ends_fairly(self) -> Bool {
  @after.players.all(player => player.status != :accepted)
    or (@after.board.tree.is_spent()
      and not has_open_dispute(@after)
      and @after.board == @before.board)
}

// ## Turns and time

// The turn goes to the next player after a rake, or when its holder leaves. Otherwise it stays, so
// nobody who is still in the game can get out of a rake.
pub fn GameEdit.passes_turn_fairly(self) -> Bool {
  if @adds_play() or has_left(@after, @before.turn) {
    goes_to_next(@after, @before.turn, @after.turn)
  } else {
    @after.turn == @before.turn
  }
}

// Whether going round the table from one seat to the other only passes over those who have left.
fn goes_to_next(game: Game, from: Size, to: Size) -> Bool {
  every seat, player in game.players {
    is_between = if from < to { from < seat < to } else { seat > from or seat < to }
    not is_between or player.status is :left
  }
}

// Each wait gets the whole of the time that the host chose. Nobody can shorten it, or put it off.
pub fn GameEdit.keeps_time(self) -> Bool {
  is_new_wait = @after.board.plays != @before.board.plays
    or (awaits_rake(@before) and @after.turn != @before.turn)
    or (has_open_dispute(@before) and @after.host != @before.host)
    or not is_open(@after)
  @after.pace == @before.pace
    and @after.waiting_since == if is_new_wait { @now } else { @before.waiting_since }
}

// ## Matches

// A game stays in its match, or out of any, and the results before it are never rewritten. It names
// a next game just when it's over with two players left, of whom one has yet to lead.
pub fn GameEdit.goes_on_fairly(self) -> Bool {
  old_round = @before.round else return @after.round is none
  new_round = @after.round else return false
  new_round.earlier == old_round.earlier and (new_round.next_id is not none) == must_go_on(@after)
}

pub fn must_go_on(game: Game) -> Bool {
  game.round is not none
    and not is_open(game)
    and game.players.count(player => player.status != :left) >= 2
    and game.players.any(player => may_lead(game, player))
}

// Nobody leads a game after leaving, or leads two.
fn may_lead(ended: Game, player: Player) -> Bool {
  player.status != :left
    and player.id != ended.players[0].id
    and not ended.earlier().any(game => game.scores.first()?.player_id == player.id)
}

// For the game that `ended_id` names as its next. It has to be new, and to name that one in turn.
pub fn is_added_as_next(ended_id: Str, before: Game?, after: Game?) -> Bool {
  before is none and after is some(next) and next.previous_id() == ended_id
}

// For the game that a new one, `next_id`, follows. It had no next game, and now names that one.
pub fn is_linked_to(next_id: Str, before: Game?, after: Game?) -> Bool {
  before is some(played) and played.round?.next_id is none and after?.round?.next_id == next_id
}

// A match's next game starts afresh, with the pace and the host that the last one ended with.
pub fn follows(now: Moment, ended: Game, next: Game) -> Bool {
  is_fresh(now, next)
    and next.round?.next_id is none
    and next.pace == ended.pace
    and next.players[next.host].id == ended.players[ended.host].id
    and keeps_circle(ended, next)
    and carries_results(ended, next)
}

// It seats just those who stayed, in the same circle, from the first of them who has yet to lead.
pub fn keeps_circle(ended: Game, next: Game) -> Bool {
  leader = ended.players.find_where(player => may_lead(ended, player)) else return false
  stayed = (ended.players[leader..] + ended.players[..leader]).filter(it => it.status != :left)
  next.players.size == stayed.size
    and every seat, player in next.players { player.id == stayed[seat].id }
}

// Totals are added up from these results, so each has to be what its game ended with.
pub fn carries_results(ended: Game, next: Game) -> Bool {
  (before, after) = (ended.earlier(), next.earlier())
  if after.size != before.size + 1 or after[..before.size] != before { return false }
  scores = after[before.size].scores
  scores.size == ended.players.size and every seat, player in ended.players {
    scores[seat] == Score {
      player_id: player.id,
      points: ended.board.score(seat),
      has_won: ended.is_winner(seat),
    }
  }
}

// ## Messages

// A message is only ever added, by its author, to a game that they're in. `author_id` is none if
// the message has been removed, or belongs to another game.
pub fn may_speak(user_id: Str, is_new: Bool, author_id: Str?, game: Game?) -> Bool {
  is_new
    and author_id == user_id
    and game is some(played)
    and played.players.any(player => player.id == user_id)
}

// ## Daily limits

// How many of its host's games for the day this one uses. A match's first counts for them all.
pub fn counts_as(game: Game) -> Int {
  round = game.round else return 1
  if round.earlier.is_empty() { game.players.size } else { 0 }
}

// The `games` and `messages` that a change adds are counted for its caller, and fit in their day.
pub fn counts_usage(
  now: Moment,
  before: Usage?,
  after: Usage?,
  games: i128,
  messages: Int,
) -> Bool {
  (old_games, old_messages) = counts_on(time.date(now), before)
  (new_games, new_messages) = counts_on(time.date(now), after)
  new_games == old_games + games
    and new_messages == old_messages + messages
    and (games <= 0 or new_games <= max_daily_games)
    and (messages <= 0 or new_messages <= max_daily_messages)
}

fn counts_on(day: time.Date, saved: Usage?) -> (Int, Int) {
  if saved is some(used) and used.day == day { (used.games, used.messages) } else { (0, 0) }
}
