// Accepting the final scores, leaving early, and who wins.
part of game

pub fn Game.scores(self) -> List<Int> {
  claim result.size == @players.size
  claim every seat, score in result { score == @board.score(seat) }

  List.filled_by(@players.size, seat => @board.score(seat))
}

pub fn Game.accept(edit self, seat: Size, seen_scores: [Int], now: Moment) {
  claim succeeds
    == (old @has_say(seat) and old @phase() == :last_call and seen_scores == old @scores())
  claim if succeeds { @players[seat].status == :accepted }

  @check_taking_part(seat)
  if @phase() != :last_call { fail calls.invalid("The scores aren't final yet.") }
  if seen_scores != @scores() {
    fail calls.invalid("The scores have changed since you saw them. Look again.")
  }

  @players[seat].status = :accepted
  if @phase() is :over { @waiting_since = now }
}

pub fn Game.leave(edit self, seat: Size, now: Moment) {
  claim succeeds == old @has_say(seat)
  claim if succeeds { @players[seat].status == :left }
  claim @board == old @board

  @check_taking_part(seat)
  held_up_play = @is_awaited(seat) and @phase() != :last_call
  @players[seat].status = :left
  if @turn == seat { @turn = next_seat(@players, seat) }
  if @host == seat { @host = next_seat(@players, seat) }

  // Whoever takes over a turn or a ruling gets the whole of the time for it.
  if held_up_play or @phase() is :over { @waiting_since = now }
}

// Of those who stayed to the end, everyone who has the highest score wins.
pub fn Game.is_winner(self, seat: Size) -> Bool {
  claim result
    == (every player in @players { player.status != :playing }
      and @players[seat].status != :left
      and every rival, player in @players {
        if player.status != :left { @board.score(seat) >= @board.score(rival) }
      })

  // Nobody is declared the winner while a rake or a ruling could still change the scores.
  claim if result {
    every rake: Rake { not @board.tree.allows(rake) }
  }

  claim if result {
    every play in @board.plays { play.dispute?.verdict != :pending }
  }

  @phase() is :over and @players[seat].status is :accepted and every rival, player in @players {
    player.status is :left or @board.score(rival) <= @board.score(seat)
  }
}

// Someone who practices alone has the highest score, but has beaten nobody.
pub fn Game.counts_as_win(self, seat: Size) -> Bool { not @is_practice() and @is_winner(seat) }

// Whether the game was played to its end, and wasn't just left by everyone.
pub fn Game.is_finished(self) -> Bool {
  claim result
    == (@players.all(it => it.status != :playing) and not @players.all(it => it.status == :left))

  @phase() is :over and @players.any(player => player.status is :accepted)
}

// A game that was played to its end has a winner, so long as its scores don't overflow.
pub proof fn finished_games_are_won(game: Game) {
  claim if game.is_finished() and game.scores() returns scores {
    if game.is_winner(best_seat(game.players, scores, scores.size)) returns has_won { has_won }
  }
}

// Of the first `count` seats, one with the best score among those who have accepted, if any has.
spec fn best_seat(players: [Player], scores: [Int], count: Int) -> Size {
  require 1 <= count <= players.size and scores.size == players.size
  claim result < count
  claim every seat in 0..count {
    if players[seat].status == :accepted {
      players[result].status == :accepted and scores[seat] <= scores[result]
    }
  }

  last = count - 1
  if last == 0 { return 0 }
  best = best_seat(players, scores, last)
  is_better = players[best].status != :accepted or scores[last] > scores[best]
  if players[last].status == :accepted and is_better { last } else { best }
}
