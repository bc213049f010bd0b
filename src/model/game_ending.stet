// Accepting the final scores, leaving early, and who wins.
part of game

pub fn Game.scores(self) -> List<Int> { List.filled_by(@players.size, seat => @board.score(seat)) }

pub fn Game.accept(edit self, seat: Size, seen_scores: [Int], now: Moment) {
  @check_taking_part(seat)
  if @phase() != :last_call { fail calls.invalid("The scores aren't final yet.") }
  if seen_scores != @scores() {
    fail calls.invalid("The scores have changed since you saw them. Look again.")
  }

  @players[seat].status = :accepted
  if @phase() is :over { @waiting_since = now }
}

pub fn Game.leave(edit self, seat: Size, now: Moment) {
  @check_taking_part(seat)
  held_up_play = @is_awaited(seat) and @phase() != :last_call
  @players[seat].status = :left
  if @turn == seat { @turn = next_seat(@players, seat) }
  if @host == seat { @host = next_seat(@players, seat) }

  // Whoever takes over a turn or a ruling gets the whole of the time for it.
  if held_up_play or @phase() is :over { @waiting_since = now }
}

// Of those who stayed to the end, everyone who has the highest score wins.
pub fn Game.is_winner(self, seat: Size) -> Bool {
  @phase() is :over and @players[seat].status is :accepted and every rival, player in @players {
    player.status is :left or @board.score(rival) <= @board.score(seat)
  }
}

// Whether the game was played to its end, and wasn't just left by everyone.
pub fn Game.is_finished(self) -> Bool {
  @phase() is :over and @players.any(player => player.status is :accepted)
}
