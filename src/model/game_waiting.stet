// Who a game is waiting for, and moving on without them.
part of game

// Whether the game is waiting for this player.
pub fn Game.is_awaited(self, seat: Size) -> Bool {
  // The claims of `hurry` call this, so they wouldn't notice a mistake in it.
  claim if @phase() is :raking(_) { result == (seat == @turn) }
  claim if @phase() is :dispute { result == (seat == @host) }
  claim if @phase() is :last_call | :over { result == (@players.get(seat)?.status == :playing) }

  match @phase() {
    :raking(turn) => seat == turn
    :dispute => seat == @host
    :last_call => @players[seat].status is :playing
    :over => false
  }
}

pub fn Game.deadline(self) -> Moment { @waiting_since + @pace.patience }

// A phase comes round again, so it takes the deadline to tell one wait from another.
pub data Wait { phase: Phase, deadline: Moment }

pub fn Game.wait(self) -> Wait { Wait { phase: @phase(), deadline: @deadline() } }

// Returns why the player in `seat` can't move the game on, even once its deadline has passed.
pub fn Game.hurry_refusal(self, seat: Size) -> Str? {
  if @is_awaited(seat) { "The game is waiting for you." } else { @exclusion(seat) }
}

// Moves on without whoever has kept the game waiting. `seen` is what the player thought it was
// waiting for.
pub fn Game.hurry(edit self, seat: Size, seen: Wait, now: Moment) {
  claim if succeeds {
    now >= old @waiting_since + old @pace.patience and not old @is_awaited(seat)
  }

  // Nobody can hold a game up for longer than that.
  claim if old @has_say(seat) and not old @is_awaited(seat) and seen == old @wait() {
    if now >= old @waiting_since + old @pace.patience { succeeds and @phase() != seen.phase }
  }

  // A turn that's overdue is played with the topmost rake and no word, whoever moves it on.
  claim if succeeds and seen.phase is :raking(overdue) {
    (old @board.tree).topmost_rake() is some(rake)
      and @board.plays
        == old @board.plays + [Play { seat: overdue, rake, word: [], is_timed_out: true }]
  }

  // It puts nobody out of the game or out of hosting it, and only passes a turn that it has played.
  claim @host == old @host and @players.size == old @players.size and @round == old @round
  claim if succeeds { @players[@host].status != :left }
  claim every other, was in old @players {
    (@players[other].status == :left) == (was.status == :left)
  }

  claim @turn
    == if succeeds and seen.phase is :raking(_) {
      next_seat(@players, old @turn)
    } else {
      old @turn
    }

  // Nobody counts as having accepted scores that it has changed.
  claim @board == old @board or @players.all(player => player.status != :accepted)

  // Being slow to rule or to accept never costs anyone a word, or feeds them a leaf.
  claim if fails or seen.phase is not :raking(_) {
    @board.stomachs == old @board.stomachs and @board.tree == old @board.tree
  }

  if seen != @wait() { fail calls.invalid("The game has moved on already.") }
  if @hurry_refusal(seat) is some(reason) { fail calls.invalid(reason) }
  if now < @deadline() { fail calls.invalid("Their time isn't up yet.") }

  match seen.phase {
    :raking(_) => @time_out_turn(now)
    :dispute => @board.lapse_disputes()
    :last_call | :over => replace_status(edit @players, :playing, :accepted)
  }

  @waiting_since = now
}

fn Game.time_out_turn(edit self, now: Moment) {
  proved require not @board.tree.is_spent()

  rake = @board.tree.topmost_rake() else panic("the tree isn't spent")
  @board.play(@turn, rake, [], is_timed_out: true) catch _ { panic("any rake can be swallowed") }
  @pass_turn(now)
}

// Letting a turn's time run out leaves the game as a move of that player's own could have, so
// stalling never pays. Nothing calls this.
pub fn stalling_gains_nothing(game: Game, rival: Size, now: Moment) -> ProofOnly<Bool>
    fails nothing {
  claim result

  var stalled = copy game, own = copy game
  if game.phase() is not :raking(_) { return proof_only(true) }
  stalled.hurry(rival, game.wait(), now) catch _ { return proof_only(true) }

  last = stalled.board.plays.last() else return proof_only(false)
  move = Move { tree: game.board.tree, rake: last.rake, word: [] }
  own.play(game.turn, move, now) catch _ { return proof_only(false) }
  (stalled_scores, own_scores) = (stalled.scores(), own.scores())
  proof_only(
    stalled.board.tree == own.board.tree
      and stalled.board.stomachs == own.board.stomachs
      and stalled_scores == own_scores
      and stalled.wait() == own.wait()
  )
}
