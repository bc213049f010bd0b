// Plays games at random, and after each step compares them with a plain count of the leaves and the
// points.
import random
import /share/tree { Rake }
import ./game { Game, Move }
import ./planting

type Step = play(Rake, word_size: u8) | challenge | uphold | strike | accept | hurry | leave

test "no leaf is lost or made, and the scores add up" (seed: Int, steps: List<(u8, Step)>) {
  var rng = random.new(seed)
  var game = Game(["ann", "bo", "cy"], 1, :live, planting.plant(edit rng, 1), Moment.epoch())
  for (who, step) in steps {
    before = copy game
    take_step(edit game, who % 3, step) catch _ { expect game == before }
    expect all_leaves(game) == game.board.planted.branches.flat_map(branch => branch).sorted()
    expect game.scores() == [0, 1, 2].map(seat => counted_score(game, seat))

    // Whoever stays in the game only gets rid of the turn by raking.
    if game.turn != before.turn and game.players[before.turn].status != :left {
      expect game.board.plays[before.board.plays.size..].map(play => play.seat) == [before.turn]
    }
  }

  // However it has gone so far, the game can be played to its end.
  for _ in 0..40 { nudge(edit game) }
  expect game.phase() == :over
  expect game.scores() == [0, 1, 2].map(seat => counted_score(game, seat))
}

fn take_step(edit game: Game, seat: Size, step: Step) {
  now = game.deadline()
  disputed = game.board.plays.find_where(play => play.is_disputed()) else 0
  match step {
    :play(rake, word_size) => {
      hand = game.board.stomachs[game.turn] + (game.board.tree.preview(rake) else [])
      word = hand[..min(Int(word_size % 10), hand.size)]
      game.play(game.turn, Move { tree: game.board.tree, rake, word }, now)
    }
    :challenge => game.challenge(seat, max(0, game.board.plays.size - 1), now)
    :uphold => game.settle(game.host, disputed, :uphold, now)
    :strike => game.settle(game.host, disputed, :strike, now)
    :accept => game.accept(seat, game.scores(), now)
    :hurry => game.hurry(seat, game.wait(), now)
    :leave => game.leave(seat, now)
  }
}

// Has whoever the game is waiting for do the least that they can.
fn nudge(edit game: Game) {
  seat = [0, 1, 2].first_where(seat => game.is_awaited(seat)) else return
  rakes = [0, 1, 2, 3].map(top => Rake { top, depth: 1 })
  step: Step = match game.phase() {
    :raking(_) => :play(rakes.first_where(rake => game.board.tree.allows(rake)) else never, 0)
    :dispute => :uphold
    :last_call | :over => :accept
  }

  take_step(edit game, seat, step)
}

fn all_leaves(game: Game) -> List<u8> {
  var found = List<u8>()
  for branch in game.board.tree.branches { found.extend(branch) }
  for stomach in game.board.stomachs { found.extend(stomach) }
  for play in game.board.plays {
    if play.dispute?.verdict is not some(:struck(_)) { found.extend(play.word) }
  }

  found.sorted()
}

fn counted_score(game: Game, seat: Int) -> Int {
  var points = 0, leftovers = 0
  for play in game.board.plays.filter(play => play.seat == seat) {
    size = if play.dispute?.verdict is some(:struck(_)) { 0 } else { play.word.size }
    points += [0, 0, 2, 3, 4, 6, 8, 10, 12, 14][size]
    leftovers += 3 * play.rake.depth - size
  }

  branches = game.board.tree.branches
  can_rake = [0, 1, 2, 3].any(top => branches[top..top + 3].all(branch => branch.size > 0))
  if can_rake { points } else { points - 2 * leftovers }
}
