import /share/tree { spelled, tree_of }

// Ann is the host, and goes first. The tips of the branches spell CAT and DOG.
pub fn sample_game(tree: Tree = tree_of("sc/ea/rt/xd/yo/zg")) -> Game {
  players = ["ann", "bo", "cy"].map(id => Player { id })
  Game {
    players,
    host: 0,
    turn: 0,
    pace: :live,
    board: Board(tree, 3),
    waiting_since: Moment.epoch(),
  }
}

// Makes a move on the tree as it is now.
pub fn make_move(edit game: Game, seat: Size, top: Int, depth: Int, word: Str) {
  move = Move { tree: game.board.tree, rake: Rake { top, depth }, word: spelled(word) }
  game.play(seat, move, Moment.epoch())
}

test "turns go round the table, and nobody plays out of turn" {
  var game = sample_game()
  for seat, top in [0, 3, 0] {
    expect make_move(edit game, (seat + each(1, 2)) % 3, top, 1, "") fails e
      and e.message == "It isn't your turn."
    make_move(edit game, seat, top, 1, "")
  }

  expect game.phase() == :raking(0)
}

test "a move that's refused says why, and changes nothing" {
  var game = sample_game()
  (depth, word, reason) = each(
    (3, "cat", "That rake goes deeper than its shortest branch."),
    (1, "cats", "You have no S."),
    (1, "tact", "You have only 1 leaf with T."),
    (1, "a", "A word needs at least 2 letters."),
  )
  expect make_move(edit game, 0, 0, depth, word) fails e and e.message == reason
  expect game == sample_game()
}

test "a move on an earlier tree is refused, even if it would still work" {
  var game = sample_game()
  seen = copy game.board.tree
  make_move(edit game, 0, 0, 1, "cat")
  move = Move { tree: seen, rake: Rake { top: 3, depth: 1 }, word: spelled("dog") }
  expect game.play(1, move, Moment.epoch()) fails e
    and e.message.starts_with("The tree has changed")
}

// Ann has spelled CAT, and Cy has challenged Bo's ODG.
pub fn disputed_game() -> Game {
  var game = sample_game()
  make_move(edit game, 0, 0, 1, "cat")
  make_move(edit game, 1, 3, 1, "odg")
  game.challenge(2, 1, Moment.epoch())
  game
}

test "play waits for a ruling, and a word that's struck out is swallowed" {
  var game = disputed_game()
  expect make_move(edit game, 2, 0, 1, "") fails e and e.message.contains("waits for the host")
  game.settle(0, 1, :strike, Moment.epoch())
  expect game.board.stomachs == [[], spelled("odg"), []] and game.board.score(1) == 0
  expect game.board.tree == tree_of("s/e/r/x/y/z") and game.phase() == :raking(2)
}

test "a word that's upheld keeps its points, and the matter is closed" {
  var game = disputed_game()
  game.settle(0, 1, :uphold, Moment.epoch())
  expect game.board.score(1) == 3 and game.board.stomachs[1].is_empty()
  expect game.challenge_refusal(0, 1) == "That word has already been challenged."
  expect game.settle(0, 1, :strike, Moment.epoch()) fails e
    and e.message.contains("isn't in dispute")
}

test "play waits until every dispute is settled" {
  var game = disputed_game()
  game.challenge(1, 0, Moment.epoch())
  game.settle(0, each(0, 1), :uphold, Moment.epoch())
  expect game.phase() == :dispute
}

test "a rival's word can be challenged until they rake again" {
  var game = sample_game(tree_of("abc/abc/abc/abc/abc/abc"))
  make_move(edit game, 0, 0, 1, "cc")
  make_move(edit game, 1, 3, 1, "")
  make_move(edit game, 2, 0, 1, "bb")
  expect game.challenge_refusal(1, 0) is none
  expect game.challenge_refusal(0, 0) == "You can't challenge your own word."
  expect game.challenge_refusal(0, each(1, 3)) == "There is no such word."
  make_move(edit game, 0, 3, 1, "")
  expect game.challenge_refusal(1, 0) == "It's too late, since its speller has raked again."
}
