import /share/tree { spelled, tree_of }

// Ann is the host, and goes first. The tips of the branches spell CAT and DOG.
pub fn sample_game(tree: Tree = tree_of("sc/ea/rt/xd/yo/zg")) -> Game {
  players = ["ann", "bo", "cy"].map(id => Player { id })
  Game {
    players,
    host: 0,
    turn: 0,
    pace: :live,
    board: Board(tree, 3),
    waiting_since: Moment.epoch(),
  }
}

// Makes a move on the tree as it is now.
pub fn make_move(edit game: Game, seat: Size, top: Int, depth: Int, word: Str) {
  move = Move { tree: game.board.tree, rake: Rake { top, depth }, word: spelled(word) }
  game.play(seat, move, Moment.epoch())
}

test "turns go round the table, and nobody plays out of turn" {
  var game = sample_game()
  for seat, top in [0, 3, 0] {
    expect make_move(edit game, (seat + each(1, 2)) % 3, top, 1, "") fails e
      and e.message == "It isn't your turn."
    make_move(edit game, seat, top, 1, "")
  }

  expect game.phase() == :raking(0)
}

test "a move that's refused says why, and changes nothing" {
  var game = sample_game()
  (depth, word, reason) = each(
    (3, "cat", "That rake goes deeper than its shortest branch."),
    (1, "cats", "You have no S."),
    (1, "tact", "You have only 1 leaf with T."),
    (1, "a", "A word needs at least 2 letters."),
  )
  expect make_move(edit game, 0, 0, depth, word) fails e and e.message == reason
  expect game == sample_game()
}

test "a move on an earlier tree is refused, even if it would still work" {
  var game = sample_game()
  seen = copy game.board.tree
  make_move(edit game, 0, 0, 1, "cat")
  move = Move { tree: seen, rake: Rake { top: 3, depth: 1 }, word: spelled("dog") }
  expect game.play(1, move, Moment.epoch()) fails e
    and e.message.starts_with("The tree has changed")
}
