import /share/tree { spelled, tree_of }

fn sample_board() -> Board { Board(tree_of("sc/ea/rt/xd/yo/zg"), 2) }

test "a word is spelled from the rake and the player's own leftovers" {
  var board = sample_board()
  board.play(0, Rake { top: 0, depth: 1 }, spelled("at"))
  expect board.stomachs == [spelled("c"), []]
  expect board.play(1, Rake { top: 3, depth: 1 }, spelled("cod")) fails Shortage { letter: 'C', .. }
  board.play(0, Rake { top: 3, depth: 1 }, spelled("cod"))
  expect board.stomachs == [spelled("g"), []] and board.tree == tree_of("s/e/r/x/y/z")
}

test "a rake isn't made if its word can't be spelled, nor a word if its rake is too deep" {
  var board = sample_board()
  expect board.play(0, Rake { top: 0, depth: 1 }, spelled("cats")) fails Shortage { .. }
  expect board.play(0, Rake { top: 0, depth: 3 }, spelled("cat")) fails TooDeep {}
  expect board == sample_board()
}

test "leftovers only count once no rake is possible" {
  var board = sample_board()
  board.play(0, Rake { top: 0, depth: 2 }, spelled("crate"))
  board.play(1, Rake { top: 3, depth: 1 }, [])
  expect (board.score(0), board.score(1)) == (6, 0)
  board.play(0, Rake { top: 3, depth: 1 }, [])
  expect (board.score(0), board.score(1)) == (6 - 2 * 4, -2 * 3)
}

// ## Changes that no method makes, for state_rules.tests

pub fn forged(board: Board, tree: Tree, stomachs: List<List<Leaf>>, plays: List<Play>) -> Board {
  Board { ..board, tree, stomachs, plays }
}
