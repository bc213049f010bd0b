import /share/tree { spelled, tree_of }
import ./board { forged }

// Ann is the host, and goes first. The tips of the branches spell CAT and DOG.
pub fn sample_game(tree: Tree = tree_of("sc/ea/rt/xd/yo/zg")) -> Game {
  Game(["ann", "bo", "cy"], 0, :live, tree, Moment.epoch())
}

// Makes a move on the tree as it is now.
pub fn make_move(edit game: Game, seat: Size, top: Int, depth: Int, word: Str) {
  move = Move { tree: game.board.tree, rake: Rake { top, depth }, word: spelled(word) }
  game.play(seat, move, Moment.epoch())
}

test "turns go round the table, and nobody plays out of turn" {
  var game = sample_game()
  for seat, top in [0, 3, 0] {
    expect make_move(edit game, (seat + each(1, 2)) % 3, top, 1, "") fails e
      and e.message == "It isn't your turn."
    make_move(edit game, seat, top, 1, "")
  }

  expect game.phase() == :raking(0)
}

test "a move that's refused says why, and changes nothing" {
  var game = sample_game()
  (depth, word, reason) = each(
    (3, "cat", "That rake goes deeper than its shortest branch."),
    (1, "cats", "You have no S."),
    (1, "tact", "You have only 1 leaf with T."),
    (1, "a", "A word needs at least 2 letters."),
  )
  expect make_move(edit game, 0, 0, depth, word) fails e and e.message == reason
  expect game == sample_game()
}

test "a move on an earlier tree is refused, even if it would still work" {
  var game = sample_game()
  seen = copy game.board.tree
  make_move(edit game, 0, 0, 1, "cat")
  move = Move { tree: seen, rake: Rake { top: 3, depth: 1 }, word: spelled("dog") }
  expect game.play(1, move, Moment.epoch()) fails e
    and e.message.starts_with("The tree has changed")
}

// Ann has spelled CAT, and Cy has challenged Bo's ODG.
pub fn disputed_game() -> Game {
  var game = sample_game()
  make_move(edit game, 0, 0, 1, "cat")
  make_move(edit game, 1, 3, 1, "odg")
  game.challenge(2, 1, Moment.epoch())
  game
}

test "play waits for a ruling, and a word that's struck out is swallowed" {
  var game = disputed_game()
  expect make_move(edit game, 2, 0, 1, "") fails e and e.message.contains("waits for the host")
  game.settle(0, 1, :strike, Moment.epoch())
  expect game.board.stomachs == [[], spelled("odg"), []] and game.board.score(1) == 0
  expect game.board.tree == tree_of("s/e/r/x/y/z") and game.phase() == :raking(2)
}

test "a word that's upheld keeps its points, and the matter is closed" {
  var game = disputed_game()
  game.settle(0, 1, :uphold, Moment.epoch())
  expect game.board.score(1) == 3 and game.board.stomachs[1].is_empty()
  expect game.challenge_refusal(0, 1) == "That word has already been challenged."
  expect game.settle(0, 1, :strike, Moment.epoch()) fails e
    and e.message.contains("isn't in dispute")
}

test "play waits until every dispute is settled" {
  var game = disputed_game()
  game.challenge(1, 0, Moment.epoch())
  game.settle(0, each(0, 1), :uphold, Moment.epoch())
  expect game.phase() == :dispute
}

test "a rival's word can be challenged until they rake again" {
  var game = sample_game(tree_of("abc/abc/abc/abc/abc/abc"))
  make_move(edit game, 0, 0, 1, "cc")
  make_move(edit game, 1, 3, 1, "")
  make_move(edit game, 2, 0, 1, "bb")
  expect game.challenge_refusal(1, 0) is none
  expect game.challenge_refusal(0, 0) == "You can't challenge your own word."
  expect game.challenge_refusal(0, each(1, 3)) == "There is no such word."
  make_move(edit game, 0, 3, 1, "")
  expect game.challenge_refusal(1, 0) == "It's too late, since its speller has raked again."
}

// Ann has 6 points and a leftover, Bo has 3 and none, and Cy has 3 leftovers.
pub fn last_call_game() -> Game {
  var game = sample_game()
  make_move(edit game, 0, 0, 2, "crate")
  make_move(edit game, 1, 3, 1, "dog")
  make_move(edit game, 2, 3, 1, "")
  game
}

fn accept_all(edit game: Game, seats: [Size]) {
  for seat in seats { game.accept(seat, game.scores(), Moment.epoch()) }
}

pub fn finished_game() -> Game {
  var game = last_call_game()
  accept_all(edit game, [0, 1, 2])
  game
}

fn winners(game: Game) -> List<Int> { [0, 1, 2].filter(seat => game.is_winner(seat)) }

test "a game is over once no rake is possible and everyone has accepted the scores" {
  var fresh = sample_game(), game = last_call_game()
  expect accept_all(edit fresh, [0]) fails e and e.message == "The scores aren't final yet."
  expect game.phase() == :last_call and game.scores() == [4, 3, -6]
  accept_all(edit game, [2, 0])
  expect winners(game).is_empty() and game.is_awaited(1) and not game.is_awaited(0)
  accept_all(edit game, [1])
  expect winners(game) == [0] and game.challenge_refusal(1, 0) == "The game is over."
  expect game.leave(0, Moment.epoch()) fails e and e.message == "The game is over."
}

test "a last word that's struck out is all leftovers, and the scores are accepted afresh" {
  var game = last_call_game()
  accept_all(edit game, [0, 2])
  game.challenge(1, 0, Moment.epoch())
  game.settle(0, 0, :strike, Moment.epoch())
  expect game.scores() == [-12, 3, -6] and game.players.all(player => player.status is :playing)
  expect game.accept(0, [4, 3, -6], Moment.epoch()) fails e and e.message.contains("have changed")
}

test "equal scores share the win" {
  var game = sample_game(tree_of("c/a/t/d/o/g"))
  make_move(edit game, 0, 0, 1, "cat")
  make_move(edit game, 1, 3, 1, "dog")
  accept_all(edit game, [0, 1, 2])
  expect winners(game) == [0, 1]
}

test "someone who leaves can't win, or keep the next best from winning" {
  var game = last_call_game()
  accept_all(edit game, [1, 2])
  game.leave(0, Moment.epoch())
  expect winners(game) == [1]
}

test "turns and hosting pass over those who have left, until nobody is left to win" {
  var game = sample_game()
  game.leave(0, Moment.epoch())
  expect (game.turn, game.host) == (1, 1)
  make_move(edit game, 1, 0, 1, "cat")
  expect game.challenge_refusal(0, 0) == "You have left this game."
  make_move(edit game, 2, 3, 1, "dog")
  expect game.phase() == :raking(1)
  for seat in [1, 2] { game.leave(seat, Moment.epoch()) }
  expect game.phase() == :over and winners(game).is_empty()
}

const late = Moment.epoch() + 3m

test "a turn can be moved on by a rival once its time is up, and only once" {
  var game = sample_game()
  first_turn = Wait { phase: :raking(0), deadline: late }
  expect game.hurry(1, first_turn, late - 1ms) fails e and e.message == "Their time isn't up yet."
  expect game.hurry(0, first_turn, late) fails e and e.message == "The game is waiting for you."
  game.hurry(2, first_turn, late)
  expect game.phase() == :raking(1) and game.deadline() == late + 3m
  expect game.hurry(2, first_turn, late + 1h) fails e and e.message.contains("moved on already")
}

// Ann has spelled CAT, and it's her turn again. The branches have 5, 0, 4, 4, 2 and 6 leaves, and
// the tips of the third to the fifth spell DOG.
pub fn uneven_game() -> Game {
  var game = sample_game(tree_of("aaaaac/a/bbbdt/eeeoxx/fgxx/hhhhhhxx"))
  make_move(edit game, 0, 0, 1, "cat")
  for seat in [1, 2] { make_move(edit game, seat, 3, 1, "") }
  game
}

test "an overdue player swallows the topmost rake, which counts as their own" {
  var game = uneven_game()
  expect game.board.tree.branches.map(branch => branch.size) == [5, 0, 4, 4, 2, 6]
  expect game.challenge_refusal(1, 0) is none

  game.hurry(2, game.wait(), late)
  expect game.board.tree.branches.map(branch => branch.size) == [5, 0, 3, 3, 1, 6]
  expect game.board.stomachs == [spelled("dog"), spelled("xxx"), spelled("xxx")]
  expect game.scores() == [3, 0, 0]
  expect game.wait() == Wait { phase: :raking(1), deadline: late + 3m }
  expect game.board.plays.map(play => play.is_timed_out) == [false, false, false, true]
  expect game.challenge_refusal(each(1, 2), 0)
    == "It's too late, since its speller has raked again."
  expect game.challenge_refusal(1, 3) == "There is no such word."
}

// The game above has just one rake left, so its turn wouldn't come round again.
test "the leaves that a player had to swallow can be spelled on their next turn" {
  var game = sample_game(tree_of("xxc/xxa/xxt/d/o/g"))
  game.hurry(1, game.wait(), late)
  make_move(edit game, 1, 3, 1, "")
  make_move(edit game, 2, 0, 1, "")
  make_move(edit game, 0, 0, 1, "cat")
  expect game.board.word_points(0) == 3 and game.board.stomachs[0] == spelled("xxx")
}

// Ann leads Bo by 56 to 50, and both have empty stomachs. It's her turn, and only P, D and W are
// left.
fn bad_last_rake() -> Game {
  rows = ["p", "d", "w", "e", "e", "e"].map(first => first + "e".repeat(11))
  var game = Game(["ann", "bo"], 0, :live, tree_of(rows.join("/")), Moment.epoch())
  for depth in [3, 3, 3, 2] {
    make_move(edit game, 0, 3, 3, "e".repeat(9))
    make_move(edit game, 1, 0, depth, "e".repeat(3 * depth))
  }

  game
}

test "a player who lets their time run out swallows the last rake, and their rival doesn't" {
  var game = bad_last_rake()
  expect game.scores() == [56, 50]
  expect game.hurry(1, game.wait(), late - 1ms) fails e and e.message == "Their time isn't up yet."
  expect game == bad_last_rake()

  game.hurry(1, game.wait(), late)
  expect game.board.tree == tree_of("/////") and game.board.stomachs == [spelled("pdw"), []]
  expect game.phase() == :last_call and game.scores() == [50, 50]
  accept_all(edit game, [0, 1])
  expect game.is_winner(0) and game.is_winner(1)
}

test "a late move is still good if nobody has moved the game on" {
  var game = sample_game()
  game.play(
    0,
    Move { tree: game.board.tree, rake: Rake { top: 0, depth: 1 }, word: [] },
    late + 99h,
  )
  expect game.deadline() == late + 99h + 3m
}

test "if the host doesn't rule in time, the words stand and nobody loses a turn" {
  var game = disputed_game()
  game.challenge(1, 0, Moment.epoch())
  game.hurry(1, Wait { phase: :dispute, deadline: late }, late)
  expect game.phase() == :raking(2) and game.scores() == [3, 3, 0]
  expect game.board.tree == tree_of("s/e/r/x/y/z") and game.board.stomachs == [[], [], []]
}

test "whoever has accepted the scores can finish without those who haven't" {
  var game = last_call_game()
  game.leave(2, Moment.epoch())
  expect game.hurry(1, Wait { phase: :last_call, deadline: late }, late) fails e
    and e.message == "The game is waiting for you."
  accept_all(edit game, [1])
  game.hurry(1, Wait { phase: :last_call, deadline: late }, late)
  expect game.players.map(player => player.status) == [:accepted, :accepted, :left]
  expect winners(game) == [0]
}

test "the host gets the whole of the time to rule, and so does the next player to rake" {
  var game = sample_game()
  make_move(edit game, 0, 0, 1, "cat")
  game.challenge(1, 0, late)
  expect game.deadline() == late + 3m
  game.settle(0, 0, :uphold, late + 2m)
  expect game.deadline() == late + 5m
}

test "leaving restarts the clock only if the game was waiting for whoever left" {
  var game = sample_game()
  game.leave(2, late)
  expect game.deadline() == late
  game.leave(0, late)
  expect game.deadline() == late + 3m
}

// ## Changes that no method makes, for state_rules.tests

pub fn force_host(edit game: Game, host: Size) { game = Game { ..game, host } }

pub fn force_turn(edit game: Game, turn: Size) { game = Game { ..game, turn } }

pub fn force_clock(edit game: Game, waiting_since: Moment, pace: Pace = :live) {
  game = Game { ..game, waiting_since, pace }
}

pub fn force_player(edit game: Game, seat: Size, id: Str) {
  var players = copy game.players
  players[seat] = Player { id }
  game = Game { ..game, players }
}

pub fn force_tree(edit game: Game, tree: Str) {
  board = forged(game.board, tree_of(tree), game.board.stomachs, game.board.plays)
  game = Game { ..game, board }
}

// The stomachs are by seat, with a slash after all but the last.
pub fn force_stomachs(edit game: Game, stomachs: Str) {
  by_seat = stomachs.split('/').list().map(stomach => spelled(stomach))
  game = Game { ..game, board: forged(game.board, game.board.tree, by_seat, game.board.plays) }
}

pub fn force_play(edit game: Game, number: Size, change: fn(edit Play)) {
  var plays = copy game.board.plays
  change(edit plays[number])
  game = Game { ..game, board: forged(game.board, game.board.tree, game.board.stomachs, plays) }
}

// Swallows a rake for whoever's turn it is, whatever the game is waiting for.
pub fn force_rake(edit game: Game, top: Int) {
  game.board.play(game.turn, Rake { top, depth: 1 }, []) catch _ { panic("that rake is too deep") }
  game.pass_turn(Moment.epoch())
}

pub fn force_status(edit game: Game, seats: [Size], status: Status) {
  var players = copy game.players
  for seat in seats { players[seat].status = status }
  game = Game { ..game, players }
}

pub fn force_round(edit game: Game, round: Round?) { game = Game { ..game, round } }
