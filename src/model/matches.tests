// Plays whole matches, with players leaving at random, and compares each game with a plain account
// of the match that's kept on the side.
import /share/tree { Rake, tree_of }
import ./game { Game, Move, Progress, Round, make_move }

const start = Moment.epoch()

// The first game of a match for Ann, Bo and Cy, which Bo hosts.
pub fn first_game() -> Game {
  Game(["ann", "bo", "cy"], 1, :live, tree_of("sc/ea/rt/xd/yo/zg"), start, round: Round {})
}

// Has whoever is left rake until the tree is spent, and spell words of up to `word_size` letters.
pub fn rake_out(edit game: Game, word_size: Int = 0) {
  while game.phase() is :raking(seat) {
    rake = game.board.tree.topmost_rake() else never
    hand = game.board.stomachs[seat] + (game.board.tree.preview(rake) else never)
    size = min(word_size * (seat + 1) % 7, hand.size)
    word = hand[..if size < 2 { 0 } else { size }]
    game.play(seat, Move { tree: game.board.tree, rake, word }, start)
  }
}

pub fn finish(edit game: Game, word_size: Int = 0) {
  rake_out(edit game, word_size)
  for seat in 0..game.players.size {
    if game.is_awaited(seat) { game.accept(seat, game.scores(), start) }
  }
}

test "a single game has no progress, no next game and no match winner" {
  var game = Game(["ann", "bo"], 0, :live, first_game().board.tree, start)
  finish(edit game)
  expect game.progress() is none and not game.needs_next()
  expect not game.is_match_winner(each(0, 1))
}

test "a game in play counts as it stands, and its leftovers once no rake is possible" {
  var first = first_game()
  make_move(edit first, 0, 0, 2, "crate")
  expect first.total("ann") == 6 and not first.needs_next()
  finish(edit first)
  var second = first.next_game("first", 1, start)
  expect ["ann", "bo", "cy"].map(id => second.total(id)) == [4, -6, -6]

  word = second.board.tree.preview(Rake { top: 0, depth: 1 }) else never
  second.play(0, Move { tree: second.board.tree, rake: Rake { top: 0, depth: 1 }, word }, start)
  expect second.match_scores("bo") == [some(-6), some(3)] and second.total("bo") == -3
}

test "a leader who leaves before raking has led their game, and the next player still leads one" {
  var game = first_game()
  game.leave(0, start)
  expect game.progress() == Progress { number: 1, count: 3 }
  finish(edit game)
  expect game.next_game("first", 1, start).players.map(it => it.id) == ["bo", "cy"]
}

type Headcount = Int where 2 <= it <= 4

// Each player leaves during the game whose number is their `exit` modulo 8, if there is one.
test "a match goes as a plain account of it says" (
  count: Headcount,
  host: u8,
  exits: [u8; 4],
  word_size: u8,
) {
  draw: List<Text> = ["ann", "bo", "cy", "di"][..count].map(name => Text(name))
  var game = Game(draw, host % count, :leisurely, first_game().board.tree, start, round: Round {})
  var remaining = copy draw
  var to_lead: List<Text> = copy draw[1..]
  var totals = Map.of(draw, id => (id, 0))
  for number in 1..=4 {
    for place, id in draw {
      if exits[place] % 8 != number { continue }
      game.leave(game.seat_of(id) else never, start)
      remaining.retain(other => other != id)
      to_lead.retain(other => other != id)
    }

    if remaining.size < 2 { to_lead.clear() }
    expect game.progress() == Progress { number, count: number + to_lead.size }
    finish(edit game, word_size)
    for seat, score in game.scores() { totals[game.players[seat].id] += score }
    expect every place, id in draw { game.color_of(id) == place }
    expect game.entrants() == draw and draw.all(id => game.total(id) == totals[id])

    best = remaining.map(id => totals[id]).max()
    for seat, player in game.players {
      expect game.is_match_winner(seat)
        == (to_lead.is_empty() and remaining.has(player.id) and totals[player.id] == best)
    }

    expect game.needs_next() == not to_lead.is_empty()
    if to_lead.is_empty() { return }

    game.link_to("{number + 1}")
    next = game.next_game("{number}", u64(number), start + 1h)
    leader = to_lead.remove(0)
    while remaining[0] != leader { remaining.push(remaining.remove(0)) }
    expect next.players.map(player => player.id) == remaining and next.phase() == :raking(0)
    expect next.players[next.host].id == game.players[game.host].id
    expect next.board.tree.branches.all(it => it.size == [0, 0, 12, 15, 18][remaining.size])
    expect next.deadline() == start + 25h and game.round?.next_id == "{number + 1}"
    game = next
  }

  panic("a match has at most four games")
}
