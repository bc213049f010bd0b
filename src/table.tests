// Helpers for scenes that play a game. The tree and the order of play are random, so scenes go by
// seat, and spell nonsense from whatever they rake.
import calls { ExportCall }
import test_tabs { BrowserTab }
import server/scenarios { TestClient }
import /share/leaves
import /share/tree { Rake }
import /share/words
import ./account { joined }
import ./games { GameView }
import ./home
import ./lobbies { gathered, starting }
import ./model/game { Wait }
import ./turns

// `players` and `names` are by seat.
pub data Table { id: Text, players: List<TestClient>, names: List<Text>, host: Int }

// The first of the names is the host.
pub fn new_table(names: [Str]) -> Table { table_for(names.map(name => joined(name))) }

pub fn table_for(friends: [TestClient]) -> Table {
  id = gathered(friends[0], friends[1..])
  friends[0].send(starting(friends[0], id))
  seated_table(friends, id)
}

pub fn seated_table(friends: [TestClient], id: Str) -> Table {
  game = game_of(friends[0], id)
  players = friends.sorted_by(friend => game_of(friend, id).my_seat)
  Table { id, players, names: game.players.map(player => player.name), host: game.host }
}

pub fn game_of(player: TestClient, id: Str) -> GameView {
  :started(game) = player.send(Server.games.get(id)) else panic("the game hasn't started")
  game
}

pub fn Table.game(self) -> GameView { game_of(@players[0], @id) }

pub fn Table.open(self, seat: Int) -> BrowserTab { @players[seat].open_tab("/games/{@id}") }

// The letters at the tips, read straight from the branches.
pub fn Table.letters(self, top: Int, depth: Int) -> Text {
  branches = copy @game().tree.branches
  leaves.to_text(branches[top..top + 3].flat_map(branch => branch[branch.size - depth..]))
}

// A move on the tree as it is now, whose word is the first `word_size` letters that it rakes.
pub fn Table.move(self, top: Int, depth: Int, word_size: Int) -> ExportCall<()> {
  word = Text(@letters(top, depth)[..word_size])
  Server.turns.play(@id, @game().tree, Rake { top, depth }, word)
}

pub fn Table.play(self, seat: Int, top: Int, depth: Int, word_size: Int) {
  @players[seat].send(@move(top, depth, word_size))
}

pub fn Table.accept(self, seat: Int) {
  @players[seat].send(Server.turns.accept(@id, @game().players.map(player => player.score)))
}

// The call that moves the game on from what it's waiting for now.
pub fn Table.hurrying(self) -> ExportCall<()> {
  game = @game()
  Server.turns.hurry(@id, Wait { phase: game.phase, deadline: game.deadline })
}

// Strips the second to the fourth branches of a game for two, after which no rake is possible. Each
// player rakes nine leaves twice, and spells words of these sizes.
pub fn Table.play_out(self, first: [Int; 2], second: [Int; 2]) {
  for round in 0..2 {
    @play(0, 1, 3, first[round])
    @play(1, 1, 3, second[round])
  }
}

// ## Matches

// The first of the friends is the host. If `host_seat` is given, matches are started and left until
// the draw puts them there.
pub fn match_for(friends: [TestClient], host_seat: Int? = none) -> Table {
  loop {
    id = gathered(friends[0], friends[1..], contest: :full_match)
    friends[0].send(starting(friends[0], id))
    table = seated_table(friends, id)
    if host_seat is none or host_seat == table.host { return table }
    for friend in friends { friend.send(Server.turns.leave(id)) }
  }
}

pub fn new_match(names: [Str], host_seat: Int? = none) -> Table {
  match_for(names.map(name => joined(name)), host_seat)
}

// The ids of the games that are in play for someone.
pub fn games_in_play(player: TestClient) -> List<Text> {
  listed = player.send(Server.home.my_games())
  listed.filter(game => game.standing is :your_move | :their_move).map(game => game.id)
}

// The one game that those who stayed in this one now have in play.
pub fn Table.next(self) -> Table {
  stayed = @game().players.filter(it => it.status != :left).map(it => @players[it.seat])
  [id] = games_in_play(stayed[0]) else panic("there should be one game in play")
  seated_table(stayed, id)
}

// Has those who are left strip the second to the fourth branches, with words of this size.
pub fn Table.strip(self, word_size: Int = 3) {
  while @game().phase is :raking(seat) {
    @play(seat, 1, min(3, @game().tree.branches[1].size), word_size)
  }
}

// Plays whatever is left of the game, and has everyone who is in it accept the scores.
pub fn Table.finish(self) {
  @strip()
  for player in @game().players {
    if player.is_awaited { @accept(player.seat) }
  }
}

// Plays a new game for two or three to its last call, with these scores by seat. Everyone rakes the
// second to the fourth branches three times.
pub fn Table.score(self, scores: [Int]) {
  depths = [2, 2, if scores.size == 2 { 2 } else { 1 }]
  sizes = scores.map(score => word_sizes(score, 3 * depths.sum()))
  for round, depth in depths {
    for seat, player in @players {
      game = @game()
      hand = leaves.to_text(game.players[seat].stomach) + @letters(1, depth)
      word = Text(hand[..sizes[seat][round]])
      player.send(Server.turns.play(@id, game.tree, Rake { top: 1, depth }, word))
    }
  }
}

// Three words that come to this score, for someone whose first two rakes are of six leaves.
fn word_sizes(score: Int, raked: Int) -> List<Int> {
  for first in 0..=6 {
    for second in 0..=12 - first {
      for third in 0..=raked - first - second {
        sizes: List<Int> = [first, second, third]
        total = sizes.sum(size => words.points(size)) - 2 * (raked - sizes.sum())
        if total == score and not sizes.has(1) { return sizes }
      }
    }
  }

  panic("no words come to that score")
}
