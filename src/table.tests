// Helpers for scenes that play a game. The tree and the order of play are random, so scenes go by
// seat, and spell nonsense from whatever they rake.
import calls { ExportCall }
import test_tabs { BrowserTab }
import server/scenarios { TestClient }
import /share/leaves
import /share/tree { Rake }
import ./account { joined }
import ./games { GameView }
import ./lobbies { gathered, starting }
import ./model/game { Wait }
import ./turns

// `players` and `names` are by seat.
pub data Table { id: Text, players: List<TestClient>, names: List<Text>, host: Int }

// The first of the names is the host.
pub fn new_table(names: [Str]) -> Table { table_for(names.map(name => joined(name))) }

pub fn table_for(friends: [TestClient]) -> Table {
  id = gathered(friends[0], friends[1..])
  friends[0].send(starting(friends[0], id))
  seated_table(friends, id)
}

pub fn seated_table(friends: [TestClient], id: Str) -> Table {
  game = game_of(friends[0], id)
  players = friends.sorted_by(friend => game_of(friend, id).my_seat)
  Table { id, players, names: game.players.map(player => player.name), host: game.host }
}

pub fn game_of(player: TestClient, id: Str) -> GameView {
  :started(game) = player.send(Server.games.get(id)) else panic("the game hasn't started")
  game
}

pub fn Table.game(self) -> GameView { game_of(@players[0], @id) }

pub fn Table.open(self, seat: Int) -> BrowserTab { @players[seat].open_tab("/games/{@id}") }

// The letters at the tips, read straight from the branches.
pub fn Table.letters(self, top: Int, depth: Int) -> Text {
  branches = copy @game().tree.branches
  leaves.to_text(branches[top..top + 3].flat_map(branch => branch[branch.size - depth..]))
}

// A move on the tree as it is now, whose word is the first `word_size` letters that it rakes.
pub fn Table.move(self, top: Int, depth: Int, word_size: Int) -> ExportCall<()> {
  word = Text(@letters(top, depth)[..word_size])
  Server.turns.play(@id, @game().tree, Rake { top, depth }, word)
}

pub fn Table.play(self, seat: Int, top: Int, depth: Int, word_size: Int) {
  @players[seat].send(@move(top, depth, word_size))
}

pub fn Table.accept(self, seat: Int) {
  @players[seat].send(Server.turns.accept(@id, @game().players.map(player => player.score)))
}

// The call that moves the game on from what it's waiting for now.
pub fn Table.hurrying(self) -> ExportCall<()> {
  game = @game()
  Server.turns.hurry(@id, Wait { phase: game.phase, deadline: game.deadline })
}

// Strips the second to the fourth branches of a game for two, after which no rake is possible. Each
// player rakes nine leaves twice, and spells words of these sizes.
pub fn Table.play_out(self, first: [Int; 2], second: [Int; 2]) {
  for round in 0..2 {
    @play(0, 1, 3, first[round])
    @play(1, 1, 3, second[round])
  }
}
