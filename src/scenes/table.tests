// The helpers that scenes share. The tree and the order of play are random, so scenes go by seat,
// and spell nonsense from whatever they rake.
import calls { ExportCall }
import test_tabs { BrowserTab, css }
import server/scenarios { TestClient, anonymous, checkpoint }
import /share/contest { Contest }
import /share/leaves
import /share/tree { Rake }
import /share/words
import ../account { joined, mailed_code, signed_in }
import ../games { GameView }
import ../home
import ../lobbies { LobbyView }
import ../model/game { Wait }
import ../people
import ../reset
import ../talk
import ../turns

// ## Players and lobbies

// For names that `joined` can't put in an email address, such as long ones or those in Hebrew.
pub fn players_named(names: [Str]) -> List<TestClient> {
  admin = signed_in("admin")
  List.filled_by(names.size, number => {
    (login, since) = ("player-{number}", checkpoint())
    admin.send(Server.people.invite(names[number], "{login}@example.com", :member))
    anonymous().send(Server.reset.set_password(mailed_code(login, since), "a-password"))
    signed_in(login)
  })
}

// Has `host` open a game that the `guests` join. Returns its id.
pub fn gathered(host: TestClient, guests: [TestClient], contest: Contest = :single_game) -> Text {
  id = host.send(Server.lobbies.host(:live, contest))
  for guest in guests { _ = guest.send(Server.lobbies.join(lobby_of(host, id).code)) }
  id
}

pub fn lobby_of(player: TestClient, id: Str) -> LobbyView {
  :gathering(lobby) = player.send(Server.games.get(id)) else panic("the game has started")
  lobby
}

// The call that starts a game with the guests that it has now.
pub fn starting(player: TestClient, id: Str) -> ExportCall<()> {
  Server.lobbies.start(id, lobby_of(player, id).guests.map(guest => guest.id))
}

// ## Games

// `players` and `names` are by seat.
pub data Table { id: Text, players: List<TestClient>, names: List<Text>, host: Int }

// The first of the names is the host.
pub fn new_table(names: [Str], host_seat: Int? = none) -> Table {
  table_for(names.map(name => joined(name)), host_seat)
}

// If `host_seat` is given, games are started and left until the draw puts the host there.
pub fn table_for(
  friends: [TestClient],
  host_seat: Int? = none,
  contest: Contest = :single_game,
) -> Table {
  loop {
    id = gathered(friends[0], friends[1..], contest)
    friends[0].send(starting(friends[0], id))
    table = seated_table(friends, id)
    if host_seat is none or host_seat == table.host { return table }
    table.leave_all()
  }
}

pub fn seated_table(friends: [TestClient], id: Str) -> Table {
  game = game_of(friends[0], id)
  players = friends.sorted_by(friend => game_of(friend, id).my_seat)
  Table { id, players, names: game.players.map(player => player.name), host: game.host }
}

pub fn game_of(player: TestClient, id: Str) -> GameView {
  :started(game) = player.send(Server.games.get(id)) else panic("the game hasn't started")
  game
}

pub fn Table.seat_of(self, name: Text) -> Int { @names.find(name) else panic("they have no seat") }

pub fn Table.game(self) -> GameView { game_of(@players[0], @id) }

// The letters at the tips, read straight from the branches.
pub fn Table.letters(self, top: Int, depth: Int) -> Text {
  branches = copy @game().tree.branches
  leaves.to_text(branches[top..top + 3].flat_map(branch => branch[branch.size - depth..]))
}

// A move on the tree as it is now, whose word is the first `word_size` letters that it rakes.
pub fn Table.move(self, top: Int, depth: Int, word_size: Int) -> ExportCall<()> {
  word = Text(@letters(top, depth)[..word_size])
  Server.turns.play(@id, @game().tree, Rake { top, depth }, word)
}

pub fn Table.play(self, seat: Int, top: Int, depth: Int, word_size: Int) {
  @players[seat].send(@move(top, depth, word_size))
}

pub fn Table.accept(self, seat: Int) {
  @players[seat].send(Server.turns.accept(@id, @game().players.map(player => player.score)))
}

// Has everyone accept the scores, apart from those who have already, or have left.
pub fn Table.accept_all(self) {
  for player in @game().players {
    if player.is_awaited { @accept(player.seat) }
  }
}

pub fn Table.leave(self, seat: Int) { @players[seat].send(Server.turns.leave(@id)) }

pub fn Table.leave_all(self) {
  for seat in 0..@players.size { @leave(seat) }
}

// The call that moves the game on from what it's waiting for now.
pub fn Table.hurrying(self) -> ExportCall<()> {
  game = @game()
  Server.turns.hurry(@id, Wait { phase: game.phase, deadline: game.deadline })
}

// ## Playing a game out

// Strips the second to the fourth branches of a game for two, after which no rake is possible. Each
// player rakes nine leaves twice, and spells words of these sizes.
pub fn Table.play_out(self, first: [Int; 2], second: [Int; 2]) {
  for round in 0..2 {
    @play(0, 1, 3, first[round])
    @play(1, 1, 3, second[round])
  }
}

// The same, with the sizes given for its host and its guest, whichever of them goes first.
pub fn Table.play_out_by_role(self, host: [Int; 2], guest: [Int; 2]) {
  if @host == 0 { @play_out(host, guest) } else { @play_out(guest, host) }
}

// Has those who are left strip the second to the fourth branches, with words of this size.
pub fn Table.strip(self, word_size: Int = 3) {
  while @game().phase is :raking(seat) {
    @play(seat, 1, min(3, @game().tree.branches[1].size), word_size)
  }
}

// Plays whatever is left of the game, and has everyone who is in it accept the scores.
pub fn Table.finish(self) {
  @strip()
  @accept_all()
}

// Plays a new game for two or three to its last call, with these scores by seat. Everyone rakes the
// second to the fourth branches three times.
pub fn Table.score(self, scores: [Int]) {
  depths = [2, 2, if scores.size == 2 { 2 } else { 1 }]
  sizes = scores.map(score => word_sizes(score, 3 * depths.sum()))
  for round, depth in depths {
    for seat, player in @players {
      game = @game()
      hand = leaves.to_text(game.players[seat].stomach) + @letters(1, depth)
      word = Text(hand[..sizes[seat][round]])
      player.send(Server.turns.play(@id, game.tree, Rake { top: 1, depth }, word))
    }
  }
}

// Three words that come to this score, for someone whose first two rakes are of six leaves.
fn word_sizes(score: Int, raked: Int) -> List<Int> {
  for first in 0..=6 {
    for second in 0..=12 - first {
      for third in 0..=raked - first - second {
        sizes: List<Int> = [first, second, third]
        total = sizes.sum(size => words.points(size)) - 2 * (raked - sizes.sum())
        if total == score and not sizes.has(1) { return sizes }
      }
    }
  }

  panic("no words come to that score")
}

// ## Matches

pub fn match_for(friends: [TestClient], host_seat: Int? = none) -> Table {
  table_for(friends, host_seat, :full_match)
}

pub fn new_match(names: [Str], host_seat: Int? = none) -> Table {
  match_for(names.map(name => joined(name)), host_seat)
}

// The ids of the games that are in play for someone.
pub fn games_in_play(player: TestClient) -> List<Text> {
  listed = player.send(Server.home.my_games())
  listed.filter(game => game.standing is :your_move | :their_move).map(game => game.id)
}

// The one game that those who stayed in this one now have in play.
pub fn Table.next(self) -> Table {
  stayed = @game().players.filter(it => it.status != :left).map(it => @players[it.seat])
  [id] = games_in_play(stayed[0]) else panic("there should be one game in play")
  seated_table(stayed, id)
}

// Plays a new match to its end, with these scores by game and then by seat. Returns its games.
pub fn Table.play_match(self, scores: [[Int; 3]]) -> List<Table> {
  var games: List<Table> = [copy self]
  for number, by_seat in scores {
    if number > 0 { games.push(games[number - 1].next()) }
    games[number].score(by_seat)
    games[number].finish()
  }

  games
}

// A match for three that Cy hosts from the last seat. The first seat wins the first game and Cy the
// others, and the second seat wins the match.
pub fn played_match() -> List<Table> {
  new_match(["cy", "ann", "bo"], host_seat: 2).play_match([[20, 14, -2], [15, 18, 9], [21, 10, 12]])
}

// A match for three in which every score is the same.
pub fn tied_match(friends: [TestClient]) -> List<Table> {
  match_for(friends).play_match([[10, 10, 10]; 3])
}

// ## What a player sees

pub fn Table.open(self, seat: Int) -> BrowserTab { @players[seat].open_tab("/games/{@id}") }

// The letters in the elements that match, run together.
pub fn letters(tab: BrowserTab, selector: Str) -> Text { tab.texts(css(selector)).join("") }

// The banner's headline, and then the advice below it.
pub fn announcement(tab: BrowserTab) -> List<Text> { tab.texts(css(".banner hgroup > *")) }

// Points at a leaf, which is `depth` from the tip of `branch`.
pub fn aim(tab: BrowserTab, branch: Int, depth: Int) {
  tab.click(css("#leaf-{branch}-{depth} button"))
}

// The ids of the games in someone's list, from the top.
pub fn listed_ids(player: TestClient) -> List<Text> {
  player.send(Server.home.my_games()).map(game => game.id)
}

// The chatter that a player gets in this game. Each line begins with its game's number, or a dash.
pub fn heard(player: TestClient, id: Str) -> List<Text> {
  player.send(Server.talk.messages(id)).map(message => {
    number = message.game_number.map(number => "{number}") else "-"
    "{number} {message.author}: {message.text}"
  })
}

// Several winners' names, as the page should list them.
pub fn in_words(names: [Text]) -> Text {
  match names {
    [a, b] => "{a} and {b}"
    [a, b, c] => "{a}, {b} and {c}"
    [a, b, c, d] => "{a}, {b}, {c} and {d}"
    else => panic("two to four can share a win")
  }
}
