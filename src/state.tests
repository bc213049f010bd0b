// These tests break each rule in `State.rules` on purpose. The mutations never do, so nothing else
// would notice if a rule were weakened or removed.

import ./model/game {
  disputed_game, finished_game, force_host, force_player, make_move, sample_game,
}

// Ann is hosting a game that hasn't started, and Bo is her guest. Both are also playing with Cy.
fn sample_state() -> State {
  var sample = State {}
  sample.lobbies.insert("waiting", sample_lobby())
  sample.games.insert("playing", sample_game())
  sample.games.insert("disputed", disputed_game())
  sample.games.insert("finished", finished_game())
  say(edit sample, "playing", "first", "ann")
  sample
}

fn sample_lobby() -> Lobby {
  Lobby { host_id: "ann", guest_ids: ["bo"], pace: :live, code: "A" }
}

// Returns the name of the rule that refuses this edit by `user_id`, if one does.
fn refusal(user_id: Str, role: Int = 0, make_edit: fn(edit State)) -> Text? {
  before = sample_state()
  var after = copy before, tx = saved_state.fake_tx(user_id, Moment.epoch(), role)
  make_edit(edit after)
  saved_state.run_rules(before, after, edit tx)
  tx.broken_rule.map(broken => "{broken.text()}")
}

test "only staff can set someone else's name" {
  expect refusal("ann", db => db.names.put("ann", "Ann")) is none
  expect refusal("bo", db => db.names.put("ann", "Ann")) is not none
  expect refusal("bo", Role.staff.rank(), db => db.names.put("ann", "Ann")) is none
}

test "nobody hosts a game in someone else's name" {
  alone = Lobby { host_id: "ann", pace: :live, code: "B" }
  expect refusal("ann", db => db.lobbies.put("new", alone)) is none
  expect refusal("bo", db => db.lobbies.put("new", alone)) is not none
  taken_over = Lobby { ..sample_lobby(), host_id: "bo", guest_ids: [] }
  expect refusal(each("ann", "bo"), db => db.lobbies.put("waiting", taken_over)) is not none
}

fn set_guests(edit db: State, guest_ids: List<Text>) {
  db.lobbies.put("waiting", Lobby { ..sample_lobby(), guest_ids })
}

test "nobody is made a guest by someone else" {
  expect refusal("cy", db => set_guests(edit db, ["bo", "cy"])) is none
  expect refusal(each("ann", "bo"), db => set_guests(edit db, ["bo", "cy"])) is not none
}

test "only the host removes another guest, changes the code or calls a game off" {
  expect refusal(each("ann", "bo"), db => set_guests(edit db, [])) is none
  expect refusal("cy", db => set_guests(edit db, ["cy"])) is not none
  recoded = Lobby { ..sample_lobby(), code: "B" }
  expect refusal("ann", db => db.lobbies.put("waiting", recoded)) is none
  expect refusal("bo", db => db.lobbies.put("waiting", recoded)) is not none
  expect refusal("ann", db => db.lobbies.remove("waiting")) is none
  expect refusal("bo", db => db.lobbies.remove("waiting")) is not none
}

test "only its host starts a game, and with just its players" {
  started = sample_lobby().start(1, Moment.epoch())
  expect refusal("ann", db => db.games.put("waiting", started)) is none
  expect refusal("bo", db => db.games.put("waiting", started)) is not none
  expect refusal("ann", db => db.games.put("new", started)) is not none
  expect refusal("ann", db => db.games.put("waiting", sample_game())) is not none
}

fn change_game(edit db: State, change: fn(edit Game) fails calls.CallError) {
  var game = db.games.get("playing") else panic("the sample has that game")
  change(edit game) catch e { panic("the change was refused: {e.message}") }
  db.games.put("playing", game)
}

test "only its players change a game" {
  rule = "only its players change a game"
  expect refusal("mal", db => change_game(edit db, game => make_move(edit game, 0, 0, 1, "")))
    == rule
  expect refusal("bo", db => change_game(edit db, game => force_player(edit game, 2, "mal")))
    == rule
  expect refusal("ann", db => db.games.remove("playing")) == rule
}

test "a rake is made in turn, and saved with its word" {
  expect refusal("ann", db => change_game(edit db, game => make_move(edit game, 0, 0, 1, "cat")))
    is none
  expect refusal("bo", db => change_game(edit db, game => make_move(edit game, 0, 0, 1, "cat")))
    is not none

  var other_tree = copy sample_game().board.tree
  _ = other_tree.branches[0].pop()
  expect refusal("ann", db => db.games.put("playing", sample_game(other_tree))) is not none

  var deeper = sample_game(other_tree)
  make_move(edit deeper, 0, 0, 1, "")
  expect refusal("ann", db => db.games.put("playing", deeper)) is not none
}

test "a word stands unless the host strikes it out" {
  var struck = disputed_game()
  struck.settle(0, 1, :strike, Moment.epoch())
  expect refusal("ann", db => db.games.put("disputed", struck)) is none
  expect refusal(each("bo", "cy"), db => db.games.put("disputed", struck)) is not none

  var rewritten = sample_game()
  make_move(edit rewritten, 0, 0, 1, "act")
  make_move(edit rewritten, 1, 3, 1, "odg")
  expect refusal("ann", db => db.games.put("disputed", rewritten)) is not none
}

test "nobody is put out of a game, or out of hosting it" {
  expect refusal("bo", db => change_game(edit db, game => game.leave(1, Moment.epoch()))) is none
  expect refusal("ann", db => change_game(edit db, game => game.leave(1, Moment.epoch())))
    is not none
  expect refusal("bo", db => change_game(edit db, game => force_host(edit game, 1))) is not none
}

test "a game that's over never changes" {
  var reopened = finished_game()
  force_player(edit reopened, 1, "bo")
  expect refusal("bo", db => db.games.put("finished", reopened)) is not none
}

fn say(edit db: State, game_id: Str, message_id: Str, author_id: Str) {
  message = Message { author_id, text: "Roar", sent_at: Moment.epoch() }
  db.messages.put((game_id, message_id), Private(game_id, message))
}

test "only a player speaks in a game, in their own name and for good" {
  expect refusal("bo", db => say(edit db, "playing", "new", "bo")) is none
  expect refusal("bo", db => say(edit db, "playing", "new", "ann")) is not none
  expect refusal("mal", db => say(edit db, "playing", "new", "mal")) is not none
  expect refusal("bo", db => say(edit db, "playing", "first", "bo")) is not none
  expect refusal("ann", db => db.messages.remove(("playing", "first"))) is not none
}
