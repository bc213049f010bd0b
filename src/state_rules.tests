// These tests break each rule in `State.rules` on purpose. The mutations never do, so nothing else
// would notice if a rule were weakened or removed. A test names the rule that it expects, or
// another could hide its loss. The subjects are in the order of state_rules.stet.

import time
import /share/pace { Pace }
import /share/tree { Rake, spelled, tree_of }
import ./model/board { Dispute, Verdict }
import ./model/game {
  Result, Round, Status, disputed_game, finished_game, force_play, force_stomachs, force_tree,
  force_clock, force_host, force_player, force_rake, force_round, force_status, force_turn,
  last_call_game, make_move, sample_game, uneven_game,
}
import ./model/matches { finish, first_game, rake_out }

const start = Moment.epoch()
const deadline = start + 3m
const whole_tree = "sc/ea/rt/xd/yo/zg"  // that of `sample_game`
const new_code = "K7QM-2X9D-HR4T"

// Ann is hosting a game that hasn't started, and Bo is her guest. Both are also playing with Cy.
fn sample_state() -> State {
  var sample = State {}
  sample.lobbies.insert("waiting", sample_lobby())
  sample.games.insert("playing", sample_game())
  sample.games.insert("finished", finished_game())
  say(edit sample, "playing", "first", "ann")
  sample
}

fn sample_lobby() -> Lobby {
  Lobby { host_id: "ann", guest_ids: ["bo"], pace: :live, code: "K7QM-2X9D" }
}

// Returns the name of the rule that refuses this edit by `user_id`, if one does.
fn refusal(
  user_id: Str,
  make_edit: fn(edit State),
  before: State = sample_state(),
  now: Moment = start,
  role: Role = :member,
) -> Text? {
  var after = copy before, tx = saved_state.fake_tx(user_id, now, role.rank())
  make_edit(edit after)
  saved_state.run_rules(before, after, edit tx)
  tx.broken_rule.map(broken => "{broken.text()}")
}

fn holding(id: Str, game: Game) -> State {
  var db = State {}
  db.games.insert(id, game)
  db
}

// Returns `db` once Ann has `used` this much.
fn having_used(used: Usage, take db: State = sample_state()) -> State {
  db.usages.put("ann", used)
  db
}

// The refusal of one game that's saved in place of another.
fn game_refusal(user_id: Str, old_game: Game, new_game: Game, now: Moment = start) -> Text? {
  refusal(user_id, db => db.games.put("game", new_game), holding("game", old_game), now)
}

// ## Games that no mutation would save

// Returns a copy of `game` once `change` has been made to it.
fn changed(game: Game, change: fn(edit Game) fails calls.CallError) -> Game {
  var edited = copy game
  change(edit edited) catch e { panic("the change was refused: {e.message}") }
  edited
}

fn with_stomachs(game: Game, stomachs: Str) -> Game {
  changed(game, it => force_stomachs(edit it, stomachs))
}

fn with_tree(game: Game, tree: Str) -> Game { changed(game, it => force_tree(edit it, tree)) }

fn with_seat(game: Game, number: Size, seat: Size) -> Game {
  changed(game, it => force_play(edit it, number, play => { play.seat = seat }))
}

fn with_rake(game: Game, number: Size, rake: Rake) -> Game {
  changed(game, it => force_play(edit it, number, play => { play.rake = rake }))
}

fn with_word(game: Game, number: Size, word: Str) -> Game {
  changed(game, it => force_play(edit it, number, play => { play.word = spelled(word) }))
}

fn with_time_out(game: Game, number: Size, is_timed_out: Bool) -> Game {
  changed(game, it => force_play(edit it, number, play => { play.is_timed_out = is_timed_out }))
}

fn with_dispute(game: Game, number: Size, challenger: Size, verdict: Verdict) -> Game {
  changed(game, it => force_play(edit it, number, play => {
    play.dispute = Dispute { challenger, verdict }
  }))
}

fn without_dispute(game: Game, number: Size) -> Game {
  changed(game, it => force_play(edit it, number, play => { play.dispute = none }))
}

fn with_turn(game: Game, turn: Size) -> Game { changed(game, it => force_turn(edit it, turn)) }

fn with_status(game: Game, seats: [Size], status: Status) -> Game {
  changed(game, it => force_status(edit it, seats, status))
}

fn with_round(game: Game, round: Round?) -> Game {
  changed(game, it => force_round(edit it, round))
}

// ## Names

test "only staff can set someone else's name" {
  rule = "only staff can set someone else's name"
  expect refusal("ann", db => db.names.put("ann", "Ann")) is none
  expect refusal("bo", db => db.names.put("ann", "Ann")) == rule
  expect refusal("bo", db => db.names.put("ann", "Ann"), role: :staff) is none
}

// ## Lobbies

const lobby_rule = "a host runs a lobby, and guests just come and go"

test "nobody hosts a game in someone else's name" {
  alone = Lobby { host_id: "ann", pace: :live, code: new_code }
  expect refusal("ann", db => db.lobbies.put("new", alone)) is none
  expect refusal("bo", db => db.lobbies.put("new", alone)) == lobby_rule
  taken_over = Lobby { ..sample_lobby(), host_id: "bo", guest_ids: [] }
  expect refusal(each("ann", "bo"), db => db.lobbies.put("waiting", taken_over)) == lobby_rule
}

fn set_guests(edit db: State, guest_ids: List<Text>) {
  db.lobbies.put("waiting", Lobby { ..sample_lobby(), guest_ids })
}

test "nobody is made a guest by someone else" {
  expect refusal("cy", db => set_guests(edit db, ["bo", "cy"])) is none
  expect refusal(each("ann", "bo"), db => set_guests(edit db, ["bo", "cy"])) == lobby_rule
  expect refusal("ann", db => db.lobbies.put("new", Lobby { ..sample_lobby(), code: new_code }))
    == lobby_rule
}

test "nobody takes two seats" {
  (caller, guest_ids): (Str, List<Text>) =
    each(("bo", ["bo", "bo"]), ("ann", ["bo", "ann"]), ("cy", ["cy", "bo", "cy"]))
  expect refusal(caller, db => set_guests(edit db, guest_ids)) == lobby_rule
}

test "only the host removes another guest, changes the settings or calls a game off" {
  expect refusal(each("ann", "bo"), db => set_guests(edit db, [])) is none
  expect refusal("cy", db => set_guests(edit db, ["cy"])) == lobby_rule
  for altered in [
    Lobby { ..sample_lobby(), code: new_code },
    Lobby { ..sample_lobby(), pace: :leisurely },
    Lobby { ..sample_lobby(), contest: :full_match },
    Lobby { ..sample_lobby(), rematch_of: "finished" },
  ] {
    expect refusal("ann", db => db.lobbies.put("waiting", altered)) is none
    expect refusal("bo", db => db.lobbies.put("waiting", altered)) == lobby_rule
  }

  expect refusal("ann", db => db.lobbies.remove("waiting")) is none
  expect refusal("bo", db => db.lobbies.remove("waiting")) == lobby_rule
}

test "a new code has twelve characters, though a waiting game can keep an older one" {
  rule = "a new code has twelve characters"
  expect refusal("ann", db => set_guests(edit db, [])) is none
  code: Text =
    each("", "HR4T-2X9D", "K7QM-2X9D-HR4", "K7QM2X9DHR4TAB", "K7QM-2X9D-----", "K7QM-2X9D-HR4O")
  expect refusal("ann", db => db.lobbies.put("new", Lobby { host_id: "ann", pace: :live, code }))
    == rule
  expect refusal("ann", db => db.lobbies.put("waiting", Lobby { ..sample_lobby(), code })) == rule
}

fn offer_rematch(edit db: State, host_id: Str, game_id: Str) {
  db.lobbies.put("new", Lobby { host_id, pace: :live, code: new_code, rematch_of: game_id })
}

test "only its players offer a rematch, once a game is over" {
  expect refusal("bo", db => offer_rematch(edit db, "bo", "finished")) is none
  (caller, game_id) = each(("mal", "finished"), ("bo", "playing"), ("bo", "missing"))
  expect refusal(caller, db => offer_rematch(edit db, caller, game_id))
    == "only its players offer a rematch, once a game is over"
}

test "only a match's last game has a rematch" {
  expect refusal("bo", db => offer_rematch(edit db, "bo", "first"), holding("first", handover().0))
    == "only its players offer a rematch, once a game is over"
}

// ## Starts

fn start_game(edit db: State, id: Str, game: Game, counted: Size = 1) {
  db.lobbies.remove(id)
  db.games.put(id, game)
  used = usage.today(db.usages.get("ann"), start)
  db.usages.put("ann", Usage { ..used, games: used.games + counted })
}

test "only its host starts a game, and with just its players" {
  rule = "only its host starts a game, and with just its players"
  started = sample_lobby().start(1, start)
  expect refusal("ann", db => start_game(edit db, "waiting", started)) is none
  expect refusal("bo", db => db.games.put("waiting", started)) == rule
  expect refusal("ann", db => start_game(edit db, "new", started)) == rule
  usurped = Game(["ann", "bo"], 1, :live, started.board.tree, start)
  expect refusal("bo", db => db.games.put("waiting", usurped)) == rule
  expect refusal(
    "bo",
    db => db.games.put("waiting", Game(["bo", "bo"], 0, :live, started.board.tree, start)),
  ) == rule

  (ids, host): (List<Text>, Size) = each(
    (["ann"], 0),
    (["ann", "ann"], 0),
    (["ann", "cy"], 0),
    (["ann", "bo", "bo"], 0),
    (["ann", "bo", "cy"], 0),
    (["ann", "bo"], 1),
  )
  other = Game(ids, host, :live, started.board.tree, start)
  expect refusal("ann", db => start_game(edit db, "waiting", other)) == rule
}

test "a game starts afresh, and closes its lobby" {
  rule = "a game starts afresh, and closes its lobby"
  fresh = Game(["ann", "bo"], 0, :live, sample_game().board.tree, start)
  expect refusal("ann", db => start_game(edit db, "waiting", fresh)) is none
  expect refusal("ann", db => db.games.put("waiting", fresh)) == rule

  rigged = each(
    with_stomachs(fresh, "/qq"),
    with_tree(fresh, "s/e/r/x/y/z"),
    with_tree(changed(fresh, it => make_move(edit it, 0, 0, 1, "cat")), whole_tree),
    changed(fresh, it => it.leave(1, start)),
    with_turn(fresh, 1),
    changed(fresh, it => force_clock(edit it, start - 3m)),
    changed(fresh, it => force_clock(edit it, start, pace: :leisurely)),
  )
  expect refusal("ann", db => start_game(edit db, "waiting", rigged)) == rule
}

// The refusal of Ann's start of a game from this lobby.
fn start_refusal(lobby: Lobby, game: Game, counted: Size, games_today: Size = 0) -> Text? {
  var before = having_used(Usage { day: time.date(start), games: games_today }, State {})
  before.lobbies.insert("waiting", lobby)
  refusal("ann", db => start_game(edit db, "waiting", game, counted), before)
}

test "a match only starts from a match's lobby, at its first game and with two players" {
  rule = "a game starts afresh, and closes its lobby"
  lobby = Lobby { ..sample_lobby(), contest: :full_match }
  expect start_refusal(lobby, lobby.start(1, start), 2) is none
  expect start_refusal(sample_lobby(), lobby.start(1, start), 2) == rule
  expect start_refusal(lobby, sample_lobby().start(1, start), 1) == rule

  alone = Lobby { ..lobby, guest_ids: [] }
  expect start_refusal(alone, alone.start(1, start), 1) == rule
  linked = with_round(lobby.start(1, start), Round { next_id: "x" })
  expect start_refusal(lobby, linked, 2) == rule
}

// ## Any edit of a game

test "only its players change a game" {
  (rule, game) = ("only its players change a game", sample_game())
  expect game_refusal("mal", game, changed(game, it => make_move(edit it, 0, 0, 1, ""))) == rule
  expect game_refusal("bo", game, changed(game, it => force_player(edit it, 2, "mal"))) == rule
  gatecrashed = Game(["ann", "bo", "cy", "mal"], 0, :live, game.board.tree, start)
  expect game_refusal("ann", game, gatecrashed) == rule
  expect refusal("ann", db => db.games.remove("playing")) == rule
}

test "someone who has left a game is no longer one of its players" {
  game = changed(
    changed(sample_game(), it => make_move(edit it, 0, 0, 1, "cat")),
    it => it.leave(2, start),
  )
  challenged = changed(game, it => it.challenge(1, 0, start))
  expect game_refusal("bo", game, challenged) is none
  expect game_refusal("cy", game, challenged) == "only its players change a game"
}

test "a game that's over never changes" {
  reopened = changed(finished_game(), it => force_player(edit it, 1, "bo"))
  expect game_refusal("bo", finished_game(), reopened) == "a game that's over never changes"
}

// ## Rakes and words

const rake_rule = "a rake is made in turn, and saved with its word"

test "a rake is made in turn, and saved with its word" {
  (rule, game) = (rake_rule, sample_game())
  raked = changed(game, it => make_move(edit it, 0, 0, 1, "cat"))
  expect game_refusal("ann", game, raked) is none
  expect game_refusal("bo", game, raked) == rule
  expect game_refusal("ann", game, with_seat(raked, 0, 1)) == rule

  one_letter = with_stomachs(with_word(raked, 0, "a"), "ct//")
  expect game_refusal("ann", game, one_letter) == rule

  var other_tree = copy game.board.tree
  _ = other_tree.branches[0].pop()
  other = sample_game(other_tree)
  expect game_refusal("ann", game, other) == rule
  expect game_refusal("ann", game, changed(other, it => make_move(edit it, 0, 0, 1, ""))) == rule
}

test "the tree loses just the rake that's saved, and only one is saved at a time" {
  (rule, game) = (rake_rule, sample_game())
  raked = changed(game, it => make_move(edit it, 0, 0, 1, ""))
  twice = changed(raked, it => make_move(edit it, 1, 3, 1, ""))
  cheat = each(
    with_stomachs(with_tree(game, "s/e/r/xd/yo/zg"), "cat//"),
    with_rake(raked, 0, Rake { top: 3, depth: 1 }),
    with_rake(raked, 0, Rake { top: 0, depth: 2 }),
    with_stomachs(with_tree(raked, "c/a/t/xd/yo/zg"), "ser//"),
    with_stomachs(with_tree(twice, "s/e/r/xd/yo/zg"), "cat//"),
    with_tree(sample_game(tree_of("qsc/ea/rt/xd/yo/zg")), whole_tree),
  )
  expect game_refusal("ann", game, cheat) == rule
}

test "a rake is only made for a player by a rival, once their time is up, and it says so" {
  (pace, due): (Pace, Moment) = each((:live, deadline), (:leisurely, start + 24h))
  game = changed(sample_game(), it => force_clock(edit it, start, pace: pace))
  timed_out = changed(game, it => it.hurry(1, it.wait(), due))
  expect game_refusal(each("bo", "cy"), game, timed_out, due) is none
  expect game_refusal("bo", game, timed_out, due - 1ms) == rake_rule
  expect game_refusal("ann", game, timed_out, due) == rake_rule
  expect game_refusal("bo", game, with_time_out(timed_out, 0, false), due) == rake_rule
  expect game_refusal("bo", game, with_seat(timed_out, 0, 1), due) == rake_rule
}

// What a rival would save if they could choose the move of a player whose time is up.
fn timed_out_with(game: Game, top: Int, depth: Int, word: Str) -> Game {
  moved = changed(game, it => make_move(edit it, it.turn, top, depth, word))
  changed(with_time_out(moved, game.board.plays.size, true), it => force_clock(edit it, deadline))
}

test "a rival never picks an overdue player's rake, or spells their word" {
  game = uneven_game()
  expect game_refusal("bo", game, timed_out_with(game, 2, 1, ""), deadline) is none
  (top, depth, word) = each((3, 1, ""), (2, 2, ""), (2, 1, "dog"))
  expect game_refusal("bo", game, timed_out_with(game, top, depth, word), deadline) == rake_rule
}

test "a word stands unless the host strikes it out" {
  (rule, game) = ("a word stands unless the host strikes it out", disputed_game())
  struck = changed(game, it => it.settle(0, 1, :strike, start))
  expect game_refusal("ann", game, struck) is none
  expect game_refusal(each("bo", "cy"), game, struck) == rule

  expect game_refusal("ann", with_dispute(game, 1, 2, :upheld(0)), struck) == rule
  expect game_refusal("ann", game, with_seat(game, 1, 0)) == rule
  expect game_refusal("ann", game, with_rake(game, 1, Rake { top: 2, depth: 1 })) == rule
  expect game_refusal("ann", game, with_time_out(game, 1, true)) == rule

  var rewritten = sample_game()
  make_move(edit rewritten, 0, 0, 1, "act")
  make_move(edit rewritten, 1, 3, 1, "odg")
  expect game_refusal("ann", game, rewritten) == rule
}

test "a leaf stays with the player who raked it" {
  rule = "a leaf stays with the player who raked it"

  // Ann has a C left over. Each board below still has every leaf, once.
  game = changed(sample_game(), it => make_move(edit it, 0, 0, 1, "at"))
  expect game_refusal(each("ann", "bo"), game, with_stomachs(game, "/c/")) == rule

  raked = changed(game, it => make_move(edit it, 1, 3, 1, "do"))
  expect game_refusal("bo", game, raked) is none
  for cheat in [
    with_stomachs(raked, "cg//"),
    with_stomachs(raked, "g/c/"),
    with_stomachs(with_word(raked, 1, "cod"), "/g/"),
  ] {
    expect game_refusal("bo", game, cheat) == rule
  }

  // What Bo has to swallow is his, and not Cy's, who moved the game on.
  timed_out = changed(game, it => it.hurry(2, it.wait(), deadline))
  expect game_refusal("cy", game, timed_out, deadline) is none
  expect game_refusal("cy", game, with_stomachs(timed_out, "c//ser"), deadline) == rule

  struck = changed(disputed_game(), it => it.settle(0, 1, :strike, start))
  misplaced = with_stomachs(struck, "//odg")
  expect game_refusal("ann", disputed_game(), misplaced) == rule
}

// ## Disputes

test "a rival challenges a word, in their own name and until its speller rakes again" {
  rule = "a rival challenges a word, and in time"
  var game = sample_game(tree_of("abc/abc/abc/abc/abc/abc"))
  for (seat, top, word) in [(0, 0, "cc"), (1, 3, ""), (2, 0, "bb")] {
    make_move(edit game, seat, top, 1, word)
  }

  expect game_refusal("bo", game, with_dispute(game, 0, 1, :pending)) is none
  expect game_refusal("cy", game, with_dispute(game, 0, 1, :pending)) == rule
  expect game_refusal("ann", game, with_dispute(game, 0, 0, :pending)) == rule
  expect game_refusal("ann", game, with_dispute(game, 1, 0, :pending)) == rule

  raked_again = changed(game, it => make_move(edit it, 0, 3, 1, "bb"))
  expect game_refusal("bo", raked_again, with_dispute(raked_again, 0, 1, :pending)) == rule

  // A word that came already settled could never be challenged.
  settled: Verdict = each(:upheld(0), :lapsed)
  expect game_refusal("ann", game, with_dispute(game, 2, 0, settled)) == rule
  expect game_refusal("ann", game, with_dispute(raked_again, 3, 1, settled)) == rule
}

const ruling_rule = "a dispute is settled once, by the host or by time"

test "only the host upholds a word, and a ruling names who made it" {
  game = disputed_game()
  expect game_refusal("ann", game, with_dispute(game, 1, 2, :upheld(0))) is none
  expect game_refusal(
    "bo",
    game,
    with_dispute(game, 1, 2, :upheld(each(0, 1))),
    each(start, deadline),
  ) == ruling_rule
  expect game_refusal("ann", game, with_dispute(game, 1, 2, :upheld(1))) == ruling_rule
  struck = changed(game, it => it.settle(0, 1, :strike, start))
  expect game_refusal("ann", game, with_dispute(struck, 1, 2, :struck(2))) == ruling_rule
}

test "a dispute only lapses once the host's time is up, and not by the host's doing" {
  game = disputed_game()
  lapsed = changed(game, it => it.hurry(1, it.wait(), deadline))
  expect game_refusal("bo", game, lapsed, deadline) is none
  expect game_refusal("bo", game, lapsed, deadline - 1ms) == ruling_rule
  expect game_refusal("ann", game, lapsed, deadline) == ruling_rule
}

test "a dispute isn't withdrawn, put in another's name, opened again or settled again" {
  (game, caller) = (disputed_game(), each("ann", "cy"))
  upheld = with_dispute(game, 1, 2, :upheld(0))
  erased = without_dispute(game, 1)
  expect game_refusal(caller, game, erased) == ruling_rule
  expect game_refusal(caller, game, with_dispute(game, 1, 0, :pending)) == ruling_rule
  expect game_refusal(caller, upheld, erased) == ruling_rule
  expect game_refusal(caller, upheld, game) == ruling_rule
  expect game_refusal(caller, upheld, with_dispute(game, 1, 2, :lapsed), deadline) == ruling_rule
  expect game_refusal(caller, with_dispute(game, 1, 2, :lapsed), upheld) == ruling_rule
}

test "no rake is made while a word is in dispute" {
  (rule, game) = ("no rake is made while a word is in dispute", disputed_game())
  raked = changed(game, it => force_rake(edit it, 0))
  expect game_refusal("cy", game, raked) == rule
  expect game_refusal("bo", game, with_time_out(raked, 2, true), deadline) == rule

  // Nor can one change do both.
  expect game_refusal("cy", without_dispute(game, 1), raked) == rule
  expect game_refusal("cy", game, with_dispute(raked, 1, 2, :lapsed), deadline) == rule
}

// ## Leaving and ending

test "nobody is put out of a game, or out of hosting it" {
  (rule, game) = ("nobody is put out of a game, or out of hosting it", sample_game())
  without_bo = changed(game, it => it.leave(1, start))
  expect game_refusal("bo", game, without_bo) is none
  expect game_refusal("ann", game, without_bo) == rule
  expect game_refusal("ann", without_bo, game) == rule
  expect game_refusal(each("ann", "bo"), game, changed(game, it => force_host(edit it, 1))) == rule

  without_host = changed(game, it => it.leave(0, start))
  expect game_refusal("ann", game, without_host) is none
  expect game_refusal("ann", game, changed(without_host, it => force_host(edit it, 2))) == rule
}

const consent_rule = "a player accepts the scores, unless their time is up"

test "a player accepts the scores for themselves, or a rival who has accepted does so when it's late" {
  game = last_call_game()
  by_ann = with_status(game, [0], :accepted)
  expect game_refusal("ann", game, by_ann) is none
  expect game_refusal("bo", game, by_ann, each(start, deadline)) == consent_rule

  finished = changed(by_ann, it => it.hurry(0, it.wait(), deadline))
  expect game_refusal("ann", by_ann, finished, deadline) is none
  expect game_refusal("ann", by_ann, finished, deadline - 1ms) == consent_rule
  expect game_refusal("bo", by_ann, finished, deadline) == consent_rule
}

test "only a challenge undoes someone's acceptance" {
  game = last_call_game()
  by_ann = with_status(game, [0], :accepted)
  expect game_refusal("bo", by_ann, changed(by_ann, it => it.challenge(1, 0, start))) is none
  expect game_refusal(each("ann", "bo"), by_ann, game) == consent_rule
}

test "scores aren't accepted while a rake or a ruling is to come, or as they change" {
  rule = "only final scores are accepted"
  disputed = with_dispute(last_call_game(), 1, 2, :pending)
  struck = changed(disputed, it => it.settle(0, 1, :strike, start))
  (before, after) = each((sample_game(), sample_game()), (disputed, disputed), (disputed, struck))
  expect game_refusal("ann", before, with_status(after, [0], :accepted)) == rule
}

// ## Turns and time

const turn_rule = "the turn goes round in order, and is never skipped"

test "a rake, or leaving, passes the turn to the next player who is still there" {
  game = sample_game()
  raked = changed(game, it => make_move(edit it, 0, 0, 1, "cat"))
  expect game_refusal("ann", game, with_turn(raked, each(0, 2))) == turn_rule
  expect game_refusal("ann", game, with_turn(changed(game, it => it.leave(0, start)), 2))
    == turn_rule

  // The same goes for the last seat, whose next player is the first.
  last = with_turn(game, 2)
  wrapped = changed(last, it => make_move(edit it, 2, 0, 1, "cat"))
  expect game_refusal("cy", last, wrapped) is none
  expect game_refusal("cy", last, with_turn(wrapped, 1)) == turn_rule
  middle = with_turn(game, 1)
  expect game_refusal(
    "bo",
    middle,
    with_turn(changed(middle, it => make_move(edit it, 1, 0, 1, "")), 0),
  ) == turn_rule
}

test "a turn is never skipped, however late it is" {
  (caller, now) = (each("ann", "bo", "cy"), each(deadline - 1ms, deadline, deadline + 99h))
  skipped = changed(with_turn(sample_game(), each(1, 2)), it => force_clock(edit it, now))
  expect game_refusal(caller, sample_game(), skipped, now) == turn_rule

  // These are waiting for a ruling and for the scores.
  for waiting in [disputed_game(), with_turn(last_call_game(), 2)] {
    expect game_refusal("bo", waiting, with_turn(waiting, 0), deadline) == turn_rule
  }
}

const time_rule = "each wait gets its whole time, and no more"

test "nobody brings a deadline forward, or puts one off" {
  (game, caller) = (sample_game(), each("ann", "bo"))
  for since in [start - 3m, start + 1m] {
    moved = changed(game, it => force_clock(edit it, since))
    expect game_refusal(caller, game, moved, start + 1m) == time_rule
  }

  slower = changed(game, it => force_clock(edit it, start, pace: :leisurely))
  expect game_refusal(caller, game, slower) == time_rule
  expect game_refusal(caller, slower, game) == time_rule
}

test "a new wait doesn't begin with the old one's time used up" {
  (game, disputed) = (sample_game(), disputed_game())
  (before, after) = each(
    (game, changed(game, it => make_move(edit it, 0, 0, 1, "cat"))),
    (game, changed(game, it => it.leave(0, start))),
    (disputed, changed(disputed, it => it.settle(0, 1, :uphold, start))),
    (disputed, changed(disputed, it => it.leave(0, start))),
  )
  expect game_refusal("ann", before, after, start) is none
  expect game_refusal("ann", before, after, start + 1m) == time_rule
}

// ## Matches

// The first game of a match for Ann, Bo and Cy. Di has left it, and only Ann has yet to accept.
fn closing_game() -> Game {
  ids: List<Text> = ["ann", "bo", "di", "cy"]
  changed(Game(ids, 1, :live, tree_of(whole_tree), start, round: Round {}), it => {
    make_move(edit it, 0, 0, 2, "crate")
    it.leave(2, start)
    rake_out(edit it)
    for seat in [1, 3] { it.accept(seat, it.scores(), start) }
  })
}

// That game once Ann has accepted, and the one that follows it.
fn handover() -> (Game, Game) {
  var ended = changed(closing_game(), it => finish(edit it))
  ended.link_to("second")
  next = ended.next_game("first", 1, start)
  (ended, next)
}

// The refusal of Ann's saving of these games, when only `first` has been saved.
fn match_refusal(saved: [(Str, Game)], first: Game = closing_game()) -> Text? {
  refusal("ann", before: holding("first", first), make_edit: db => {
    for (id, game) in saved { db.games.put(id, game) }
  })
}

const going_on_rule = "a match goes on until everyone has led"
const link_rule = "a game's ending and the next one's start are saved together"
const next_rule = "a match's next game follows from the last"

test "a game's ending and the next one's start are saved together, and there's one next game" {
  (ended, next) = handover()
  expect match_refusal([("first", ended), ("second", next)]) is none
  expect match_refusal([("first", with_round(ended, Round {}))]) == going_on_rule
  expect match_refusal([("first", ended)]) == link_rule
  expect match_refusal([("first", with_round(ended, Round { next_id: "first" }))]) == link_rule
  expect match_refusal([("second", next)]) == link_rule
  expect match_refusal([("second", next)], first: ended) == link_rule
  expect match_refusal([("first", ended), ("second", next), ("another", next)]) == link_rule

  early = with_round(closing_game(), ended.round)
  expect match_refusal([("first", early), ("second", next)]) == going_on_rule
}

test "a game doesn't join or quit a match, rewrite its results or go on after the last" {
  (first, (_, second)) = (first_game(), handover())
  expect game_refusal("ann", first, with_round(first, none)) == going_on_rule
  expect game_refusal("ann", with_round(first, none), first) == going_on_rule
  expect game_refusal("ann", second, with_round(second, Round {})) == going_on_rule

  closing = changed(second, it => finish(edit it))
  last = changed(closing.next_game("second", 1, start), it => it.leave(0, start))
  over = with_round(changed(last, it => finish(edit it)), Round {
    earlier: last.earlier(),
    next_id: "x",
  })

  expect game_refusal("ann", with_status(with_round(over, last.round), [1], :playing), over)
    == going_on_rule
}

test "the next game seats those who stayed in their circle, and nobody leads two" {
  (ended, next) = handover()
  fair = Game(["bo", "cy", "ann"], 0, :live, next.board.tree, start, round: next.round)
  expect match_refusal([("first", ended), ("second", fair)]) is none
  (ids, host): (List<Text>, Size) = each(
    (["ann", "bo", "cy"], 1),
    (["cy", "ann", "bo"], 2),
    (["bo", "ann", "cy"], 0),
    (["bo", "cy"], 0),
    (["bo", "di", "cy", "ann"], 0),
    (["bo", "cy", "mal"], 0),
    (["bo", "cy", "ann"], 2),
  )
  other = Game(ids, host, :live, next.board.tree, start, round: next.round)
  expect match_refusal([("first", ended), ("second", other)]) == next_rule
}

fn with_results(game: Game, change: fn(edit List<Result>)) -> Game {
  var earlier: List<Result> = copy game.earlier()
  change(edit earlier)
  with_round(game, Round { earlier })
}

test "the next game starts afresh, with the results that the last one ended with" {
  (ended, next) = handover()
  rigged = each(
    with_stomachs(next, "qq//"),
    with_turn(next, 1),
    changed(next, it => force_clock(edit it, start - 1m)),
    changed(next, it => force_clock(edit it, start, pace: :leisurely)),
    with_results(next, it => { it[0].scores[1].points += 1 }),
    with_results(next, it => { it[0].scores[1].has_won = true }),
    with_results(next, it => { _ = it[0].scores.pop() }),
    with_results(next, it => it.push(copy it[0])),
  )
  expect match_refusal([("first", ended), ("second", rigged)]) == next_rule
}

// ## Messages

fn say(edit db: State, game_id: Str, message_id: Str, author_id: Str) {
  message = Message { author_id, text: "Roar", sent_at: Moment.epoch() }
  db.messages.put((game_id, message_id), Private(game_id, message))
  used = usage.today(db.usages.get(author_id), start)
  db.usages.put(author_id, Usage { ..used, messages: used.messages + 1 })
}

const message_rule = "only a player speaks in a game, in their own name and for good"

test "only a player speaks in a game, in their own name and for good" {
  expect refusal("bo", db => say(edit db, "playing", "new", "bo")) is none
  expect refusal("bo", db => say(edit db, "playing", "new", "ann")) == message_rule
  expect refusal("mal", db => say(edit db, "playing", "new", "mal")) == message_rule
  expect refusal("bo", db => say(edit db, "playing", "first", "bo")) == message_rule
  expect refusal("ann", db => db.messages.remove(("playing", "first"))) == message_rule
}

test "a message belongs to the game that it's saved under" {
  misfiled = Private("finished", Message { author_id: "bo", text: "Roar", sent_at: start })
  expect refusal("bo", db => db.messages.put(("playing", "new"), misfiled)) == message_rule
}

// ## Daily limits

const usage_rule = "nobody adds more than a day's games or messages"

test "the last game or message of a day is saved, and the one after it isn't" {
  (day, started) = (time.date(start), sample_lobby().start(1, start))
  for (used, may_start, may_say) in [
    (Usage { day, games: 199, messages: 2_000 }, true, false),
    (Usage { day, games: 200, messages: 1_999 }, false, true),
    (Usage { day: time.date(start + 24h), games: 200, messages: 2_000 }, true, true),
  ] {
    before = having_used(used)
    starting = refusal("ann", db => start_game(edit db, "waiting", started), before)
    expect if may_start { starting is none } else { starting == usage_rule }
    saying = refusal("ann", db => say(edit db, "playing", "new", "ann"), before)
    expect if may_say { saying is none } else { saying == usage_rule }
  }
}

test "a game or a message isn't left uncounted, and nobody's count is wiped or run up" {
  used = Usage { day: time.date(start), games: 5, messages: 5 }
  (before, adds_game) = (having_used(used), each(true, false))
  expect refusal("ann", before: before, make_edit: db => {
    if adds_game {
      start_game(edit db, "waiting", sample_lobby().start(1, start))
    } else {
      say(edit db, "playing", "new", "ann")
    }

    db.usages.put("ann", used)
  }) == usage_rule

  expect refusal("ann", db => db.usages.remove("ann"), before) == usage_rule
  expect refusal("ann", db => db.usages.put("bo", used), before) == usage_rule
}

test "a match is counted as a game for each player, and they all have to fit" {
  lobby = Lobby { ..sample_lobby(), contest: :full_match }
  first = lobby.start(1, start)
  expect start_refusal(lobby, first, 2, games_today: 198) is none
  expect start_refusal(lobby, first, 2, games_today: 199) == usage_rule
  expect start_refusal(lobby, first, each(1, 3)) == usage_rule
}
