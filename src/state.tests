// These tests break each rule in `State.rules` on purpose. The mutations never do, so nothing else
// would notice if a rule were weakened or removed.

// Ann is hosting a game that hasn't started, and Bo is her guest.
fn sample_state() -> State {
  var sample = State {}
  sample.lobbies.insert("waiting", sample_lobby())
  sample
}

fn sample_lobby() -> Lobby { Lobby { host_id: "ann", guest_ids: ["bo"], pace: :live } }

// Returns the name of the rule that refuses this edit by `user_id`, if one does.
fn refusal(user_id: Str, role: Int = 0, make_edit: fn(edit State)) -> Text? {
  before = sample_state()
  var after = copy before, tx = saved_state.fake_tx(user_id, Moment.epoch(), role)
  make_edit(edit after)
  saved_state.run_rules(before, after, edit tx)
  tx.broken_rule.map(broken => "{broken.text()}")
}

test "only staff can set someone else's name" {
  expect refusal("ann", db => db.names.put("ann", "Ann")) is none
  expect refusal("bo", db => db.names.put("ann", "Ann")) is not none
  expect refusal("bo", Role.staff.rank(), db => db.names.put("ann", "Ann")) is none
}

test "nobody hosts a game in someone else's name" {
  alone = Lobby { ..sample_lobby(), guest_ids: [] }
  expect refusal("ann", db => db.lobbies.put("new", alone)) is none
  expect refusal("bo", db => db.lobbies.put("new", alone)) is not none
}
