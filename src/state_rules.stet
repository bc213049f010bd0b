// The rules that every change has to pass, by subject. Each finds the rows that changed, and leaves
// the judging to change_rules.stet. That file and state_rules.tests have the same subjects in the
// same order, and a search for a rule's name finds the tests that break it.
//
// `keeps_rule` checks a rule at each change, and the `proved require` after it asks for a proof
// that no mutation can break it.
part of state

pub State is saved_state.Stored {
  keeps_members = true
  keeps_jobs = true
  staff_role = Role.staff.rank()  // The lowest rank for an export that takes `Staff`.

  // This runs after every change, whichever mutation, job or sign-up made it. If a rule is broken,
  // nothing is saved.
  fn rules(before: State, after: State, edit tx: saved_state.Tx) {
    // A new table won't compile until it's listed here, as a reminder to give it rules.
    State { names: _, lobbies: _, games: _, messages: _, usages: _ } = after

    // At least one rule has to be stated here. A function that has no `proved require` of its own
    // wouldn't pass those of the checks below on to the mutations.
    kept_names = tx.keeps_rule(
      "only staff can set someone else's name",
      after.names.all_changes(before.names, (member_id, _, _) => {
        change_rules.may_set_name(tx.user_id, tx.role, member_id)
      }),
    )
    proved require kept_names

    check_lobbies(before, after, edit tx)
    check_starts(before, after, edit tx)
    check_edits(before, after, edit tx)
    check_rakes(before, after, edit tx)
    check_disputes(before, after, edit tx)
    check_endings(before, after, edit tx)
    check_turns(before, after, edit tx)
    check_matches(before, after, edit tx)
    check_messages(before, after, edit tx)
    check_limits(before, after, edit tx)
  }
}

// ## Lobbies

fn check_lobbies(before: State, after: State, edit tx: saved_state.Tx) {
  kept_lobbies = tx.keeps_rule(
    "a host runs a lobby, and guests just come and go",
    after.lobbies.all_changes(before.lobbies, (_, old_lobby, new_lobby) => {
      change_rules.may_change_lobby(tx.user_id, old_lobby, new_lobby)
    }),
  )
  proved require kept_lobbies

  kept_codes = tx.keeps_rule(
    "a new code has twelve characters",
    after.lobbies.all_new_values(
      before.lobbies,
      lobby => lobby.code,
      code => invitation_codes.is_full_length(code),
    ),
  )
  proved require kept_codes

  kept_rematches = tx.keeps_rule(
    "only its players offer a rematch, once a game is over",
    after.lobbies.all_new_values(
      before.lobbies,
      lobby => lobby.rematch_of,
      played => {
        played is not some(id) or change_rules.may_offer_rematch(tx.user_id, before.games.get(id))
      },
    ),
  )
  proved require kept_rematches
}

// ## Starts

fn check_starts(before: State, after: State, edit tx: saved_state.Tx) {
  kept_starts = tx.keeps_rule(
    "only its host starts a game, and with just its players",
    after.games.all_changes(before.games, (id, old_game, new_game) => {
      not change_rules.needs_lobby(old_game, new_game)
        or change_rules.may_start(tx.user_id, before.lobbies.get(id), new_game)
    }),
  )
  proved require kept_starts

  kept_fresh = tx.keeps_rule(
    "a game starts afresh, and closes its lobby",
    after.games.all_changes(before.games, (id, old_game, new_game) => {
      not change_rules.needs_lobby(old_game, new_game)
        or (not after.lobbies.has(id)
          and change_rules.starts_afresh(tx.now, before.lobbies.get(id), new_game))
    }),
  )
  proved require kept_fresh
}

// ## Any edit of a game

fn check_edits(before: State, after: State, edit tx: saved_state.Tx) {
  kept_players = tx.keeps_rule(
    "only its players change a game",
    after.games.all_changes(before.games, (_, old_game, new_game) => {
      old_game is not some(game) or change_rules.is_by_a_player(tx.user_id, game, new_game)
    }),
  )
  proved require kept_players

  kept_results = tx.keeps_rule(
    "a game that's over never changes",
    all_edits(before, after, tx, it => it.was_open()),
  )
  proved require kept_results
}

// Tests each game that a change has edited.
fn all_edits(
  before: State,
  after: State,
  tx: saved_state.Tx,
  is_fair: fn(GameEdit) -> Bool,
) -> Bool {
  after.games.all_changes(before.games, (_, old_game, new_game) => {
    (some(played), some(edited)) = (old_game, new_game) else return true
    seat = played.players.find_where(player => player.id == tx.user_id) else return false
    is_fair(GameEdit { seat, now: tx.now, before: played, after: edited })
  })
}

// ## Rakes and words

fn check_rakes(before: State, after: State, edit tx: saved_state.Tx) {
  kept_rakes = tx.keeps_rule(
    "a rake is made in turn, and saved with its word",
    all_edits(before, after, tx, it => it.rakes_fairly()),
  )
  proved require kept_rakes

  kept_words = tx.keeps_rule(
    "a word stands unless the host strikes it out",
    all_edits(before, after, tx, it => it.keeps_words()),
  )
  proved require kept_words

  kept_leaves = tx.keeps_rule(
    "a leaf stays with the player who raked it",
    all_edits(before, after, tx, it => it.keeps_leaves()),
  )
  proved require kept_leaves
}

// ## Disputes

fn check_disputes(before: State, after: State, edit tx: saved_state.Tx) {
  kept_challenges = tx.keeps_rule(
    "a rival challenges a word, and in time",
    all_edits(before, after, tx, it => it.challenges_fairly()),
  )
  proved require kept_challenges

  kept_rulings = tx.keeps_rule(
    "a dispute is settled once, by the host or by time",
    all_edits(before, after, tx, it => it.settles_fairly()),
  )
  proved require kept_rulings

  kept_pauses = tx.keeps_rule(
    "no rake is made while a word is in dispute",
    all_edits(before, after, tx, it => it.waits_for_rulings()),
  )
  proved require kept_pauses
}

// ## Leaving and ending

fn check_endings(before: State, after: State, edit tx: saved_state.Tx) {
  kept_seats = tx.keeps_rule(
    "nobody is put out of a game, or out of hosting it",
    all_edits(before, after, tx, it => it.leaves_freely()),
  )
  proved require kept_seats

  kept_consent = tx.keeps_rule(
    "a player accepts the scores, unless their time is up",
    all_edits(before, after, tx, it => it.accepts_fairly()),
  )
  proved require kept_consent

  kept_endings = tx.keeps_rule(
    "only final scores are accepted",
    all_edits(before, after, tx, it => it.ends_fairly()),
  )
  proved require kept_endings
}

// ## Turns and time

fn check_turns(before: State, after: State, edit tx: saved_state.Tx) {
  kept_turns = tx.keeps_rule(
    "the turn goes round in order, and is never skipped",
    all_edits(before, after, tx, it => it.passes_turn_fairly()),
  )
  proved require kept_turns

  kept_time = tx.keeps_rule(
    "each wait gets its whole time, and no more",
    all_edits(before, after, tx, it => it.keeps_time()),
  )
  proved require kept_time
}

// ## Matches

fn check_matches(before: State, after: State, edit tx: saved_state.Tx) {
  kept_matches = tx.keeps_rule(
    "a match goes on until everyone has led",
    all_edits(before, after, tx, it => it.goes_on_fairly()),
  )
  proved require kept_matches

  endings_start_games = after.games.all_changes(before.games, (id, _, new_game) => {
    next_id = new_game?.round?.next_id else return true
    change_rules.is_added_as_next(id, before.games.get(next_id), after.games.get(next_id))
  })

  starts_end_games = after.games.all_changes(before.games, (id, old_game, new_game) => {
    (none, some(previous_id)) = (old_game, new_game?.previous_id()) else return true
    change_rules.is_linked_to(id, before.games.get(previous_id), after.games.get(previous_id))
  })

  kept_links = tx.keeps_rule(
    "a game's ending and the next one's start are saved together",
    endings_start_games and starts_end_games,
  )
  proved require kept_links

  kept_order = tx.keeps_rule(
    "a match's next game follows from the last",
    after.games.all_changes(before.games, (_, _, new_game) => {
      ended = new_game else return true
      next_id = ended.round?.next_id else return true
      after.games.get(next_id) is some(next) and change_rules.follows(tx.now, ended, next)
    }),
  )
  proved require kept_order
}

// ## Messages

fn check_messages(before: State, after: State, edit tx: saved_state.Tx) {
  kept_messages = tx.keeps_rule(
    "only a player speaks in a game, in their own name and for good",
    after.messages.all_changes(before.messages, (key, old_row, new_row) => {
      author_id = new_row?.read(private_rows.read_as(key.0))?.author_id
      change_rules.may_speak(tx.user_id, old_row is none, author_id, after.games.get(key.0))
    }),
  )
  proved require kept_messages
}

// ## Daily limits

fn check_limits(before: State, after: State, edit tx: saved_state.Tx) {
  kept_limits = tx.keeps_rule(
    "nobody adds more than a day's games or messages",
    after.usages.all_changes(before.usages, (id, _, _) => id == tx.user_id)
      and change_rules.counts_usage(
        tx.now,
        before.usages.get(tx.user_id),
        after.usages.get(tx.user_id),
        after.games.total_change(before.games, change_rules.counts_as),
        after.messages.size() - before.messages.size(),
      ),
  )
  proved require kept_limits
}
