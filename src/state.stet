// What the server saves, and the rules that it follows. Rows are held in memory, and each change is
// synced to a log on disk before the reply is sent.
part access

import calls
import server/backend { User }
import server/members
import server/private_rows { Private }
import server/saved_state
import server/store
import /share/seats { max_players }
import ./change_rules { GameEdit }
import ./invitation_codes
import ./model/game { Game }
import ./model/lobby { Lobby }
import ./model/usage { Usage }
import ./roles { Role }

// A form shows the message that follows each `where`.
pub type UserName = Text
  where not it.is_blank() and it.char_count() <= 100, "Enter a name of up to 100 characters."

pub type MessageText = Text
  where not it.is_blank() and it.char_count() <= 300, "Write a message of up to 300 characters."

pub data Message { author_id: Text, text: MessageText, sent_at: Moment }

pub data LobbyIndexes {
  player: store.Index<Text>,
  code: store.Index<Text>,
  rematch_of: store.Index<Text>,
}

pub LobbyIndexes is store.Indexes<Text, Lobby> {
  fn add_keys(edit self, _id: Text, lobby: Lobby) {
    claim every id: Text {
      @player.has(id) == (old @player.has(id) or lobby.host_id == id or lobby.guest_ids.has(id))
    }

    claim every code: Text {
      @code.has(code) == (old @code.has(code) or lobby.code == code)
    }

    claim every id: Text {
      @rematch_of.has(id) == (old @rematch_of.has(id) or lobby.rematch_of == id)
    }

    @code.add_unique(lobby.code)
    if lobby.rematch_of is some(game_id) { @rematch_of.add_unique(game_id) }
    for player_id in lobby.player_ids() { @player.add(player_id) }
  }
}

// Both are by player. A game is in someone's past once it's over, or once they've left it, and
// those go by when they were last played.
pub data GameIndexes { current: store.Index<Text>, past: store.Index<(Text, Moment)> }

pub GameIndexes is store.Indexes<Text, Game> {
  fn add_keys(edit self, _id: Text, game: Game) {
    claim every id: Text {
      (@current.has(id) or @past.has((id, game.waiting_since)))
        == (old @current.has(id)
          or old @past.has((id, game.waiting_since))
          or game.players.any(player => player.id == id))
    }

    claim every key: (Text, Moment) {
      if @past.has(key) {
        old @past.has(key) or game.players.any(player => player.id == key.0)
      }
    }

    // The proof of `past_games` couldn't follow a loop here. If `max_players` goes up, the first
    // claim above fails until each new seat has a line.
    is_over = game.phase() is :over
    @add_seat(game, 0, is_over)
    @add_seat(game, 1, is_over)
    @add_seat(game, 2, is_over)
    @add_seat(game, 3, is_over)
  }
}

fn GameIndexes.add_seat(edit self, game: Game, seat: Size, is_over: Bool) {
  player = game.players.get(seat) else return
  if is_over or player.status is :left {
    @past.add((player.id, game.waiting_since))
  } else {
    @current.add(player.id)
  }
}

// Other modules can only reach the tables that aren't `pub` through access.stet.
pub type State {
  // By user id. Show these to others, and not email addresses.
  pub names: store.Table<Text, UserName> = store.Table(),

  // Both are by the game's id, which it keeps when it starts and moves from one to the other.
  lobbies: store.Table<Text, Lobby, store.InMemory, LobbyIndexes> = store.Table(),
  games: store.Table<Text, Game, store.InMemory, GameIndexes> = store.Table(),

  // By the game's id and then the message's. Each row's owner is its game.
  messages: store.Table<(Text, Text), Private<Message>> = store.Table(),

  usages: store.Table<Text, Usage> = store.Table(),  // by user id
}

pub State is store.Tables

pub const database = saved_state.Database<State>.new()

// Users sign in with an email address that they've shown is theirs. Their session is in a cookie.
pub const store_options: saved_state.Options = saved_state.Options {
  members: members.Options {
    token_transport: :cookie,
    names: :confirmed_emails,
    // So that an admin who leaves can be removed by another. Any admin can then demote or disable
    // the rest.
    top_role: Role.admin.rank(),
  },
}

pub State is saved_state.Stored {
  keeps_members = true
  keeps_jobs = true
  staff_role = Role.staff.rank()  // The lowest rank for an export that takes `Staff`.

  // This runs after every change, whichever mutation, job or sign-up made it. If a rule is broken,
  // nothing is saved. state.tests breaks each one on purpose.
  fn rules(before: State, after: State, edit tx: saved_state.Tx) {
    State { names, lobbies, games, messages, usages } = after

    only_own_name = names.all_changes(before.names, (member_id, _, _) => member_id == tx.user_id)
    kept_names = tx.keeps_rule(
      "only staff can set someone else's name",
      only_own_name or tx.role >= Role.staff.rank(),
    )
    proved require kept_names

    lobbies_are_fair = lobbies.all_changes(before.lobbies, (_, old_lobby, new_lobby) => {
      change_rules.may_change_lobby(tx.user_id, old_lobby, new_lobby)
    })

    kept_lobbies =
      tx.keeps_rule("a host runs a lobby, and guests just come and go", lobbies_are_fair)
    proved require kept_lobbies

    codes_are_long = lobbies.all_new_values(
      before.lobbies,
      lobby => lobby.code,
      code => invitation_codes.is_full_length(code),
    )

    kept_codes = tx.keeps_rule("a new code has twelve characters", codes_are_long)
    proved require kept_codes

    rematches_are_fair = lobbies.all_new_values(
      before.lobbies,
      lobby => lobby.rematch_of,
      played => {
        played is not some(id) or change_rules.may_offer_rematch(tx.user_id, before.games.get(id))
      },
    )

    kept_rematches =
      tx.keeps_rule("only its players offer a rematch, once a game is over", rematches_are_fair)
    proved require kept_rematches

    starts_are_fair = games.all_changes(before.games, (id, old_game, new_game) => {
      not change_rules.needs_lobby(old_game, new_game)
        or change_rules.may_start(tx.user_id, before.lobbies.get(id), new_game)
    })

    kept_starts =
      tx.keeps_rule("only its host starts a game, and with just its players", starts_are_fair)
    proved require kept_starts

    starts_are_fresh = games.all_changes(before.games, (id, old_game, new_game) => {
      not change_rules.needs_lobby(old_game, new_game)
        or (not lobbies.has(id)
          and change_rules.starts_afresh(tx.now, before.lobbies.get(id), new_game))
    })

    kept_fresh = tx.keeps_rule("a game starts afresh, and closes its lobby", starts_are_fresh)
    proved require kept_fresh

    only_players = games.all_changes(before.games, (_, old_game, new_game) => {
      old_game is not some(game) or change_rules.is_by_a_player(tx.user_id, game, new_game)
    })

    kept_players = tx.keeps_rule("only its players change a game", only_players)
    proved require kept_players

    results_are_final = all_edits(before, after, tx, it => it.was_open())
    kept_results = tx.keeps_rule("a game that's over never changes", results_are_final)
    proved require kept_results

    rakes_are_fair = all_edits(before, after, tx, it => it.rakes_fairly())
    kept_rakes = tx.keeps_rule("a rake is made in turn, and saved with its word", rakes_are_fair)
    proved require kept_rakes

    words_stand = all_edits(before, after, tx, it => it.keeps_words())
    kept_words = tx.keeps_rule("a word stands unless the host strikes it out", words_stand)
    proved require kept_words

    leaves_stay = all_edits(before, after, tx, it => it.keeps_leaves())
    kept_leaves = tx.keeps_rule("a leaf stays with the player who raked it", leaves_stay)
    proved require kept_leaves

    challenges_are_fair = all_edits(before, after, tx, it => it.challenges_fairly())
    kept_challenges = tx.keeps_rule("a rival challenges a word, and in time", challenges_are_fair)
    proved require kept_challenges

    rulings_are_fair = all_edits(before, after, tx, it => it.settles_fairly())
    kept_rulings =
      tx.keeps_rule("a dispute is settled once, by the host or by time", rulings_are_fair)
    proved require kept_rulings

    play_waits = all_edits(before, after, tx, it => it.waits_for_rulings())
    kept_pauses = tx.keeps_rule("no rake is made while a word is in dispute", play_waits)
    proved require kept_pauses

    nobody_is_ousted = all_edits(before, after, tx, it => it.leaves_freely())
    kept_seats =
      tx.keeps_rule("nobody is put out of a game, or out of hosting it", nobody_is_ousted)
    proved require kept_seats

    consent_is_real = all_edits(before, after, tx, it => it.accepts_fairly())
    kept_consent =
      tx.keeps_rule("a player accepts the scores, unless their time is up", consent_is_real)
    proved require kept_consent

    endings_are_fair = all_edits(before, after, tx, it => it.ends_fairly())
    kept_endings = tx.keeps_rule("only final scores are accepted", endings_are_fair)
    proved require kept_endings

    turns_are_fair = all_edits(before, after, tx, it => it.passes_turn_fairly())
    kept_turns = tx.keeps_rule("the turn goes round in order, and is never skipped", turns_are_fair)
    proved require kept_turns

    time_is_kept = all_edits(before, after, tx, it => it.keeps_time())
    kept_time = tx.keeps_rule("each wait gets its whole time, and no more", time_is_kept)
    proved require kept_time

    matches_go_on = all_edits(before, after, tx, it => it.goes_on_fairly())
    kept_matches = tx.keeps_rule("a match goes on until everyone has led", matches_go_on)
    proved require kept_matches

    // A game that names a next one adds it, and a next game is added by the one that names it.
    endings_start_games = games.all_changes(before.games, (id, _, new_game) => {
      next_id = new_game?.round?.next_id else return true
      not before.games.has(next_id)
        and games.get(next_id) is some(next)
        and next.previous_id() == id
    })

    starts_end_games = games.all_changes(before.games, (id, old_game, new_game) => {
      (none, some(previous_id)) = (old_game, new_game?.previous_id()) else return true
      before.games.get(previous_id) is some(played)
        and played.round?.next_id is none
        and games.get(previous_id)?.round?.next_id == id
    })

    kept_links = tx.keeps_rule(
      "a game's ending and the next one's start are saved together",
      endings_start_games and starts_end_games,
    )
    proved require kept_links

    next_games_follow = games.all_changes(before.games, (_, _, new_game) => {
      ended = new_game else return true
      next_id = ended.round?.next_id else return true
      games.get(next_id) is some(next) and change_rules.follows(tx.now, ended, next)
    })

    kept_order = tx.keeps_rule("a match's next game follows from the last", next_games_follow)
    proved require kept_order

    speaks_for_self = messages.all_changes(before.messages, (key, old_row, new_row) => {
      (none, some(added)) = (old_row, new_row) else return false
      added.read(private_rows.read_as(key.0))?.author_id == tx.user_id
        and games.get(key.0) is some(game)
        and game.players.any(player => player.id == tx.user_id)
    })

    kept_messages = tx.keeps_rule(
      "only a player speaks in a game, in their own name and for good",
      speaks_for_self,
    )
    proved require kept_messages

    is_within_limits = usages.all_changes(before.usages, (id, _, _) => id == tx.user_id)
      and change_rules.counts_usage(
        tx.now,
        before.usages.get(tx.user_id),
        usages.get(tx.user_id),
        games.total_change(before.games, change_rules.counts_as),
        messages.size() - before.messages.size(),
      )

    kept_limits = tx.keeps_rule("nobody adds more than a day's games or messages", is_within_limits)
    proved require kept_limits
  }
}

// Tests each game that a change has edited.
fn all_edits(
  before: State,
  after: State,
  tx: saved_state.Tx,
  is_fair: fn(GameEdit) -> Bool,
) -> Bool {
  after.games.all_changes(before.games, (_, old_game, new_game) => {
    (some(played), some(edited)) = (old_game, new_game) else return true
    seat = played.players.find_where(player => player.id == tx.user_id) else return false
    is_fair(GameEdit { seat, now: tx.now, before: played, after: edited })
  })
}

pub fn State.add_lobby(edit self, id: Str, take lobby: Lobby) { @lobbies.insert(id, lobby) }
pub fn State.put_lobby(edit self, id: Str, take lobby: Lobby) { @lobbies.put(id, lobby) }
pub fn State.remove_lobby(edit self, id: Str) { @lobbies.remove(id) }
pub fn State.put_game(edit self, id: Str, take game: Game) { @games.put(id, game) }

// For a change that may have ended the game. If its match goes on, the seed decides the next tree.
pub fn State.put_game_and_next(
  edit self,
  edit tx: saved_state.Tx,
  id: Str,
  take game: Game,
  seed: u64,
) {
  // These claims are what the proofs of `State.rules` need to know of this function.
  spec was = old @games
  proved require @games.row(id) is some(played)
    and played.round == game.round
    and played.round?.next_id is none
    and played.players.size == game.players.size
  claim @games.sum_change(was, change_rules.counts_as) == 0
  claim @games.row(id) is some(saved)
    and saved.round?.earlier == game.round?.earlier
    and (saved.round?.next_id is not none) == change_rules.must_go_on(saved)
  claim if @games.row(id) is some(saved) and saved.round?.next_id is some(linked_id) {
    was.row(linked_id) is none
      and @games.row(linked_id) is some(linked)
      and linked.previous_id() == id
      and linked.round?.next_id is none
      and change_rules.follows(tx.now, saved, linked)
  }

  claim every other: Text {
    other == id or @games.row(id)?.round?.next_id == other or @games.row(other) == was.row(other)
  }

  prove game.needs_next() == change_rules.must_go_on(game)
  if game.needs_next() {
    next_id = tx.new_id()
    game.link_to(next_id)
    prove change_rules.must_go_on(game)
    next = game.next_game(id, seed, tx.now)
    prove change_rules.is_fresh(tx.now, next)
    prove next.players[next.host].id == game.players[game.host].id
    prove change_rules.keeps_circle(game, next)
    prove change_rules.carries_results(game, next)
    prove change_rules.follows(tx.now, game, next)
    prove change_rules.counts_as(next) == 0
    @games.insert(next_id, next)
  }

  @games.put(id, game)
}

// For a game that starts from its lobby. A match has a game for each player, and all count now.
pub fn State.add_game(edit self, tx: saved_state.Tx, id: Str, take game: Game) {
  used = usage.today(@usages.get(tx.user_id), tx.now)
  @usages.put(tx.user_id, used.with_games(if game.is_in_match() { game.players.size } else { 1 }))
  @games.insert(id, game)
}

pub fn State.add_message(edit self, edit tx: saved_state.Tx, game_id: Str, take message: Message) {
  used = usage.today(@usages.get(tx.user_id), tx.now)
  @usages.put(tx.user_id, used.with_message())
  @messages.insert((game_id, tx.new_id()), Private(game_id, message))
}
