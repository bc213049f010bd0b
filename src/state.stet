// What the server saves. Rows are held in memory, and each change is
// synced to a log on disk before the reply is sent.
part access
part state_rules

import calls
import server/backend { User }
import server/members
import server/private_rows { Private }
import server/saved_state
import server/store
import /share/seats { max_players }
import ./change_rules { GameEdit }
import ./invitation_codes
import ./model/game { Game }
import ./model/lobby { Lobby }
import ./model/usage { Usage }
import ./roles { Role }

// A form shows the message that follows each `where`.
pub type UserName = Text
  where not it.is_blank() and it.char_count() <= 100, "Enter a name of up to 100 characters."

pub type MessageText = Text
  where not it.is_blank() and it.char_count() <= 300, "Write a message of up to 300 characters."

pub data Message { author_id: Text, text: MessageText, sent_at: Moment }

pub data LobbyIndexes {
  player: store.Index<Text>,
  code: store.Index<Text>,
  rematch_of: store.Index<Text>,
}

pub LobbyIndexes is store.Indexes<Text, Lobby> {
  fn add_keys(edit self, _id: Text, lobby: Lobby) {
    claim every id: Text {
      @player.has(id) == (old @player.has(id) or lobby.host_id == id or lobby.guest_ids.has(id))
    }

    claim every code: Text {
      @code.has(code) == (old @code.has(code) or lobby.code == code)
    }

    claim every id: Text {
      @rematch_of.has(id) == (old @rematch_of.has(id) or lobby.rematch_of == id)
    }

    @code.add_unique(lobby.code)
    if lobby.rematch_of is some(game_id) { @rematch_of.add_unique(game_id) }
    for player_id in lobby.player_ids() { @player.add(player_id) }
  }
}

// Both are by player. A game is in someone's past once it's over, or once they've left it, and
// those go by when they were last played.
pub data GameIndexes { current: store.Index<Text>, past: store.Index<(Text, Moment)> }

pub GameIndexes is store.Indexes<Text, Game> {
  fn add_keys(edit self, _id: Text, game: Game) {
    claim every id: Text {
      (@current.has(id) or @past.has((id, game.waiting_since)))
        == (old @current.has(id)
          or old @past.has((id, game.waiting_since))
          or game.players.any(player => player.id == id))
    }

    claim every key: (Text, Moment) {
      if @past.has(key) {
        old @past.has(key) or game.players.any(player => player.id == key.0)
      }
    }

    // The proof of `past_games` couldn't follow a loop here. If `max_players` goes up, the first
    // claim above fails until each new seat has a line.
    is_over = game.phase() is :over
    @add_seat(game, 0, is_over)
    @add_seat(game, 1, is_over)
    @add_seat(game, 2, is_over)
    @add_seat(game, 3, is_over)
  }
}

fn GameIndexes.add_seat(edit self, game: Game, seat: Size, is_over: Bool) {
  player = game.players.get(seat) else return
  if is_over or player.status is :left {
    @past.add((player.id, game.waiting_since))
  } else {
    @current.add(player.id)
  }
}

// Other modules can only reach the tables that aren't `pub` through access.stet.
pub type State {
  // By user id. Show these to others, and not email addresses.
  pub names: store.Table<Text, UserName> = store.Table(),

  // Both are by the game's id, which it keeps when it starts and moves from one to the other.
  lobbies: store.Table<Text, Lobby, store.InMemory, LobbyIndexes> = store.Table(),
  games: store.Table<Text, Game, store.InMemory, GameIndexes> = store.Table(),

  // By the game's id and then the message's. Each row's owner is its game.
  messages: store.Table<(Text, Text), Private<Message>> = store.Table(),

  usages: store.Table<Text, Usage> = store.Table(),  // by user id
}

pub State is store.Tables

pub const database = saved_state.Database<State>.new()

// Users sign in with an email address that they've shown is theirs. Their session is in a cookie.
pub const store_options: saved_state.Options = saved_state.Options {
  members: members.Options {
    token_transport: :cookie,
    names: :confirmed_emails,
    // So that an admin who leaves can be removed by another. Any admin can then demote or disable
    // the rest.
    top_role: Role.admin.rank(),
  },
}

pub fn State.add_lobby(edit self, id: Str, take lobby: Lobby) { @lobbies.insert(id, lobby) }
pub fn State.put_lobby(edit self, id: Str, take lobby: Lobby) { @lobbies.put(id, lobby) }
pub fn State.remove_lobby(edit self, id: Str) { @lobbies.remove(id) }
pub fn State.put_game(edit self, id: Str, take game: Game) { @games.put(id, game) }

// For a change that may have ended the game. If its match goes on, the seed decides the next tree.
pub fn State.put_game_and_next(
  edit self,
  edit tx: saved_state.Tx,
  id: Str,
  take game: Game,
  seed: u64,
) {
  // These claims are what the proofs of `State.rules` need to know of this function.
  spec was = old @games
  proved require @games.row(id) is some(played)
    and played.round == game.round
    and played.round?.next_id is none
    and played.players.size == game.players.size
  claim @games.sum_change(was, change_rules.counts_as) == 0
  claim @games.row(id) is some(saved)
    and saved.round?.earlier == game.round?.earlier
    and (saved.round?.next_id is not none) == change_rules.must_go_on(saved)
  claim if @games.row(id) is some(saved) and saved.round?.next_id is some(linked_id) {
    was.row(linked_id) is none
      and @games.row(linked_id) is some(linked)
      and linked.previous_id() == id
      and linked.round?.next_id is none
      and change_rules.follows(tx.now, saved, linked)
  }

  claim every other: Text {
    other == id or @games.row(id)?.round?.next_id == other or @games.row(other) == was.row(other)
  }

  prove game.needs_next() == change_rules.must_go_on(game)
  if game.needs_next() {
    next_id = tx.new_id()
    game.link_to(next_id)
    prove change_rules.must_go_on(game)
    next = game.next_game(id, seed, tx.now)
    prove change_rules.is_fresh(tx.now, next)
    prove next.players[next.host].id == game.players[game.host].id
    prove change_rules.keeps_circle(game, next)
    prove change_rules.carries_results(game, next)
    prove change_rules.follows(tx.now, game, next)
    prove change_rules.counts_as(next) == 0
    @games.insert(next_id, next)
  }

  @games.put(id, game)
}

// For a game that starts from its lobby. A match has a game for each player, and all count now.
pub fn State.add_game(edit self, tx: saved_state.Tx, id: Str, take game: Game) {
  used = usage.today(@usages.get(tx.user_id), tx.now)
  @usages.put(tx.user_id, used.with_games(if game.is_in_match() { game.players.size } else { 1 }))
  @games.insert(id, game)
}

pub fn State.add_message(edit self, edit tx: saved_state.Tx, game_id: Str, take message: Message) {
  used = usage.today(@usages.get(tx.user_id), tx.now)
  @usages.put(tx.user_id, used.with_message())
  @messages.insert((game_id, tx.new_id()), Private(game_id, message))
}
