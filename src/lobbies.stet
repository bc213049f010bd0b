// Gathering the players for a game.
import calls
import server/backend { After, Tx, User }
import /share/contest { Contest }
import /share/pace { Pace }
import ./account
import ./invitation_codes { NewCode }
import ./model/lobby { Lobby }
import ./model/planting
import ./state { State }

const max_hosted = 10

pub data Guest { key id: Text, name: Text }

pub data LobbyView {
  id: Text,
  code: Text,
  pace: Pace,
  contest: Contest,
  host_name: Text,
  guests: List<Guest>,
  is_host: Bool,
}

pub fn shown(db: State, user: User, id: Str, lobby: Lobby) -> LobbyView {
  LobbyView {
    id,
    code: lobby.code,
    pace: lobby.pace,
    contest: lobby.contest,
    host_name: account.name_of(db, lobby.host_id),
    guests: lobby.guest_ids.map(guest_id => Guest {
      id: guest_id,
      name: account.name_of(db, guest_id),
    }),
    is_host: lobby.host_id == user.id,
  }
}

// ## What the host does

// Returns the new game's id.
export mutation host(_: User, pace: Pace, contest: Contest = :single_game) -> After<Opening, Text> {
  After(Opening { pace, contest, code: invitation_codes.random_code() })
}

data Opening { pace: Pace, contest: Contest, code: NewCode }

Opening is backend.Change {
  fn save(self, user: User, edit db: State, edit tx: Tx) -> Text {
    lobby = Lobby { host_id: user.id, pace: @pace, contest: @contest, code: @code }
    open_lobby(user, edit db, edit tx, lobby)
  }
}

fn open_lobby(user: User, edit db: State, edit tx: Tx, take lobby: Lobby) -> Text {
  if db.own_lobbies(user).count(((_, waiting)) => waiting.host_id == user.id) >= max_hosted {
    fail calls.invalid("You have {max_hosted} games waiting already. Start one, or call one off.")
  }

  id = tx.new_id()
  db.add_lobby(id, lobby)
  id
}

// This closes both ways in, or the guest could come straight back.
export mutation remove_guest(_: User, id: Text, guest_id: Text) -> After<Removal, ()> {
  After(Removal { id, guest_id, new_code: invitation_codes.random_code() })
}

pub data Removal { id: Text, guest_id: Text, new_code: NewCode }

pub Removal is backend.Change {
  fn save(self, user: User, edit db: State, edit _tx: Tx) {
    lobby = db.hosted_lobby(user, @id)
    if not lobby.guest_ids.has(@guest_id) { fail calls.invalid("They have already left.") }
    guest_ids = lobby.guest_ids.filter(id => id != @guest_id)
    db.put_lobby(@id, Lobby { ..lobby, guest_ids, code: @new_code, rematch_of: none })
  }
}

export mutation call_off(user: User, edit db: State, id: Text) {
  _ = db.hosted_lobby(user, id)
  db.remove_lobby(id)
}

// `guest_ids` are the guests that the host saw.
export mutation start(_: User, id: Text, guest_ids: List<Text>) -> After<Start, ()> {
  After(Start { id, guest_ids, seed: planting.new_seed() })
}

pub data Start { id: Text, guest_ids: List<Text>, seed: u64 }

pub Start is backend.Change {
  fn save(self, user: User, edit db: State, edit tx: Tx) {
    // Nobody is seated that the host didn't see, and nobody that they saw is missing.
    claim if succeeds {
      db.saved_game(@id) is some(saved)
        and saved.players.all(player => player.id == user.id or @guest_ids.has(player.id))
        and @guest_ids.all(id => saved.players.any(player => player.id == id))
    }

    lobby = db.hosted_lobby(user, @id)
    if lobby.guest_ids != @guest_ids {
      fail calls.invalid("Someone has joined or left, so the game hasn't started. Look again.")
    }

    if lobby.contest is :full_match and lobby.guest_ids.is_empty() {
      fail calls.invalid("A match needs at least two players.")
    }

    db.remove_lobby(@id)
    db.add_game(tx, @id, lobby.start(@seed, tx.now))
  }
}

// ## What a guest does

pub data Invitation {
  id: Text,
  players: List<Text>,
  pace: Pace,
  contest: Contest,
  is_full: Bool,
  has_joined: Bool,
}

export query invitation(user: User, db: State, code: Text) -> Invitation {
  (id, lobby) = db.lobby_with_code(code)
  Invitation {
    id,
    players: lobby.player_ids().map(player_id => account.name_of(db, player_id)),
    pace: lobby.pace,
    contest: lobby.contest,
    is_full: lobby.is_full(),
    has_joined: lobby.has_player(user.id),
  }
}

// Returns the game's id. Joining a second time changes nothing.
export mutation join(user: User, edit db: State, code: Text) -> Text {
  (id, lobby) = db.lobby_with_code(code)
  take_seat(user, edit db, id, lobby)
  id
}

fn take_seat(user: User, edit db: State, id: Str, take lobby: Lobby) {
  if lobby.has_player(user.id) { return }
  if lobby.is_full() { fail calls.invalid("That game is full.") }
  lobby.guest_ids.push(user.id)
  db.put_lobby(id, lobby)
}

export mutation leave(user: User, edit db: State, id: Text) {
  lobby = db.unstarted_game(user, id)
  if lobby.host_id == user.id {
    fail calls.invalid("You're the host, so call the game off instead.")
  }

  db.put_lobby(id, Lobby { ..lobby, guest_ids: lobby.guest_ids.filter(other => other != user.id) })
}

// ## Rematches

// The first player to ask hosts the rematch, and the rest join it. Returns its id.
export mutation rematch(_: User, id: Text) -> After<Rematch, Text> {
  After(Rematch { id, code: invitation_codes.random_code() })
}

pub data Rematch { id: Text, code: NewCode }

pub Rematch is backend.Change {
  fn save(self, user: User, edit db: State, edit tx: Tx) -> Text {
    (game, _) = db.own_game(user, @id)
    if game.phase() != :over { fail calls.invalid("Finish this game first.") }
    if game.round?.next_id is not none {
      fail calls.invalid("Only the last game of a match has a rematch.")
    }

    if db.rematch_of(user, @id) is some((rematch_id, gathering)) {
      take_seat(user, edit db, rematch_id, gathering)
      return rematch_id
    }

    contest: Contest = if game.is_in_match() { :full_match } else { :single_game }
    lobby = Lobby { host_id: user.id, pace: game.pace, contest, code: @code, rematch_of: @id }
    open_lobby(user, edit db, edit tx, lobby)
  }
}
