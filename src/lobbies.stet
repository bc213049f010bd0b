// Gathering the players for a game.
import calls
import server/backend { Tx, User }
import /share/pace { Pace }
import ./account
import ./model/lobby { Lobby }
import ./state { State }

const max_hosted = 10

pub data ListedLobby { key id: Text, players: List<Text>, pace: Pace }

export query mine(user: User, db: State) -> List<ListedLobby> {
  db.own_lobbies(user).map(((id, lobby)) => ListedLobby {
    id,
    players: lobby.player_ids().map(player_id => account.name_of(db, player_id)),
    pace: lobby.pace,
  })
}

// Returns the new game's id.
export mutation host(user: User, edit db: State, edit tx: Tx, pace: Pace) -> Text {
  if db.own_lobbies(user).count(((_, lobby)) => lobby.host_id == user.id) >= max_hosted {
    fail calls.invalid("You have {max_hosted} games waiting already. Start one, or call one off.")
  }

  id = tx.new_id()
  db.put_lobby(id, Lobby { host_id: user.id, pace })
  id
}
