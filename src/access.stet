// Who may see and do what. Queries and mutations get their rows from these functions.
part of state

// The games that this user is waiting to start, by id, newest first.
pub fn State.own_lobbies(self, user: User) -> List<(Text, Lobby)> {
  @lobbies.all_with_key(it => it.player, user.id).reversed().map(row => (row.key(), row.value()))
}

// A stranger is told the same as if there were no such game.
pub fn no_such_game() -> calls.CallError {
  calls.not_found("That game has been called off, or you aren't one of its players.")
}

pub fn State.own_lobby(self, user: User, id: Str) -> Lobby? {
  claim if result is some(lobby) { lobby.host_id == user.id or lobby.guest_ids.has(user.id) }

  lobby = try @lobbies.get(id)
  if lobby.has_player(user.id) { lobby } else { none }
}

pub fn State.hosted_lobby(self, user: User, id: Str) -> Lobby {
  lobby = @own_lobby(user, id) else fail no_such_game()
  if lobby.host_id != user.id { fail calls.forbidden("Only the host can do that.") }
  lobby
}

// Knowing its code is enough to see a lobby. Returns the game's id too.
pub fn State.lobby_with_code(self, typed_code: Str) -> (Text, Lobby) {
  @lobbies.find(it => it.code, invitation_codes.tidy(typed_code))
    else fail calls.not_found("No game is waiting under that code. It may have started already.")
}
