// Who may see and do what. Queries and mutations get their rows from these functions.
part of state

// The games that this user is waiting to start, by id, newest first.
pub fn State.own_lobbies(self, user: User) -> List<(Text, Lobby)> {
  @lobbies.all_with_key(it => it.player, user.id).reversed().map(row => (row.key(), row.value()))
}
