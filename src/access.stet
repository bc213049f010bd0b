// Who may see and do what. Queries and mutations get their rows from these functions.
part of state

// For claims, which can't give anything away.
pub spec fn State.saved_game(self, id: Str) -> Game? { @games.row(id) }

pub spec fn State.has_message(self, game_id: Str, message_id: Str, message: Message) -> Bool {
  @messages.row((game_id, message_id)) == Private(game_id, message)
}

pub spec fn State.may_hear(self, user: User, id: Str) -> Bool {
  @games.row(id) is some(game) and game.players.any(player => player.id == user.id)
}

// Whether the other game is this one, one of those whose results it carries, or one that follows.
pub spec fn State.shares_match(self, id: Str, other_id: Text) -> Bool {
  game = @games.row(id) else return false
  other_id == id
    or game.earlier().any(played => played.game_id == other_id)
    or @leads_to(id, other_id, max_later_games)
}

// A match has a game for each of its players, so this many at most can follow any one of them.
const max_later_games = max_players - 1

// A game lists all those before it, but only names the next. So this follows up to `links` of those
// names in search of the other game.
spec fn State.leads_to(self, id: Str, other_id: Text, links: Size) -> Bool {
  if links == 0 { return false }
  next_id = @games.row(id)?.round?.next_id else return false
  next_id == other_id or @leads_to(next_id, other_id, links - 1)
}

// Whether the user isn't in a game with this id, whether it has started or not.
pub spec fn State.is_stranger(self, user: User, id: Str) -> Bool {
  (if @lobbies.row(id) is some(lobby) {
    lobby.host_id != user.id and not lobby.guest_ids.has(user.id)
  }) and (if @games.row(id) is some(game) { game.players.all(player => player.id != user.id) })
}

// The games that this user is waiting to start, by id, newest first.
pub fn State.own_lobbies(self, user: User) -> List<(Text, Lobby)> {
  claim every (_, lobby) in result { lobby.host_id == user.id or lobby.guest_ids.has(user.id) }

  @lobbies.all_with_key(it => it.player, user.id).reversed().map(row => (row.key(), row.value()))
}

// A stranger is told the same as if there were no such game.
fn no_such_game() -> calls.CallError {
  calls.not_found("That game has been called off, or you aren't one of its players.")
}

pub fn State.own_lobby(self, user: User, id: Str) -> Lobby? {
  claim if result is some(lobby) { lobby.host_id == user.id or lobby.guest_ids.has(user.id) }

  lobby = try @lobbies.get(id)
  if lobby.has_player(user.id) { lobby } else { none }
}

// For what can only be done before a game starts.
pub fn State.unstarted_game(self, user: User, id: Str) -> Lobby {
  if @own_lobby(user, id) is some(lobby) { return lobby }
  _ = @own_game(user, id)
  fail calls.invalid("The game has already started.")
}

pub fn State.hosted_lobby(self, user: User, id: Str) -> Lobby {
  lobby = @unstarted_game(user, id)
  if lobby.host_id != user.id { fail calls.forbidden("Only the host can do that.") }
  lobby
}

// Knowing its code is enough to see a lobby. Returns the game's id too.
pub fn State.lobby_with_code(self, entered: Str) -> (Text, Lobby) {
  claim if succeeds { result.1.code == invitation_codes.from_entry(entered) }

  @lobbies.find(it => it.code, invitation_codes.from_entry(entered))
    else fail calls.not_found("No game is waiting under that code. It may have started already.")
}

// Returns a game that has started, and the user's seat in it.
pub fn State.own_game(self, user: User, id: Str) -> (Game, Size) {
  claim if succeeds { result.0.players.get(result.1)?.id == user.id }

  if @own_lobby(user, id) is not none { fail calls.invalid("The game hasn't started yet.") }
  game = @games.get(id) else fail no_such_game()
  seat = game.seat_of(user.id) else fail no_such_game()
  (game, seat)
}

// The games of its match that follow this one, for as long as the user was in them. There's a line
// for each, since privacy.stet compares two calls, and its proof can't follow a loop.
pub fn State.later_game_ids(self, user: User, id: Str) -> List<Text> {
  claim every later in result {
    @games.row(later) is some(game) and game.players.any(player => player.id == user.id)
  }

  second = @next_game_id(user, id) else return []
  third = @next_game_id(user, second) else return [second]
  fourth = @next_game_id(user, third) else return [second, third]
  [second, third, fourth]
}

// If `max_players` changes, this fails until `later_game_ids` has a line for each later game.
expect max_later_games == 3

fn State.next_game_id(self, user: User, id: Str) -> Text? {
  next_id = try @game_with(user, id)?.round?.next_id
  if @game_with(user, next_id) is none { none } else { next_id }
}

// Like `own_game`, but a stranger gets none.
pub fn State.game_with(self, user: User, id: Str) -> Game? {
  claim if result is some(game) { game.players.any(player => player.id == user.id) }

  game = try @games.get(id)
  if game.seat_of(user.id) is none { none } else { game }
}

// The games that this user is playing, by id, newest first.
pub fn State.current_games(self, user: User) -> List<(Text, Game)> {
  claim every (_, game) in result { game.players.any(player => player.id == user.id) }

  @games.all_with_key(it => it.current, user.id).reversed().map(row => (row.key(), row.value()))
}

// The games that this user has finished or left, from the one that was played last.
pub fn State.past_games(self, user: User, count: Size) -> List<(Text, Game)> {
  claim every (_, game) in result { game.players.any(player => player.id == user.id) }

  latest_first = @games.all_by(it => it.past).under(user.id).reversed()
  latest_first.limit(count).map(row => (row.key(), row.value()))
}

// The lobby that's gathering for a rematch of one of the user's games, and its id.
pub fn State.rematch_of(self, user: User, id: Str) -> (Text, Lobby)? {
  claim if succeeds {
    @saved_game(id) is some(game) and game.players.any(player => player.id == user.id)
  }

  claim if succeeds and result is some((_, lobby)) { lobby.rematch_of == id }

  _ = @own_game(user, id)
  @lobbies.find(it => it.rematch_of, id)
}

// A message, and the game whose page it was sent from. A match's first game is number 1.
pub data Said { id: Text, message: Message, game_id: Text, game_number: Int }

// Whether it was really said, in a game that the user was in and that shares a match with this one.
spec fn State.may_show(self, user: User, id: Str, said: Said) -> Bool {
  @has_message(said.game_id, said.id, said.message)
    and @may_hear(user, said.game_id)
    and @shares_match(id, said.game_id)
}

// Up to `count` of the latest messages in a game and the rest of its match, oldest first. Someone
// who has left the match only gets those of the games that they were in.
pub fn State.conversation(self, user: User, id: Str, count: Size) -> List<Said> {
  claim if succeeds {
    every said in result { @may_show(user, id, said) }
  }

  claim if succeeds {
    result.size <= count and every at in 1..result.size { result[at - 1].id <= result[at].id }
  }

  (game, _) = @own_game(user, id)
  game_ids = game.earlier().map(played => played.game_id) + [Text(id)] + @later_game_ids(user, id)
  prove every game_id in game_ids { @shares_match(id, game_id) }
  var all = List<Said>()
  for place, game_id in game_ids {
    invariant every said in all { @may_show(user, id, said) }

    all += @latest_messages(user, game_id, count).map(((message_id, message)) => {
      Said { id: message_id, message, game_id, game_number: place + 1 }
    })
  }

  // Ids sort in the order of sending, which times wouldn't if the clock was put back.
  all.sort_by(said => said.id[..])
  all[max(0, all.size - count)..]
}

// Up to `count` of a game's latest messages, by id, oldest first.
fn State.latest_messages(self, user: User, id: Str, count: Size) -> List<(Text, Message)> {
  claim if succeeds {
    @games.row(id) is some(game) and game.players.any(player => player.id == user.id)
  }

  claim if succeeds {
    every (message_id, message) in result {
      @messages.row((id, message_id)) == Private(id, message)
    }
  }

  _ = @own_game(user, id)
  reader = private_rows.read_as(id)
  newest_first = @messages.all().under(id).reversed().limit(count).map(row => {
    message = copy (row.value().read(reader) else panic("a message's owner is its game"))
    prove row.value() == Private(id, message)
    prove row.key().0 == id and @messages.row(row.key()) == row.value()
    (row.key().1, message)
  })

  prove every (message_id, message) in newest_first {
    @messages.row((id, message_id)) == Private(id, message)
  }

  newest_first.reversed()
}
