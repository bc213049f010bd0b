// The list of someone's games.
import json { Json }
import server/backend { User }
import /share/color { Color }
import ./account
import ./model/game { Game, Progress }
import ./model/lobby { Lobby }
import ./state { State }

pub type Standing =
  | your_move
  | their_move
  | gathering
  | won
  | finished
  | won_match
  | match_over
  | left

// `players`, `colors` and `scores` are by seat. A game that's gathering has no scores, and no
// `last_active`.
pub data ListedGame {
  key id: Text,
  players: List<Text>,
  colors: List<Color>,
  standing: Standing,
  scores: List<Int> = [],
  last_active: Moment? = none,
  progress: Progress? = none,      // in a match
  match_winners: List<Text> = [],  // if this game ended one
}

pub ListedGame is Json { colors as "first_seats" }

const past_count = 5

export query my_games(user: User, db: State) -> List<ListedGame> {
  current = db.current_games(user).map(((id, game)) => listed_game(db, user, id, game))
  gathering = db.own_lobbies(user).map(((id, lobby)) => listed_lobby(db, id, lobby))
  past = db.past_games(user, past_count).map(((id, game)) => listed_game(db, user, id, game))
  current.sorted_by(game => game.standing != :your_move) + gathering + past
}

fn listed_lobby(db: State, id: Str, lobby: Lobby) -> ListedGame {
  players = lobby.player_ids().map(player_id => account.name_of(db, player_id))
  colors: List<Color> = List.filled_by(players.size, seat => seat)
  ListedGame { id, players, colors, standing: :gathering }
}

fn listed_game(db: State, user: User, id: Str, game: Game) -> ListedGame {
  seat = game.seat_of(user.id) else panic("it was found by its player")
  names = game.players.map(player => account.name_of(db, player.id))
  match_winners = game.seats_where(it => game.is_match_winner(it)).map(it => names[it])
  ListedGame {
    id,
    players: names,
    colors: game.players.map(player => game.color_of(player.id)),
    standing: standing_in(game, seat),
    scores: game.scores(),
    last_active: game.waiting_since,
    progress: game.progress(),
    match_winners,
  }
}

fn standing_in(game: Game, seat: Size) -> Standing {
  // A match never ends by telling someone who lost it that they won.
  claim if result is :won and game.round is not none {
    game.needs_next() or game.is_match_winner(seat)
  }

  claim (result is :won_match) == game.is_match_winner(seat)

  if game.players[seat].status is :left { return :left }
  if game.phase() != :over {
    return if game.is_awaited(seat) { :your_move } else { :their_move }
  }

  if game.ends_match() {
    return if game.is_match_winner(seat) { :won_match } else { :match_over }
  }

  if game.counts_as_win(seat) { :won } else { :finished }
}
