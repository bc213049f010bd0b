// How someone and their friends have done, in the games that they've finished together.
import fields
import server/backend { User }
import /share/history { games_in_records }
import /share/leaves
import ./account
import ./model/game { Game }
import ./state { State }

// Practice isn't counted in `games` or `wins`.
pub data Record {
  id: Text,
  name: Text,
  games: Int = 0,
  wins: Int = 0,
  matches_won: Int = 0,
  best_score: Int? = none,
  longest_word: Text = "",
}

pub Record is fields.Fields

// `players` and `have_left` are by seat.
pub data FinishedGame {
  id: Text,
  ended: Moment,
  players: List<Text>,
  have_left: List<Bool>,
  winners: List<Text>,
  my_score: Int,
}

pub FinishedGame is fields.Fields

pub data Records { players: List<Record>, games: List<FinishedGame> }

export query get(user: User, db: State) -> Records {
  finished = db.past_games(user, games_in_records).filter(((_, game)) => game.is_finished())
  var records = Map<Text, Record>()
  for (_, game) in finished {
    for seat, player in game.players {
      blank = Record { id: player.id, name: account.name_of(db, player.id) }
      records.get_or_insert(player.id, blank).add(game, seat)
    }
  }

  Records {
    players: records.values(),
    games: finished.map(((id, game)) => summary(db, user, id, game)),
  }
}

fn Record.add(edit self, game: Game, seat: Size) {
  if not game.is_practice() { @games += 1 }
  if game.counts_as_win(seat) { @wins += 1 }
  if game.is_match_winner(seat) { @matches_won += 1 }
  score = game.board.score(seat)
  if game.players[seat].status != :left { @best_score = max(score, @best_score else score) }
  for play in game.board.plays {
    if play.seat == seat and play.held().size > @longest_word.size {
      @longest_word = leaves.to_text(play.held())
    }
  }
}

fn summary(db: State, user: User, id: Str, game: Game) -> FinishedGame {
  names = game.players.map(player => account.name_of(db, player.id))
  winners = game.seats_where(it => game.counts_as_win(it)).map(it => names[it])
  FinishedGame {
    id,
    ended: game.waiting_since,
    players: names,
    have_left: game.players.map(player => player.status is :left),
    winners,
    my_score: game.board.score(game.seat_of(user.id) else panic("it was found by its player")),
  }
}
