// What a player is shown of a match, which is how it stood in the game that they've opened.
import server/backend { User }
import ./account
import ./model/game { Game, Progress }
import ./state { State }

// `scores` are by game, and are none for those after the player left.
pub data MatchRow { name: Text, scores: List<Int?>, total: Int, has_left: Bool, is_winner: Bool }

pub data MatchView {
  progress: Progress,
  is_over: Bool,
  rows: List<MatchRow>,          // in the order of the draw
  previous_winners: List<Text>,  // the names of those who won the game before
  earlier_ids: List<Text>,
  later_ids: List<Text>,  // as far as the user was in them
}

// This is none for a single game.
pub fn shown(db: State, user: User, id: Str, game: Game) -> MatchView? {
  progress = try game.progress()
  previous_scores = game.earlier().last()?.scores else []
  MatchView {
    progress,
    is_over: game.ends_match(),
    rows: game.entrants().map(player_id => shown_row(db, game, player_id)),
    previous_winners: previous_scores
      .filter(score => score.has_won)
      .map(score => account.name_of(db, score.player_id)),
    earlier_ids: game.earlier().map(result => result.game_id),
    later_ids: db.later_game_ids(user, id),
  }
}

fn shown_row(db: State, game: Game, player_id: Str) -> MatchRow {
  seat = game.seat_of(player_id)
  MatchRow {
    name: account.name_of(db, player_id),
    scores: game.match_scores(player_id),
    total: game.total(player_id),
    has_left: seat is not some(taken) or game.players[taken].status is :left,
    is_winner: seat is some(taken) and game.is_match_winner(taken),
  }
}
