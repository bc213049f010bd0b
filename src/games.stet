// What a player is shown of a game.
import json { Json }
import server/backend { Now, User }
import /share/color { Color }
import /share/leaves { Leaf }
import /share/tree { Rake, Tree }
import /share/words
import ./account
import ./lobbies { LobbyView }
import ./match_view { MatchView }
import ./model/board { Dispute }
import ./model/game { Game, Phase, Status }
import ./state { State }

pub data PlayerView {
  key seat: Size,
  color: Color,
  name: Text,
  stomach: List<Leaf>,
  word_points: Int,
  penalty: Int,
  score: Int,
  total: Int?,  // in a match
  status: Status,
  is_awaited: Bool,
  is_winner: Bool,
  is_match_winner: Bool,
}

// A color is still sent under its earlier name, so that the replies don't change.
pub PlayerView is Json { color as "first_seat" }

pub data PlayView {
  key number: Size,
  seat: Size,
  color: Color,
  rake: Rake,
  word: Text,
  points: Int,
  dispute: Dispute?,
  is_timed_out: Bool,
  may_challenge: Bool,
}

pub PlayView is Json { color as "first_seat" }

pub data GameView {
  id: Text,
  my_seat: Size,
  host: Size,
  phase: Phase,
  deadline: Moment,
  may_hurry: Bool,  // once the deadline has passed
  tree: Tree,
  players: List<PlayerView>,
  plays: List<PlayView>,
  rematch_host: Text?,  // the name of whoever is gathering one
  in_match: MatchView?,
}

pub type Stage = gathering(LobbyView) | started(GameView)

export query get(user: User, db: State, id: Text) -> Stage {
  if db.own_lobby(user, id) is some(lobby) { return :gathering(lobbies.shown(db, user, id, lobby)) }
  (game, my_seat) = db.own_game(user, id)
  :started(GameView {
    id,
    my_seat,
    host: game.host,
    phase: game.phase(),
    deadline: game.deadline(),
    may_hurry: game.hurry_refusal(my_seat) is none,
    tree: game.board.tree,
    players: List.filled_by(game.players.size, seat => shown_player(db, game, seat)),
    plays: List.filled_by(game.board.plays.size, number => shown_play(game, my_seat, number)),
    rematch_host: db.rematch_of(user, id).map(((_, lobby)) => account.name_of(db, lobby.host_id)),
    in_match: match_view.shown(db, user, id, game),
  })
}

// A deadline is by this clock, which may not agree with a player's device.
export query server_time(_: User, now: Now) -> Moment { now }

fn shown_player(db: State, game: Game, seat: Size) -> PlayerView {
  PlayerView {
    seat,
    color: game.color_of(game.players[seat].id),
    name: account.name_of(db, game.players[seat].id),
    stomach: game.board.stomachs[seat],
    word_points: game.board.word_points(seat),
    penalty: game.board.penalty(seat),
    score: game.board.score(seat),
    total: if game.is_in_match() { game.total(game.players[seat].id) } else { none },
    status: game.players[seat].status,
    is_awaited: game.is_awaited(seat),
    is_winner: game.is_winner(seat),
    is_match_winner: game.is_match_winner(seat),
  }
}

fn shown_play(game: Game, my_seat: Size, number: Size) -> PlayView {
  play = game.board.plays[number]
  PlayView {
    number,
    seat: play.seat,
    color: game.color_of(game.players[play.seat].id),
    rake: play.rake,
    word: leaves.to_text(play.word),
    points: play.points(),
    dispute: play.dispute,
    is_timed_out: play.is_timed_out,
    may_challenge: game.challenge_refusal(my_seat, number) is none,
  }
}
