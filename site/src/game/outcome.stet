// Whose result a game's screen shows, and who won. The banner and the podium both ask here.
import /src/games { GameView, PlayerView }

// `when_won` and `when_shared` end a headline, as in "Ann wins!" or "Ann and Bo share the win".
pub table Prize | noun: Str | when_won: Str | when_shared: Str | ranking: Str {
  the_game      | "game"    | "!"           | "the win"        | "Final scores"
  the_match     | "match"   | " the match!" | "the match"      | "Final totals"
}

// Once a match is over, its last game shows the match's result. Any other game shows its own.
pub fn prize_on_show(game: GameView) -> Prize {
  if game.in_match is some(shown) and shown.is_over { :the_match } else { :the_game }
}

pub fn Prize.is_won_by(self, player: PlayerView) -> Bool {
  match self {
    :the_game => player.is_winner
    :the_match => player.is_match_winner
  }
}

// In the game's order.
pub fn Prize.winners(self, game: GameView) -> List<PlayerView> {
  game.players.filter(player => @is_won_by(player))
}

// The points that decide who wins it.
pub fn Prize.points(self, player: PlayerView) -> Int {
  if self is :the_match and player.total is some(total) { total } else { player.score }
}

// Of the games that are over, a single one has a rematch, and so has the last of a match.
pub fn has_rematch(game: GameView) -> Bool {
  game.in_match is none or prize_on_show(game) is :the_match
}

pub fn is_practice(game: GameView) -> Bool { game.players.size == 1 }
