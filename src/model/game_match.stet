// A game as one of a match: who leads the next, and the totals so far. Each game carries the
// results of those before it, so it shows the match as it stood then, and nothing of what came
// later.
part of game

// A game's place in its match. It gets `next_id` as it ends, unless it's the last.
pub data Round { earlier: List<Result> = [], next_id: Text? = none }

// How a game ended. `scores` are by seat, so the first is its leader's.
pub data Result { game_id: Text, scores: List<Score> }

pub data Score { player_id: Text, points: Int, has_won: Bool }

// This is none for someone who wasn't in the game.
pub fn Result.points_of(self, player_id: Str) -> Int? {
  claim match result {
    some(points) => @scores.any(score => score.player_id == player_id and score.points == points)
    none => @scores.all(score => score.player_id != player_id)
  }

  @scores.first_where(score => score.player_id == player_id)?.points
}

pub fn Game.is_in_match(self) -> Bool { @round is not none }

// The match's games before this one. A single game has none.
pub fn Game.earlier(self) -> [Result] {
  if @round is some(round) { round.earlier } else { [] }
}

pub fn Game.previous_id(self) -> Text? { @earlier().last()?.game_id }

// ## Going on

fn Game.is_yet_to_lead(self, player: Player) -> Bool {
  player.status != :left
    and player.id != @players[0].id
    and @earlier().all(game => game.scores.first()?.player_id != player.id)
}

// The seat of whoever is to lead the next game as things stand, or none if this one is the last.
pub fn Game.next_leader(self) -> Size? {
  if not @is_in_match() or @players.count(player => player.status != :left) < 2 { return none }
  @players.find_where(player => @is_yet_to_lead(player))
}

// The two numbers in "Game 2 of 3".
pub data Progress { number: Int, count: Int }

// This is none for a single game.
pub fn Game.progress(self) -> Progress? {
  number = (try @round).earlier.size + 1
  if @next_leader() is none { return Progress { number, count: number } }
  Progress { number, count: number + @players.count(player => @is_yet_to_lead(player)) }
}

pub fn Game.needs_next(self) -> Bool { @phase() is :over and @next_leader() is not none }

// Whether this is a match's last game, and is over.
pub fn Game.ends_match(self) -> Bool {
  @is_in_match() and @phase() is :over and @next_leader() is none
}

pub fn Game.link_to(edit self, next_id: Str) {
  require @needs_next()

  @round = Round { earlier: @earlier(), next_id }
}

// The game that follows this one, whose id is `id`. The seed decides its tree.
pub fn Game.next_game(self, id: Str, seed: u64, now: Moment) -> Game {
  require @needs_next()
  claim result.previous_id() == id and result.round?.next_id is none

  // Nobody who has left is seated again, and nobody leads two games.
  claim every seated in result.players {
    @players.any(player => player.id == seated.id and player.status != :left)
  }

  claim every game in result.earlier() { game.scores.first()?.player_id != result.players[0].id }

  leader = @next_leader() else panic("a game is to come")
  circle = @players[leader..] + @players[..leader]
  ids = circle.filter(player => player.status != :left).map(player => player.id)
  host = ids.find(@players[@host].id) else panic("the host hasn't left")
  round = Round { earlier: @earlier() + [@result(id)] }
  var rng = random.new(seed)
  Game(ids, host, @pace, planting.plant(edit rng, ids.size), now, round: round)
}

fn Game.result(self, id: Str) -> Result {
  scores = List.filled_by(@players.size, seat => Score {
    player_id: @players[seat].id,
    points: @board.score(seat),
    has_won: @is_winner(seat),
  })

  Result { game_id: id, scores }
}

// ## The table

// Everyone who began the match, in the order of the draw.
pub fn Game.entrants(self) -> List<Text> {
  first = @earlier().first() else return @players.map(player => player.id)
  first.scores.map(score => score.player_id)
}

// Colors go by the order of the draw, so a player has the same one in each game of a match.
pub fn Game.color_of(self, player_id: Str) -> Color {
  @entrants().find(player_id) else panic("nobody joins a match once it has started")
}

// A player's score in each game up to this one, which counts as it stands. It's none for the games
// after they left.
pub fn Game.match_scores(self, player_id: Str) -> List<Int?> {
  var scores = @earlier().map(game => game.points_of(player_id))
  scores.push(@seat_of(player_id).map(seat => @board.score(seat)))
  scores
}

pub fn Game.total(self, player_id: Str) -> Int {
  spec so_far = @earlier().sum(game => game.points_of(player_id) else 0)
  claim result == so_far + if @seat_of(player_id) is some(seat) { @board.score(seat) } else { 0 }

  @match_scores(player_id).sum(score => score else 0)
}

// Once a match's last game is over, everyone who stayed and has the highest total wins it.
pub fn Game.is_match_winner(self, seat: Size) -> Bool {
  claim result
    == (@round is not none
      and every player in @players { player.status != :playing }
      and not @needs_next()
      and @players[seat].status != :left
      and every rival in @players {
        if rival.status != :left { @total(@players[seat].id) >= @total(rival.id) }
      })

  // Nobody wins a match while a rival who stayed is still owed their game to lead.
  claim if result {
    every other, rival in @players { other == seat or not @is_yet_to_lead(rival) }
  }

  @ends_match()
    and @players[seat].status != :left
    and @players.all(
      rival => rival.status is :left or @total(rival.id) <= @total(@players[seat].id)
    )
}
