// What the game is waiting for.
import /src/games { GameView, PlayView }
import /src/match_view { MatchView }
import ../names { Winners, WonBy, winners_text }
import ./clock { WaitingClock }
import ./ending { RematchButton }
import ./outcome { Prize, has_rematch, is_practice, prize_on_show }

pub view Banner(game: GameView) {
  <title>"{headline(game).text()} · Three Claws Full"</title>
  <header class="banner" class.in-turn={game.phase is :raking(_)}>
    <hgroup role="status">
      <h1>
        match headline(game) {
          :plain(text) => "{text}"
          :shared(names, prize) => { <Winners names={names}/> " share {prize.when_shared}" }
        }
      </h1>
      <p>{advice(game)}</p>
    </hgroup>
    if game.phase is :over {
      if has_rematch(game) { <RematchButton game={game}/> }
    } else if game.players.count(player => player.status != :left) > 1 {
      <WaitingClock game={game}/>
    }
    if game.in_match is some(shown) {
      <p class="progress" role="status">
        <strong>"Game {shown.progress.number} of {shown.progress.count}"</strong>
        if latest_result(game, shown) is some((winners, which)) {
          " · " <WonBy names={winners} prize={which}/> "."
        }
      </p>
    }
  </header>
}

type Headline = plain(Text) | shared(names: List<Text>, prize: Prize)

fn Headline.text(self) -> Text {
  match self {
    :plain(text) => text
    :shared(names, prize) => "{winners_text(names)} share {prize.when_shared}"
  }
}

fn headline(game: GameView) -> Headline {
  match game.phase {
    :raking(seat) if seat == game.my_seat => :plain("Your turn")
    :raking(seat) => :plain("{game.players[seat].name}'s turn")
    :dispute => :plain("A word is in dispute")
    :last_call => :plain("No rake is left")
    :over => verdict(game)
  }
}

fn verdict(game: GameView) -> Headline {
  prize = prize_on_show(game)
  match prize.winners(game) {
    [] => :plain("Everyone has wandered off")
    [_] if is_practice(game) => :plain("That's the last bite")
    [winner] if winner.seat == game.my_seat => :plain("You win{prize.when_won}")
    [winner] => :plain("{winner.name} wins{prize.when_won}")
    winners => :shared(winners.map(winner => winner.name), prize)
  }
}

// The winners of the latest game that the headline doesn't speak of, and what to call that game.
fn latest_result(game: GameView, shown: MatchView) -> (List<Text>, Text)? {
  (winners, which) = match prize_on_show(game) {
    :the_match => (Prize.the_game.winners(game).map(winner => winner.name), "this game")
    :the_game if game.phase is :over => return none
    :the_game => (copy shown.previous_winners, "game {shown.progress.number - 1}")
  }

  if winners.is_empty() { none } else { (winners, which) }
}

fn advice(game: GameView) -> Text {
  if game.players[game.my_seat].status is :left { return "You have left this game." }
  match game.phase {
    :raking(_) if game.plays.last() is some(play) => news_of(game, play)
    :raking(seat) if seat == game.my_seat => "Rake three neighboring branches, and spell one word."
    :raking(_) => "You can plan your first word while you wait."
    :dispute if game.host == game.my_seat => "You're the host, so the ruling is yours."
    :dispute => "Play waits for {game.players[game.host].name} to rule on it."
    :last_call => "The game is over once everyone accepts the scores."
    :over => "The {prize_on_show(game).noun} is over."
  }
}

fn news_of(game: GameView, play: PlayView) -> Text {
  name = game.players[play.seat].name
  if play.is_timed_out {
    return "{name}'s time ran out, so they swallowed {3 * play.rake.depth} leaves."
  }

  if play.word.is_empty() {
    return "{name} swallowed {3 * play.rake.depth} leaves without a word."
  }

  if play.dispute?.verdict is some(:struck(_)) { return "{name}'s {play.word} was struck out." }
  "{name} spelled {play.word} for {play.points} points."
}
