// What the game is waiting for.
import /src/games { GameView, PlayView }
import /src/match_view { MatchView }
import ../names { in_words }
import ./clock { WaitingClock }
import ./ending { RematchButton }

pub view Banner(game: GameView) {
  <title>"{headline(game)} · Three Claws Full"</title>
  <header class="banner" class.in-turn={game.phase is :raking(_)}>
    <hgroup role="status">
      <h1>{headline(game)}</h1>
      <p>{advice(game)}</p>
    </hgroup>
    if game.phase is :over {
      if game.in_match?.is_over != false { <RematchButton game={game}/> }
    } else if game.players.count(player => player.status != :left) > 1 {
      <WaitingClock game={game}/>
    }
    if game.in_match is some(shown) {
      <p class="progress" role="status">
        <strong>"Game {shown.progress.number} of {shown.progress.count}"</strong>
        if latest_result(game, shown) is some(said) { " · {said}" }
      </p>
    }
  </header>
}

fn headline(game: GameView) -> Text {
  match game.phase {
    :raking(seat) if seat == game.my_seat => "Your turn"
    :raking(seat) => "{game.players[seat].name}'s turn"
    :dispute => "A word is in dispute"
    :last_call => "No rake is left"
    :over => verdict(game)
  }
}

fn verdict(game: GameView) -> Text {
  if game.in_match is some(shown) and shown.is_over { return match_verdict(game) }
  match game.players.filter(player => player.is_winner) {
    [] => "Everyone has wandered off"
    [_] if game.players.size == 1 => "That's the last bite"
    [winner] if winner.seat == game.my_seat => "You win!"
    [winner] => "{winner.name} wins!"
    winners => "{in_words(winners.map(winner => winner.name))} share the win"
  }
}

fn match_verdict(game: GameView) -> Text {
  match game.players.filter(player => player.is_match_winner) {
    [] => "Everyone has wandered off"
    [winner] if winner.seat == game.my_seat => "You win the match!"
    [winner] => "{winner.name} wins the match!"
    winners => "{in_words(winners.map(winner => winner.name))} share the match"
  }
}

// Who won the game before this one. At the end the headline is the match's, so it's who won this
// one.
fn latest_result(game: GameView, shown: MatchView) -> Text? {
  (winners, which) = if shown.is_over {
    (game.players.filter(player => player.is_winner).map(player => player.name), "this game")
  } else if game.phase is :over {
    return none
  } else {
    (copy shown.previous_winners, "game {shown.progress.number - 1}")
  }

  match winners {
    [] => none
    [winner] => "{winner} won {which}."
    else => "{in_words(winners)} shared {which}."
  }
}

fn advice(game: GameView) -> Text {
  if game.players[game.my_seat].status is :left { return "You have left this game." }
  match game.phase {
    :raking(_) if game.plays.last() is some(play) => news_of(game, play)
    :raking(seat) if seat == game.my_seat => "Rake three neighboring branches, and spell one word."
    :raking(_) => "You can plan your first word while you wait."
    :dispute if game.host == game.my_seat => "You're the host, so the ruling is yours."
    :dispute => "Play waits for {game.players[game.host].name} to rule on it."
    :last_call => "The game is over once everyone accepts the scores."
    :over if game.in_match?.is_over == true => "The match is over."
    :over => "The game is over."
  }
}

fn news_of(game: GameView, play: PlayView) -> Text {
  name = game.players[play.seat].name
  if play.is_timed_out {
    return "{name}'s time ran out, so they swallowed {3 * play.rake.depth} leaves."
  }

  if play.word.is_empty() {
    return "{name} swallowed {3 * play.rake.depth} leaves without a word."
  }

  if play.dispute?.verdict is some(:struck(_)) { return "{name}'s {play.word} was struck out." }
  "{name} spelled {play.word} for {play.points} points."
}
