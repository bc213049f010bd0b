// What the game is waiting for.
import /src/games { GameView }

pub view Banner(game: GameView) {
  <title>"{headline(game)} · Three Claws Full"</title>
  <header class="banner">
    <hgroup role="status">
      <h1>{headline(game)}</h1>
      <p>{advice(game)}</p>
    </hgroup>
  </header>
}

fn headline(game: GameView) -> Text {
  match game.phase {
    :raking(seat) if seat == game.my_seat => "Your turn"
    :raking(seat) => "{game.players[seat].name}'s turn"
    :last_call => "No rake is left"
  }
}

fn advice(game: GameView) -> Text {
  match game.phase {
    :raking(seat) if seat == game.my_seat => "Rake three neighboring branches, and spell one word."
    :raking(_) => "You can plan your next word while you wait."
    :last_call => "Leftovers now count against you."
  }
}
