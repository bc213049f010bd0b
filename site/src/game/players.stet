// Each player's score and stomach.
import /src/games { GameView, PlayerView }
import ../dinosaur { Dinosaur }
import ../names { Name }
import ./leaf { Leaves }

pub view Players(game: GameView) {
  <ul class="players" aria-label="Players">
    for player in game.players { <PlayerCard game={game} player={player}/> }
  </ul>
}

view PlayerCard(game: GameView, player: PlayerView) {
  <li
    class="player color-{player.color}"
    class.current={player.is_awaited}
    class.left={player.status is :left}
  >
    <Dinosaur color={player.color}/>
    <div class="about">
      <p class="row">
        <strong class="name"><Name name={player.name}/></strong>
        if player.seat == game.my_seat { <small class="muted">"you"</small> }
        if player.status is :left {
          <span class="badge">"Left"</span>
        } else if player.seat == game.host {
          <span class="badge">"Host"</span>
        }
      </p>
      if player.stomach.is_empty() {
        <small class="muted stomach">"Empty stomach"</small>
      } else {
        <Leaves letters={player.stomach} class="stomach swallowed"/>
      }
    </div>
    <p class="tally">
      <strong class="score">{player.score}</strong>
      if player.penalty > 0 {
        <small class="sum muted">"{player.word_points} − {player.penalty}"</small>
      }
      if player.total is some(total) { <small class="total muted">"Total {total}"</small> }
    </p>
  </li>
}
